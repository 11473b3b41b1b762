import test_tabs { BrowserTab, css, open_tab }
import ../helpers { diary_of, expect_same_readings, open_on_phone, pass_hours, sliders_of }
import ../rules/fixtures { fresh_pour, minute_of, plan_of, step_on }

with test_tabs

test "blankets are laid and lifted one at a time, up to three, and each is drawn" {
  tab = open_tab("/")
  expect tab.is_visible("1 blanket") and tab.count(css(".blanket")) == 1
  tab.click("Lay a blanket")
  tab.click("Lay a blanket")
  expect tab.is_visible("3 blankets") and tab.count(css(".blanket")) == 3
  expect tab.is_disabled("Lay a blanket")
  tab.click("Lift a blanket")
  expect tab.is_visible("2 blankets") and tab.count(css(".blanket")) == 2
}

test "the sensors show what the settings do to the concrete" {
  tab = open_tab("/")
  tab.click("Lay a blanket")
  tab.type("Water flow", "35")
  tab.type("Water temperature", "24")
  expect tab.texts(css("output")) == ["35 L/min", "24 °C"]
  pass_hours(tab, 3)

  var pour = fresh_pour(blankets: 2, flow: 35)
  pour.apply(:set_water(24))
  pour.run_until(minute_of(2, "11:00"))
  expect_same_readings(tab, pour)
}

const sliders: List<Text> = ["Water flow", "Water temperature"]

// The sliders' handles, and then the figures above them.
fn water_of(tab: BrowserTab) -> Text { "{sliders_of(tab)}: {tab.texts(css("output")).join(", ")}" }

// Swipes don't all scroll by just their length, so each starts with the slider in mid-screen.
fn land_on(tab: BrowserTab, slider: Str, x: F64) {
  tab.hover(slider)
  tab.scroll_by(slider, 0.0, tab.bounding_box(slider).y - 450.0)
  tab.finger_down(slider, x, 8.0)
}

const as_set = "40 at 28: 40 L/min, 28 °C"

test "a swipe up from a slider scrolls the page and leaves the water, and a drag sideways sets it" {
  set_time_limit(120s)
  tab = open_on_phone(fresh_pour(blankets: 3, flow: 40))
  tab.set_frame_rate(10)
  tab.tap("1 h/s")
  tab.tap("Run")
  for slider in sliders {
    x = tab.bounding_box(slider).width / 5.0
    land_on(tab, slider, x)
    top = tab.bounding_box(slider).y
    expect water_of(tab) == as_set
    tab.finger_move(slider, x, -242.0)
    tab.finger_up()
    expect tab.bounding_box(slider).y < top - 200.0 and water_of(tab) == as_set
  }

  expect tab.is_visible("Pause")
    and diary_of(tab)
      == ["Day 2, 08:00", "Set the flow to 40 L/min", "Day 2, 08:00", "Changed to 3 blankets"]

  handle = tab.bounding_box("Water temperature").width * 0.65
  tab.finger_down("Water temperature", handle, 8.0)
  tab.finger_move("Water temperature", 0.0, 8.0)
  tab.finger_up()
  expect water_of(tab) == "40 at 5: 40 L/min, 5 °C"
}

test "no swipe that scrolls changes the water, wherever on a slider it starts and however it slants" {
  set_time_limit(240s)
  tab = open_on_phone(fresh_pour(blankets: 3, flow: 40))
  saved = tab.stored(:tab, "pour")
  slider = sliders[each(0, 1)]
  width = tab.bounding_box(slider).width

  // These take in the bare track, and the middle and the edges of each handle.
  for share in [0.01, 0.3, 0.63, 0.65, 0.67, 0.96, 0.99] {
    inward = if share < 0.5 { 1.0 } else { -1.0 }
    for (across, down) in [
      (0.0, -120.0), (60.0, 120.0), (60.0, -120.0), (120.0, -120.0), (0.0, 120.0),
    ] {
      land_on(tab, slider, width * share)
      top = tab.bounding_box(slider).y
      expect water_of(tab) == as_set
      tab.finger_move(slider, width * share + across * inward, 8.0 + down)
      expect water_of(tab) == as_set
      tab.finger_up()
      expect water_of(tab) == as_set

      // Just on the diagonal, Chromium only sometimes scrolls.
      if across < down.abs() { expect tab.bounding_box(slider).y != top }
    }
  }

  expect tab.stored(:tab, "pour") == saved
}

test "a mouse and the keys set a slider on a touch screen, even after a finger has touched it" {
  set_time_limit(120s)
  tab = open_on_phone(fresh_pour(blankets: 3, flow: 40))
  slider = "Water temperature"
  width = tab.bounding_box(slider).width
  tab.finger_down(slider, width * 0.65, 8.0)
  match each("tap", "swipe", "interrupted") {
    "tap" => tab.finger_up()
    "swipe" => {
      tab.finger_move(slider, width * 0.65, -120.0)
      tab.finger_up()
    }
    else => tab.cancel_touch()
  }

  tab.press_in(slider, "left")
  expect water_of(tab) == "40 at 27: 40 L/min, 27 °C"
  tab.point_at(slider, 1.0, 8.0)
  tab.pointer_down()
  expect water_of(tab) == "40 at 5: 40 L/min, 5 °C"
  tab.point_at(slider, width - 1.0, -20.0)
  tab.pointer_up()
  expect water_of(tab) == "40 at 40: 40 L/min, 40 °C"
}

test "a step of the plan moves the sliders after a swipe from one, and during it" {
  set_time_limit(120s)
  var pour = fresh_pour(blankets: 3, flow: 40)
  expect pour.set_plan(plan_of([step_on(2, 9, 30, 24)]))
  tab = open_on_phone(pour)
  tab.finger_down("Water temperature", 60.0, 8.0)
  tab.finger_move("Water temperature", 60.0, -120.0)
  is_lifted_first = each(true, false)
  if is_lifted_first { tab.finger_up() }
  tab.press("h")
  if not is_lifted_first { tab.finger_up() }
  expect water_of(tab) == "30 at 24: 30 L/min, 24 °C"
}
