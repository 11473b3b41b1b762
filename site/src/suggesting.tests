import test_tabs { BrowserTab, css, wait }
import ./helpers {
  add_step, diary_of, earliest_of, open_pour, open_saved, set_limit, sliders_of, steps_of, suggest,
}
import ./rules/fixtures { fresh_pour, minute_of }

with test_tabs

const button = "Suggest a plan"
const working = "Working out a plan…"
const no_water = "No water temperature keeps your limits with these blankets and this flow."
const dropped = "No plan was suggested, since the pour changed meanwhile."

fn mornings(steps: [(Int, Int, Int)]) -> List<Text> {
  steps.map(((day, flow, water)) => "Day {day}, 08:00: {flow} L/min, {water} °C")
}

test "a spring pour's suggested plan keeps every minute within limits, uncovered or not" {
  set_time_limit(240s)
  tab = open_pour(fresh_pour(blankets: 3, flow: 40))
  suggest(tab)
  expect sliders_of(tab) == "40 at 25" and earliest_of(tab) == "Day 9, 01:00"
  expect steps_of(tab) == mornings([
    (3, 40, 24), (4, 40, 22), (5, 40, 18), (6, 40, 14), (7, 40, 9), (8, 40, 5), (9, 0, 5),
  ])
  expect diary_of(tab)[..2] == ["Day 2, 08:00", "Set the water to 25 °C"]

  tab.click("Skip ahead")
  if each(true, false) {
    tab.click("Lift all the blankets")
    tab.click("Skip to the end")
  } else {
    tab.set_frame_rate(4)
    tab.click("12 h/s")
    tab.click("Run")
    wait(13s)
  }

  expect tab.is_visible("Every minute was within limits")
}

test "if no water will do, it says so until something changes, and changes nothing itself" {
  set_time_limit(120s)
  tab = open_saved(SavedPour {})
  add_step(tab, "5", "8", "30", "20")
  suggest(tab)
  expect tab.is_visible(no_water) and sliders_of(tab) == "20 at 28"
  expect steps_of(tab) == mornings([(5, 30, 20)]) and diary_of(tab).is_empty()
  tab.click("Lay a blanket")
  expect not tab.is_visible(no_water)
}

test "a winter pour gets an earliest time, and its water stays on if it's never strong enough" {
  set_time_limit(240s)
  tab = open_pour(fresh_pour(:winter, blankets: 3, flow: 40))
  expect earliest_of(tab) == "None by the end of day 14"
  cooling = mornings([(4, 40, 18), (5, 40, 15), (6, 40, 11), (7, 40, 6), (8, 40, 5)])
  suggest(tab)
  expect sliders_of(tab) == "40 at 21" and steps_of(tab) == cooling + mornings([(11, 0, 5)])
  expect earliest_of(tab) == "Day 10, 00:00"

  set_limit(tab, "Strength needed, MPa", "45")
  suggest(tab)
  tab.click("Replace it")
  expect sliders_of(tab) == "40 at 21" and steps_of(tab) == cooling
  expect earliest_of(tab) == "None by the end of day 14"
}

test "with a high coolest limit, a suggestion can leave no time to uncover" {
  set_time_limit(240s)
  tab = open_pour(fresh_pour(blankets: 3, flow: 40))
  set_limit(tab, "Coolest, °C", "11")
  expect earliest_of(tab) == "Day 13, 15:15"
  suggest(tab)
  expect sliders_of(tab) == "40 at 25" and earliest_of(tab) == "None by the end of day 14"
  expect steps_of(tab)
    == mornings([(3, 40, 24), (4, 40, 22), (5, 40, 18), (6, 40, 14), (7, 40, 9), (8, 40, 8)])
}

test "it asks before it replaces her plan, and keeps the water on while that saves time" {
  set_time_limit(240s)
  var pour = fresh_pour(:summer, blankets: 3, flow: 10)
  pour.run_until(minute_of(4, "15:00"))
  tab = open_pour(pour)
  expect earliest_of(tab) == "Day 9, 21:30"
  add_step(tab, "12", "8", "35", "35")
  suggest(tab)
  tab.click("Keep mine")
  expect sliders_of(tab) == "10 at 28" and steps_of(tab) == mornings([(12, 35, 35)])

  suggest(tab)
  tab.click("Replace it")
  expect sliders_of(tab) == "10 at 20" and earliest_of(tab) == "Day 8, 07:30"
  expect steps_of(tab) == mornings([(5, 10, 19), (6, 10, 14), (7, 10, 9), (9, 0, 9)])
}

type Interruption = blanket | slider | step | clock | new_pour

test "it pauses the clock and leaves the page free, and is dropped if anything changes meanwhile" {
  set_time_limit(240s)
  tab = open_pour(fresh_pour(blankets: 3, flow: 40))
  tab.set_frame_rate(4)
  tab.click("Run")
  tab.click(button)
  wait(1s)
  expect tab.is_visible("Run") and tab.is_visible(working)
  match Interruption.all[each(0..Interruption.all.size)] {
    :blanket => tab.click("Lift a blanket")
    :slider => tab.type("Water flow", "5")
    :step => add_step(tab, "12", "8", "35", "35")
    :clock => tab.click("Run")
    :new_pour => {
      tab.click("New pour")
      tab.click("Summer pour")
    }
  }

  steps = steps_of(tab)
  wait(1s)
  expect tab.is_visible(dropped) and not tab.is_visible(working)
  expect tab.value("Water temperature") == "28" and steps_of(tab) == steps
}

fn expect_not_offered(tab: BrowserTab, reason: Str) {
  expect not tab.is_visible(button)
  expect tab.texts(css(".suggest")) == ["No plan can be suggested {reason}."]
}

test "when it isn't offered, the panel says why" {
  set_time_limit(120s)
  tab = open_saved(SavedPour { minute: minute_of(14, "19:00") })
  for (trouble, reason) in [
    ("Pump failure", "while the pump is out"),
    ("Top sensor failure", "until every sensor works"),
  ] {
    tab.click(trouble)
    expect_not_offered(tab, reason)
    tab.click(trouble)
    expect tab.is_visible(button)
  }

  tab.type("Water flow", "0")
  expect_not_offered(tab, "while no water flows")
  tab.type("Water flow", "20")
  tab.click("+1 h")
  expect_not_offered(tab, "while it's ready to uncover")
  tab.click("Lift all the blankets")
  expect_not_offered(tab, "while the concrete is uncovered")
  tab.click("Skip to the end")
  expect_not_offered(tab, "now that the watch is over")
}
