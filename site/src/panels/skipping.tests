// The buttons that skip ahead, and to the end.
import test_tabs { css, open_tab, role, wait }
import ../helpers { open_on_phone, open_pour, uncover_anyway, wait_for_search }
import ../rules/fixtures { fresh_pour, minute_of }
import ../rules/limits { Limits }
import ../rules/pour { Pour }

with test_tabs

test "skipping ahead stops at a breach on the way" {
  set_time_limit(120s)
  tab = open_tab("/")
  wait_for_search(tab)
  tab.click("Skip ahead")
  expect tab.texts(role(:timer)) == ["Day 3, 01:00"]
    and tab.texts(css(".verdict")) == ["Outside limits"]
}

test "a double click on a skip stops at the breach, and a click a second later goes on" {
  set_time_limit(120s)
  tab = open_tab("/")
  tab.resize(1400, 800)
  wait_for_search(tab)
  tab.double_click("Skip ahead")
  expect tab.texts(role(:timer)) == ["Day 3, 01:00"] and tab.texts(css(".tally dd"))[1] == "15 min"
  wait(1s)
  tab.click("Skip ahead")
  expect tab.texts(role(:timer)) == ["Day 10, 02:15"]

  tab.click("New pour")
  tab.click("Spring pour")
  uncover_anyway(tab)
  wait(1s)
  tab.double_click("Skip to the end")
  expect tab.texts(role(:timer)) == ["Day 2, 09:30"]
  tab.double_click("+1 h")
  expect tab.texts(role(:timer)) == ["Day 2, 11:30"]
}

test "quick clicks that the browser doesn't count as double skip once, and each key press skips" {
  set_time_limit(120s)
  tab = open_tab("/")
  wait_for_search(tab)
  for _ in 0..3 {
    tab.click("Skip ahead")
    wait(300ms)
  }

  expect tab.texts(role(:timer)) == ["Day 3, 01:00"]
  tab.press("enter")
  expect tab.texts(role(:timer)) == ["Day 10, 02:15"]
}

type Skip = ahead_to_breach | ahead_to_ready | bare_to_breach | bare_to_end
type Hand = mouse | finger_on_phone | finger_on_tablet

fn before_skip(skip: Skip) -> (Pour, Text) {
  var pour = match skip {
    :ahead_to_breach => fresh_pour()
    :ahead_to_ready => fresh_pour(blankets: 3, flow: 40)
    :bare_to_breach => fresh_pour(blankets: 0)
    :bare_to_end => fresh_pour(blankets: 0, limits: Limits { spread: 40 })
  }

  if skip == :ahead_to_ready { pour.run_until(minute_of(13, "00:00")) }
  if skip == :bare_to_end { pour.run_until(minute_of(14, "00:00")) }
  (pour, if skip is :ahead_to_breach | :ahead_to_ready { "Skip ahead" } else { "Skip to the end" })
}

// All that the page shows afterward. A second press lands on the same spot, whatever is there then.
fn after_pressing(skip: Skip, hand: Hand, is_double: Bool) -> Text {
  (pour, button) = before_skip(skip)
  tab = if hand == :mouse { open_pour(pour) } else { open_on_phone(pour) }
  if hand == :finger_on_tablet { tab.resize(1024, 768) }
  wait_for_search(tab)
  time = tab.texts(role(:timer))
  if hand == :mouse {
    if is_double { tab.double_click(button) } else { tab.click(button) }
  } else {
    (box, page) = (tab.bounding_box(button), tab.bounding_box(css("html")))
    for _ in 0..if is_double { 2 } else { 1 } {
      tab.finger_down(css("html"), box.x - page.x + 20.0, box.y - page.y + 16.0)
      tab.finger_up()
      wait(200ms)
    }
  }

  wait_for_search(tab)
  expect tab.texts(role(:timer)) != time
  screen = tab.screen()
  tab.close()
  screen
}

test "a double click or tap on either skip does just what one does, wherever that stops" {
  set_time_limit(240s)
  skip = Skip.all[each(0..Skip.all.size)]
  hand = Hand.all[each(0..Hand.all.size)]
  expect after_pressing(skip, hand, true) == after_pressing(skip, hand, false)
}
