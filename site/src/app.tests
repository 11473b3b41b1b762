import test_tabs { css, open_tab, role, wait }

with test_tabs

test "the clock waits at the handover until it's run, and stops when it's paused" {
  tab = open_tab("/")
  wait(1s)
  expect tab.texts(role(:timer)) == ["Day 2, 08:00"]
  tab.click("1 h/s")
  tab.click("Run")
  wait(2100ms)
  tab.click("Pause")
  wait(1s)
  expect tab.texts(role(:timer)) == ["Day 2, 10:00"]
  tab.click("+1 h")
  expect tab.texts(role(:timer)) == ["Day 2, 11:00"]
}

test "a reload brings back the pour as it was" {
  set_time_limit(120s)
  tab = open_tab("/")
  tab.click("Lay a blanket")
  tab.click("Side sensor failure")
  tab.type("Hottest, °C", "65")
  tab.click("Apply limits")
  tab.click("+1 h")
  before = tab.screen()
  tab.reload()
  expect tab.screen() == before
}

test "a saved pour that can't be read gives a fresh one" {
  tab = open_tab("/")
  tab.click("+1 h")
  tab.store(:tab, "pour", `{"limits": {"spread": 900}}`, is_heard: false)
  tab.reload()
  expect tab.texts(role(:timer)) == ["Day 2, 08:00"] and tab.is_visible("Spread ≤ 20")
}
