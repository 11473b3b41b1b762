import test_tabs { css, open_tab, role, wait }

with test_tabs

test "the clock waits at the handover until it's run, and stops when it's paused" {
  tab = open_tab("/")
  wait(1s)
  expect tab.texts(role(:timer)) == ["Day 2, 08:00"]
  tab.click("1 h/s")
  tab.click("Run")
  wait(2100ms)
  tab.click("Pause")
  wait(1s)
  expect tab.texts(role(:timer)) == ["Day 2, 10:00"]
  tab.click("+1 h")
  expect tab.texts(role(:timer)) == ["Day 2, 11:00"]
}
