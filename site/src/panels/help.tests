import test_tabs { open_tab, role, wait }

with test_tabs

test "opening the help pauses the clock, and closing it leaves it paused" {
  tab = open_tab("/")
  tab.set_frame_rate(4)
  tab.click("Run")
  wait(1s)
  expect tab.is_visible("Pause")
  tab.click("How it works")
  paused_at = tab.texts(role(:timer))
  wait(1s)
  tab.click("Back to the pour")
  wait(1s)
  expect paused_at.size == 1 and paused_at != ["Day 2, 08:00"]
  expect tab.texts(role(:timer)) == paused_at and tab.is_visible("Run")
}
