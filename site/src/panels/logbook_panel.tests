import test_tabs { css, open_tab }

with test_tabs

test "the logbook starts with 32 clean hours, and says that its lists are empty" {
  tab = open_tab("/")
  expect tab.texts(css(".tally dd")) == ["1,920 min", "0 min", "0 min"]
  expect tab.is_visible("No gaps or breaches so far.")
  tab.click("Diary")
  expect tab.is_visible("Nothing has been changed since the handover.")
}
