import test_tabs { css, open_tab, role }
import ../helpers { expect_same_readings, pass_hours }
import ../rules/limits { Limits }
import ../rules/pour { Pour }

with test_tabs

test "a new pour starts at the handover with a clean logbook, and keeps the limits" {
  set_time_limit(120s)
  tab = open_tab("/")
  tab.type("Largest spread, °C", "25")
  tab.click("Apply limits")
  tab.click("Top sensor failure")
  pass_hours(tab, 1)
  tab.click("Run")
  tab.click("New pour")
  tab.click("Winter pour")
  expect tab.texts(role(:timer)) == ["Day 2, 08:00"] and tab.is_visible("Run")
  expect_same_readings(tab, Pour(:winter, Limits {}))
  expect tab.texts(css(".tally dd")) == ["1,920 min", "0 min", "0 min"]
  expect tab.texts(css(".figures dt"))[0] == "Spread ≤ 25"
}

test "closing the dialog keeps the pour" {
  tab = open_tab("/")
  pass_hours(tab, 1)
  tab.click("New pour")
  tab.click("Keep this one")
  expect tab.texts(role(:timer)) == ["Day 2, 09:00"]
}
