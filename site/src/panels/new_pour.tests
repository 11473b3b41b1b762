import test_tabs { css, open_tab, role }
import ../helpers { at_time, expect_same_readings, pass_hours }
import ../rules/limits { Limits }
import ../rules/pour { Pour }

with test_tabs

test "a new pour starts at the handover with a clean logbook, and keeps the limits" {
  set_time_limit(120s)
  tab = open_tab("/")
  tab.type("Largest spread, °C", "25")
  tab.click("Apply limits")
  tab.click("Top sensor failure")
  pass_hours(tab, 1)
  tab.click("Run")
  tab.click("New pour")
  tab.click("Winter pour")
  expect tab.texts(role(:timer)) == ["Day 2, 08:00"] and tab.is_visible("Run")
  expect_same_readings(tab, Pour(:winter, Limits {}))
  expect tab.texts(css(".tally dd")) == ["1,920 min", "0 min", "0 min"]
  expect tab.texts(css(".figures dt"))[0] == "Spread ≤ 25"
}

test "closing the dialog keeps the pour" {
  tab = open_tab("/")
  pass_hours(tab, 1)
  tab.click("New pour")
  tab.click("Keep this one")
  expect tab.texts(role(:timer)) == ["Day 2, 09:00"]
}

test "a new pour has its own forecast, and forgets the time that was being tried" {
  set_time_limit(120s)
  tab = open_tab("/")
  tab.press_in(css(".plots"), "right")
  tab.press("enter")
  expect tab.is_visible("Clear")
  tab.click("New pour")
  tab.click("Summer pour")
  var pour = Pour(:summer, Limits {})
  while not pour.finding().is_breach() { pour.step() }
  expect tab.is_visible("Forecast: spread over 20 °C by {at_time(pour.minute())}.")
  expect not tab.is_visible("Clear")
}
