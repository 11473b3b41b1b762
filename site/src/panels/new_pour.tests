import test_tabs { css, open_tab, role }
import ../helpers { at_time, diary_of, expect_same_readings, open_saved, pass_hours, set_limit }
import ../rules/fixtures { fresh_pour, minute_of }
import ../rules/saving { SavedPour }

with test_tabs

test "a new pour starts at the handover with a clean logbook, and keeps the limits" {
  set_time_limit(120s)
  tab = open_tab("/")
  set_limit(tab, "Largest spread, °C", "25")
  tab.click("Top sensor failure")
  pass_hours(tab, 1)
  tab.click("Run")
  tab.click("New pour")
  tab.click("Winter pour")
  expect tab.texts(role(:timer)) == ["Day 2, 08:00"] and tab.is_visible("Run")
  expect_same_readings(tab, fresh_pour(:winter))
  expect tab.texts(css(".tally dd")) == ["1,920 min", "0 min", "0 min"]
  expect tab.texts(css(".figures dt"))[0] == "Spread ≤ 25"
}

test "closing the dialog keeps the pour" {
  tab = open_tab("/")
  pass_hours(tab, 1)
  tab.click("New pour")
  tab.click("Keep this one")
  expect tab.texts(role(:timer)) == ["Day 2, 09:00"]
}

test "a new pour has its own forecast, and forgets the time that was being tried" {
  set_time_limit(120s)
  tab = open_tab("/")
  tab.press_in(css(".plots"), "right")
  tab.press("enter")
  expect tab.is_visible(role(:button, "Clear"))
  tab.click("New pour")
  tab.click("Summer pour")
  var pour = fresh_pour(:summer)
  while not pour.finding().is_breach() { pour.step() }
  expect tab.is_visible("Forecast: spread over 20 °C by {at_time(pour.minute())}.")
  expect not tab.is_visible(role(:button, "Clear"))
}

test "a new pour has had today's limits from the start, and has an empty diary" {
  set_time_limit(120s)
  tab = open_saved(SavedPour { minute: minute_of(4, "00:00") })
  set_limit(tab, "Largest spread, °C", "27")
  set_limit(tab, "Hottest, °C", "50")
  tab.click("New pour")
  tab.click("Spring pour")
  expect diary_of(tab).is_empty()

  // The night shift's minutes were logged under that hottest limit.
  minutes = 15 * fresh_pour().history.count(point => (point.sample.core else 0) > 500)
  set_limit(tab, "Hottest, °C", "70")
  tab.reload()
  expect tab.is_visible(
    "{minutes} min broke the limits in force at the time, and break none of today's."
  )
  expect diary_of(tab) == ["Day 2, 08:00", "Changed the limits: hottest 50 to 70 °C"]
}
