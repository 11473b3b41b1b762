import test_tabs { css, open_tab }
import ../helpers { expect_same_readings, pass_hours }
import ../rules/fixtures { fresh_pour }

with test_tabs

test "a failed pump stops the water until it's repaired, and keeps its setting" {
  tab = open_tab("/")
  tab.click("Pump failure")
  expect tab.is_visible("Pump failed: 0 of 20 L/min") and tab.count(css(".flowing")) == 0
  tab.click("Pump failure")
  expect tab.is_visible("20 L/min") and tab.count(css(".flowing")) == 1
}

test "a cold night can be called off only until it begins" {
  set_time_limit(120s)
  tab = open_tab("/")
  tab.click("Cold night")
  tab.click("Cold night")
  expect tab.count(css(".night")) == 0
  tab.click("Cold night")
  expect tab.texts(css(".night")) == ["Cold from Day 2, 18:00 to Day 3, 10:00."]
  tab.click("Lay a blanket")
  tab.click("Lay a blanket")
  pass_hours(tab, 18)
  expect tab.is_disabled("Cold night")

  // At two in the morning it would have been 13 - 5 cos 15°.
  expect tab.texts(css(".air")) == ["Air −6.8 °C"]
}

test "a failed sensor shows no reading until it's repaired" {
  tab = open_tab("/")
  var pour = fresh_pour()
  tab.click("Side sensor failure")
  pour.apply(:fail_sensor(:side))
  expect_same_readings(tab, pour)
  tab.click("Side sensor failure")
  expect_same_readings(tab, fresh_pour())
}
