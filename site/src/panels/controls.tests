import test_tabs { css, open_tab }
import ../helpers { expect_same_readings, opening_pour, pass_hours }

with test_tabs

test "blankets are laid and lifted one at a time, up to three, and each is drawn" {
  tab = open_tab("/")
  expect tab.is_visible("1 blanket") and tab.count(css(".blanket")) == 1
  tab.click("Lay a blanket")
  tab.click("Lay a blanket")
  expect tab.is_visible("3 blankets") and tab.count(css(".blanket")) == 3
  expect tab.is_disabled("Lay a blanket")
  tab.click("Lift a blanket")
  expect tab.is_visible("2 blankets") and tab.count(css(".blanket")) == 2
}

test "the sensors show what the settings do to the concrete" {
  tab = open_tab("/")
  tab.click("Lay a blanket")
  tab.type("Water flow", "35")
  tab.type("Water temperature", "24")
  expect tab.texts(css("output")) == ["35 L/min", "24 °C"]
  pass_hours(tab, 3)

  var pour = opening_pour()
  pour.apply(:set_blankets(2))
  pour.apply(:set_flow(35))
  pour.apply(:set_water(24))
  pour.run_until(35 * 60)
  expect_same_readings(tab, pour)
}
