import test_tabs { css, open_tab }
import ../helpers { pass_hours, set_limit }
import ../rules/fixtures { fresh_pour }
import ../rules/sensors { Sensor }

with test_tabs

test "each sensor's maturity is the area under its line, and its strength follows from that" {
  tab = open_tab("/")
  quarter_hours = fresh_pour().history[1..].list()
  var expected = List<Text>()
  for sensor in Sensor.all {
    degree_hours = quarter_hours.sum(point => Int(point.sample.at(sensor) else 0)) / 40
    strength = 60.0 * F64(degree_hours - 240) / F64(degree_hours - 240 + 2500)
    expected.push(sensor.label)
    expected.push("{degree_hours.with_commas()} °C·h")
    expected.push("{((strength * 10.0).floor() / 10.0).to_fixed(1)} MPa")
  }

  expect tab.texts(css(".strength td")) == expected
}

test "a failed sensor's maturity stands still while the others grow" {
  tab = open_tab("/")
  before = tab.texts(css(".strength td"))
  tab.click("Top sensor failure")
  pass_hours(tab, 2)
  after = tab.texts(css(".strength td"))
  expect after[3..6] == before[3..6] and after[1] != before[1]
}

test "only the sensors that have the strength that's needed are marked as enough" {
  tab = open_tab("/")
  set_limit(tab, "Strength needed, MPa", "15")
  strong = tab.texts(css(".bar")).filter(text => (text.cut(' ').0.to_float() else 0.0) >= 15.0)
  expect 0 < strong.size < 4 and tab.texts(css(".bar.enough")) == strong
}
