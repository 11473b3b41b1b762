import test_tabs { BrowserTab, css, open_tab }
import ../helpers { opening_pour, pass_hours }

with test_tabs

// The points of a line, such as "M0,-200" for 20 °C at the first minute.
fn line(tab: BrowserTab, selector: Str) -> List<Text> {
  (tab.attribute(css(selector), "d") else "").words().map(word => "{word}")
}

test "each recorded line runs from the pour to what its sensor reads now" {
  tab = open_tab("/")
  for (name, end) in [("core", 545), ("top", 418), ("side", 396), ("pipe", 419)] {
    points = line(tab, ".sensor-{name} .recorded")
    expect points.size == 129 and points[0] == "M0,-200" and points[128] == "L1920,-{end}"
  }

  expect line(tab, ".outdoors .recorded").last() == "L1920,-117"
  expect line(tab, ".spread .recorded").last() == "L1920,-149"
}

test "the forecast's lines follow the settings, and start at the present" {
  tab = open_tab("/")
  tab.type("Water temperature", "20")
  pass_hours(tab, 1)
  var pour = opening_pour()
  pour.apply(:set_water(20))
  pour.run_until(5 * 1440)
  points = line(tab, ".sensor-core .forecast")
  expect points[0].starts_with("M1980,") and points.has("L7200,-{pour.model.temperatures().core}")
}

test "a gap breaks the lines that depend on its sensor, and is shaded" {
  tab = open_tab("/")
  tab.click("Top sensor failure")
  pass_hours(tab, 2)
  tab.click("Top sensor failure")
  pass_hours(tab, 1)
  for (series, starts) in [(".sensor-top", 2), (".spread", 2), (".sensor-core", 1)] {
    expect line(tab, "{series} .recorded").count(point => point.starts_with("M")) == starts
  }

  band = css("[aria-label='Spread over time'] .band.gap")
  expect tab.attribute(band, "x") == "1920" and tab.attribute(band, "width") == "120"
}
