// What the page tests share.
import test_tabs { BrowserTab, css }
import ./rules/limits { Limits }
import ./rules/pour { Pour }
import ./rules/sensors { Sensor }

// The pour that the page opens with, for a test to run alongside it.
pub fn opening_pour() -> Pour { Pour(:spring, Limits {}) }

// This doesn't use the page's own formatting, so that a slip there can't hide.
pub fn in_degrees(tenths: Int) -> Text { "{(F64(tenths) / 10.0).to_fixed(1)} °C" }

pub fn expect_same_readings(tab: BrowserTab, pour: Pour) {
  expect tab.texts(css(".sensor")) == Sensor.all.map(sensor => {
    "{sensor.label} {pour.sample().at(sensor).map(tenths => in_degrees(tenths)) else "No signal"}"
  })
}

pub fn pass_hours(tab: BrowserTab, hours: Int) {
  for _ in 0..hours { tab.click("+1 h") }
}
