import test_tabs { BrowserTab, css, open_tab, wait }
import ../helpers { pass_hours }
import ../rules/fixtures { fresh_pour, minute_of }
import ../rules/pour { Pour }
import ../rules/slab { Node }
import ./heat_image { color_of }

with test_tabs

// This looks at a few nodes on both sides of the center line, away from the pipes.
fn expect_heat_of(tab: BrowserTab, pour: Pour) {
  wait(100ms)
  box = tab.bounding_box(css("#heat"))
  for node in [
    Node { column: 4, row: 8 },
    Node { column: 23, row: 4 },
    Node { column: 12, row: 15 },
  ] {
    expected = color_of(pour.model.slab.degrees_at(node))
    for side in [-1.0, 1.0] {
      x = box.width * (0.5 + side * F64(node.column) / 48.0)
      shown = tab.color_at(css("#heat"), x, box.height * F64(node.row) / 16.0)

      // An isotherm darkens a pixel without changing the ratio of its colors.
      expect (F64(shown.g) / F64(shown.r)).is_near(expected.green / expected.red, 0.04)
    }
  }
}

test "the heat map shows the slab's temperatures, and follows a new pour and the clock" {
  set_time_limit(120s)
  tab = open_tab("/")
  expect_heat_of(tab, fresh_pour())

  tab.click("New pour")
  tab.click("Winter pour")
  var pour = fresh_pour(:winter)
  expect_heat_of(tab, pour)
  pass_hours(tab, 4)
  pour.run_until(minute_of(2, "12:00"))
  expect_heat_of(tab, pour)
}
