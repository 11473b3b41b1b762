// The question that comes before the last blanket is lifted against the advice.
import test_tabs { css, open_tab, role }
import ../helpers { open_saved, pass_hours, uncover_anyway }
import ../rules/fixtures { minute_of }
import ../rules/saving { SavedPour }

with test_tabs

test "lifting the last blanket against the advice pauses the clock and asks first" {
  tab = open_tab("/")
  tab.click("Run")
  tab.click("Lift a blanket")
  expect tab.has_text(role(:dialog), "The weakest concrete has 13.")
  tab.press("escape")
  expect tab.is_visible("1 blanket") and tab.is_visible("Run")
  uncover_anyway(tab)
  expect tab.is_visible("No blankets") and tab.is_disabled("Lift a blanket")
  expect tab.has_text(css(".advice"), "won't stay within your limits")
}

test "lifting the last blanket during a gap asks first too" {
  tab = open_tab("/")
  tab.click("Top sensor failure")
  tab.click("Lift a blanket")
  expect tab.has_text(role(:dialog), "until every sensor works")
}

test "strong concrete that would still breach is asked about, and ready concrete isn't" {
  set_time_limit(120s)
  tab = open_saved(SavedPour { minute: minute_of(14, "19:00") })
  tab.click("Lift a blanket")
  expect tab.has_text(role(:dialog), "Uncovered now: spread over 20 °C by")
  tab.press("escape")
  pass_hours(tab, 1)
  tab.click("Lift a blanket")
  expect tab.is_visible("No blankets")
}
