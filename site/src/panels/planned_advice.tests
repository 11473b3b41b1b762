// How the advice, the earliest time and the trial follow a water plan.
import test_tabs { BrowserTab, css, role }
import ../helpers {
  add_step, diary_of, earliest_of, expect_readings, expect_trial, open_pour, open_saved, sliders_of,
  steps_of, try_uncovering,
}
import ../rules/fixtures { fresh_pour, minute_of }
import ../rules/limits { Limits }
import ../rules/saving { SavedPour }

with test_tabs

const no_breach = "Forecast: no breach on these settings."

fn open_with_three_steps() -> BrowserTab {
  tab = open_pour(fresh_pour(blankets: 3, flow: 40))
  expect earliest_of(tab) == "Day 13, 15:15"
  add_step(tab, "6", "8", "40", "17")
  add_step(tab, "4", "8", "40", "24")
  add_step(tab, "7", "20", "30", "8")
  expect earliest_of(tab) == "Day 9, 19:15" and tab.is_visible(no_breach)
  tab
}

test "the earliest time and the trial follow the plan, and skipping ahead takes every step" {
  set_time_limit(240s)
  tab = open_with_three_steps()
  try_uncovering(tab, minute_of(9, "19:00"))
  expect_trial(tab, "Day 9, 19:00: spread over 20 °C by Day 10, 06:00.", true)
  try_uncovering(tab, minute_of(9, "20:00"))
  expect_trial(tab, "Day 9, 20:00: within the temperature limits through day 17.", false)

  tab.reload()
  expect earliest_of(tab) == "Day 9, 19:15"
  expect steps_of(tab) == [
    "Day 4, 08:00: 40 L/min, 24 °C",
    "Day 6, 08:00: 40 L/min, 17 °C",
    "Day 7, 20:00: 30 L/min, 8 °C",
  ]

  tab.click("Skip ahead")
  expect tab.texts(role(:timer)) == ["Day 9, 19:15"] and tab.is_visible("Ready to uncover")
  expect_readings(tab, ["36.1", "28.5", "23.9", "20.0"])
  expect sliders_of(tab) == "30 at 8" and steps_of(tab).is_empty()
  expect tab.texts(css(".tally dd")) == ["12,675 min", "0 min", "0 min"]
  expect diary_of(tab).chunks(2).map(row => row.join(" ")) == [
    "Day 7, 20:00 As planned: 30 L/min at 8 °C",
    "Day 6, 08:00 As planned: 40 L/min at 17 °C",
    "Day 4, 08:00 As planned: 40 L/min at 24 °C",
    "Day 2, 08:00 Set the flow to 40 L/min",
    "Day 2, 08:00 Changed to 3 blankets",
  ]
}

test "the advice goes by the steps that would come after uncovering, and says so" {
  set_time_limit(240s)
  tab = open_with_three_steps()
  tab.click("Skip ahead")
  add_step(tab, "10", "0", "40", "40")
  expect tab.is_visible("Keep it covered") and earliest_of(tab) == "None by the end of day 14"
  expect tab.is_visible("Uncovered now: spread over 20 °C by Day 10, 07:00.")

  add_step(tab, "10", "0", "0", "8")
  expect steps_of(tab) == ["Day 10, 00:00: 0 L/min, 8 °C"] and tab.is_visible("Ready to uncover")
  promise = "Without blankets, the forecast stays within your limits through day 17"
  expect tab.texts(css(".advice p")) == ["{promise}, if the water follows your plan."]
  tab.click("Remove Day 10, 00:00")
  expect tab.texts(css(".advice p")) == ["{promise}, if the water stays as it is."]
}

test "bare concrete's forecast counts on the plan too, unless the pump is out" {
  set_time_limit(120s)
  tab = open_saved(SavedPour { limits: Limits { spread: 40 }, minute: minute_of(7, "00:00") })
  add_step(tab, "9", "8", "20", "20")
  tab.click("Lift all the blankets")
  expect tab.has_text(css(".advice"), "through day 17, if the water follows your plan.")
  tab.click("Pump failure")
  expect tab.has_text(css(".advice"), "through day 17, if the pump stays out.")
}

test "a step's breach is warned of under the earliest time, with a hint for the water then" {
  set_time_limit(240s)
  tab = open_pour(fresh_pour(blankets: 3, flow: 40))
  height = tab.bounding_box(css(".advice")).height
  tab.type("Water temperature", "40")
  add_step(tab, "3", "8", "40", "5")
  expect tab.texts(css(".heads-up"))
    == ["Forecast: spread over 20 °C by Day 3, 09:45. Try warmer water."]
  expect earliest_of(tab) == "Day 8, 00:15" and tab.is_visible("The limits break before then.")

  // The sliders below mustn't move while one is being dragged.
  expect tab.bounding_box(css(".advice")).height == height

  add_step(tab, "3", "8", "40", "28")
  expect earliest_of(tab) == "Day 13, 23:15" and tab.is_visible(no_breach)
  expect not tab.is_visible("The limits break before then.")
}
