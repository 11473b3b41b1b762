import test_tabs { css, open_tab, role, wait }
import ../helpers {
  add_step, at_time, diary_of, earliest_of, expect_readings, expect_same_readings, open_pour,
  pass_hours, sliders_of, steps_of,
}
import ../rules/fixtures { fresh_pour, plan_of, step_on }
import ../rules/model { LitersAMinute, WaterDegrees }

with test_tabs

test "steps are listed in order of time, and can be replaced, removed and cleared" {
  set_time_limit(120s)
  tab = open_pour(fresh_pour(blankets: 3, flow: 40))
  expect tab.is_visible("No steps are planned.") and tab.is_disabled("Clear all steps")
  diary = diary_of(tab)
  add_step(tab, "10", "8", "40", "17")
  add_step(tab, "4", "8", "40", "24")
  add_step(tab, "7", "20", "30", "8")
  add_step(tab, "10", "08", " 0 ", "5")
  expect steps_of(tab) == [
    "Day 4, 08:00: 40 L/min, 24 °C",
    "Day 7, 20:00: 30 L/min, 8 °C",
    "Day 10, 08:00: 0 L/min, 5 °C",
  ]
  tab.click("Remove Day 7, 20:00")
  expect steps_of(tab) == ["Day 4, 08:00: 40 L/min, 24 °C", "Day 10, 08:00: 0 L/min, 5 °C"]
  tab.click("Clear all steps")
  expect steps_of(tab).is_empty() and diary_of(tab) == diary
}

test "a bad step is refused with a reason, and changes nothing" {
  set_time_limit(120s)
  tab = open_pour(fresh_pour(blankets: 3, flow: 40))
  add_step(tab, "3", "8", "30", "20")
  bad_hour = "The hour must be a whole number from 0 to 23."
  bad_flow = "The flow must be a whole number from 0 to 40."
  bad_water = "The temperature must be a whole number from 5 to 40."
  for (day, hour, flow, water, reason) in [
    ("2", "8", "40", "24", "A step must be later than now."),
    ("0", "8", "40", "24", "A step must be later than now."),
    ("15", "0", "40", "24", "A step can be no later than Day 14, 23:00."),
    ("9223372036854775807", "0", "40", "24", "A step can be no later than Day 14, 23:00."),
    ("", "8", "40", "24", "The day must be a whole number."),
    ("3", "24", "40", "24", bad_hour),
    ("3", "-1", "40", "24", bad_hour),
    ("3", "8:30", "40", "24", bad_hour),
    ("3", "8", "41", "24", bad_flow),
    ("3", "8", "", "24", bad_flow),
    ("3", "8", "40", "4", bad_water),
    ("3", "8", "40", "22.5", bad_water),
  ] {
    add_step(tab, day, hour, flow, water)
    expect tab.texts(css(".water-plan [role=alert]")) == [reason]
    expect steps_of(tab) == ["Day 3, 08:00: 30 L/min, 20 °C"]
  }

  tab.type("Water, °C", "22")
  expect tab.count(css(".water-plan [role=alert]")) == 0
}

test "the first and last times are taken, and go to a new tab but not to a new pour" {
  set_time_limit(120s)
  tab = open_pour(fresh_pour(blankets: 3, flow: 40))
  add_step(tab, "2", "9", "40", "24")
  add_step(tab, "14", "23", "0", "40")
  both: List<Text> = ["Day 2, 09:00: 40 L/min, 24 °C", "Day 14, 23:00: 0 L/min, 40 °C"]
  expect steps_of(tab) == both and steps_of(open_tab("/")) == both
  tab.click("New pour")
  tab.click("Spring pour")
  expect steps_of(tab).is_empty()
}

test "steps move the sliders while the pump is out, and a slider moved by hand holds until the next" {
  set_time_limit(120s)
  tab = open_pour(fresh_pour(blankets: 3, flow: 40))
  add_step(tab, "2", "10", "30", "24")
  add_step(tab, "2", "14", "40", "26")
  tab.click("Pump failure")
  expect not tab.is_visible("Suggest a plan")
  pass_hours(tab, 3)
  expect sliders_of(tab) == "30 at 24" and steps_of(tab) == ["Day 2, 14:00: 40 L/min, 26 °C"]
  expect diary_of(tab)[..4]
    == ["Day 2, 10:00", "As planned: 30 L/min at 24 °C", "Day 2, 08:00", "The pump failed"]
  expect_readings(tab, ["56.2", "44.5", "41.9", "48.4"])

  tab.click("Pump failure")
  tab.type("Water temperature", "30")
  pass_hours(tab, 2)
  expect sliders_of(tab) == "30 at 30"
  pass_hours(tab, 2)
  expect tab.texts(role(:timer)) == ["Day 2, 15:00"] and sliders_of(tab) == "40 at 26"
  expect_readings(tab, ["57.8", "47.1", "44.0", "43.8"])
}

test "a running clock takes each step at its time, at any speed, and doesn't stop for it" {
  set_time_limit(120s)
  tab = open_pour(fresh_pour(blankets: 3, flow: 40))
  add_step(tab, "2", "9", "30", "26")
  add_step(tab, "2", "10", "40", "27")
  tab.set_frame_rate(4)
  tab.click(each("1 h/s", "4 h/s", "12 h/s"))
  tab.click("Run")
  wait(3s)
  tab.click("Pause")

  var by_hand = fresh_pour(blankets: 3)
  for (hours, flow, water) in [(32, 40, 28), (33, 30, 26), (34, 40, 27)] {
    by_hand.run_until(hours * 60)
    by_hand.apply(:set_flow(LitersAMinute(flow)))
    by_hand.apply(:set_water(WaterDegrees(water)))
  }

  shown = tab.texts(role(:timer))
  while shown != [at_time(by_hand.minute())] { by_hand.step() }
  expect_same_readings(tab, by_hand)
}

test "a plan can have a step for every hour of the watch" {
  set_time_limit(240s)
  steps = List.filled_by(303, i => step_on(2, 9 + i, 40, WaterDegrees(28 - i / 14)))
  var pour = fresh_pour(blankets: 3, flow: 40)
  expect pour.set_plan(plan_of(steps))
  tab = open_pour(pour)
  expect steps_of(tab).size == 25
  tab.click(css(".water-plan button", text: "13"))
  expect steps_of(tab).last() == "Day 14, 23:00: 40 L/min, 7 °C"

  // The page that she's on no longer exists once the clock has taken most of the steps.
  earliest = earliest_of(tab)
  tab.click("Skip ahead")
  expect tab.texts(role(:timer)) == [earliest]
  expect steps_of(tab).last() == "Day 14, 23:00: 40 L/min, 7 °C"
  tab.click("Lift all the blankets")
  tab.click("Skip to the end")
  tab.reload()
  expect steps_of(tab).is_empty() and tab.is_visible("Every minute was within limits")
  expect diary_of(tab)[..2] == ["Day 14, 23:00", "As planned: 40 L/min at 7 °C"]
}
