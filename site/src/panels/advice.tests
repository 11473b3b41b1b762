import test_tabs { BrowserTab, becomes_true, css, open_tab, role, wait }
import ../helpers {
  add_step, at_time, diary_of, earliest_of, expect_readings, expect_trial, open_on_phone, open_pour,
  open_saved, pass_hours, set_limit, sliders_of, steps_of, try_uncovering, uncover_anyway,
  wait_for_search,
}
import ../rules/fixtures { fresh_pour, minute_of, on_day }
import ../rules/limits { Limits }
import ../rules/pour { Pour }
import ../rules/saving { SavedPour }

with test_tabs

const earliest = css(".earliest b")

test "the earliest time that's shown is when uncovering is first advised" {
  set_time_limit(120s)
  tab = open_tab("/")
  tab.click("Lay a blanket")
  tab.click("Lay a blanket")
  wait_for_search(tab)
  tab.type("Water flow", "40")
  wait_for_search(tab)
  var pour = fresh_pour(blankets: 3, flow: 40)
  while pour.advice() != :uncover { pour.step() }
  expect tab.texts(earliest) == [at_time(pour.minute())]
  expect tab.is_visible("Keep it covered") and not tab.is_visible("Lift all the blankets")

  tab.click("Skip ahead")
  expect tab.texts(role(:timer)) == [at_time(pour.minute())] and tab.is_visible("Ready to uncover")
  tab.click("Lift all the blankets")
  expect tab.count(css(".blanket")) == 0
  tab.click("Skip to the end")
  expect tab.texts(role(:timer)) == ["Day 14, 24:00"]
    and tab.is_visible("Every minute was within limits")
}

test "the advice is taken back while there's trouble" {
  set_time_limit(120s)
  tab = open_pour(fresh_pour(blankets: 3, flow: 40))
  wait_for_search(tab)
  tab.click("Skip ahead")
  for trouble in ["Cold night", "Pump failure", "Core sensor failure"] {
    tab.click(trouble)
    expect tab.is_visible("Keep it covered") and not tab.is_visible("Lift all the blankets")
    tab.click(trouble)
    expect tab.is_visible("Ready to uncover")
  }
}

test "with no cooling there's no time to uncover, and nothing to skip to" {
  set_time_limit(120s)
  tab = open_pour(fresh_pour(blankets: 3))
  wait_for_search(tab)
  tab.type("Water flow", "0")
  wait_for_search(tab)
  expect tab.texts(earliest) == ["None by the end of day 14"] and not tab.is_visible("Skip ahead")
}

test "skipping ahead stops at a breach on the way" {
  set_time_limit(120s)
  tab = open_tab("/")
  wait_for_search(tab)
  tab.click("Skip ahead")
  expect tab.texts(role(:timer)) == ["Day 3, 01:00"]
    and tab.texts(css(".verdict")) == ["Outside limits"]
}

test "a double click on a skip stops at the breach, and a click a second later goes on" {
  set_time_limit(120s)
  tab = open_tab("/")
  tab.resize(1400, 800)
  wait_for_search(tab)
  tab.double_click("Skip ahead")
  expect tab.texts(role(:timer)) == ["Day 3, 01:00"] and tab.texts(css(".tally dd"))[1] == "15 min"
  wait(1s)
  tab.click("Skip ahead")
  expect tab.texts(role(:timer)) == ["Day 10, 02:15"]

  tab.click("New pour")
  tab.click("Spring pour")
  uncover_anyway(tab)
  wait(1s)
  tab.double_click("Skip to the end")
  expect tab.texts(role(:timer)) == ["Day 2, 09:30"]
  tab.double_click("+1 h")
  expect tab.texts(role(:timer)) == ["Day 2, 11:30"]
}

test "quick clicks that the browser doesn't count as double skip once, and each key press skips" {
  set_time_limit(120s)
  tab = open_tab("/")
  wait_for_search(tab)
  for _ in 0..3 {
    tab.click("Skip ahead")
    wait(300ms)
  }

  expect tab.texts(role(:timer)) == ["Day 3, 01:00"]
  tab.press("enter")
  expect tab.texts(role(:timer)) == ["Day 10, 02:15"]
}

type Skip = ahead_to_breach | ahead_to_ready | bare_to_breach | bare_to_end
type Hand = mouse | finger_on_phone | finger_on_tablet

fn before_skip(skip: Skip) -> (Pour, Text) {
  var pour = match skip {
    :ahead_to_breach => fresh_pour()
    :ahead_to_ready => fresh_pour(blankets: 3, flow: 40)
    :bare_to_breach => fresh_pour(blankets: 0)
    :bare_to_end => fresh_pour(blankets: 0, limits: Limits { spread: 40 })
  }

  if skip == :ahead_to_ready { pour.run_until(minute_of(13, "00:00")) }
  if skip == :bare_to_end { pour.run_until(minute_of(14, "00:00")) }
  (pour, if skip is :ahead_to_breach | :ahead_to_ready { "Skip ahead" } else { "Skip to the end" })
}

// All that the page shows afterward. A second press lands on the same spot, whatever is there then.
fn after_pressing(skip: Skip, hand: Hand, is_double: Bool) -> Text {
  (pour, button) = before_skip(skip)
  tab = if hand == :mouse { open_pour(pour) } else { open_on_phone(pour) }
  if hand == :finger_on_tablet { tab.resize(1024, 768) }
  wait_for_search(tab)
  time = tab.texts(role(:timer))
  if hand == :mouse {
    if is_double { tab.double_click(button) } else { tab.click(button) }
  } else {
    (box, page) = (tab.bounding_box(button), tab.bounding_box(css("html")))
    for _ in 0..if is_double { 2 } else { 1 } {
      tab.finger_down(css("html"), box.x - page.x + 20.0, box.y - page.y + 16.0)
      tab.finger_up()
      wait(200ms)
    }
  }

  wait_for_search(tab)
  expect tab.texts(role(:timer)) != time
  screen = tab.screen()
  tab.close()
  screen
}

test "a double click or tap on either skip does just what one does, wherever that stops" {
  set_time_limit(240s)
  skip = Skip.all[each(0..Skip.all.size)]
  hand = Hand.all[each(0..Hand.all.size)]
  expect after_pressing(skip, hand, true) == after_pressing(skip, hand, false)
}

test "lifting the last blanket against the advice pauses the clock and asks first" {
  tab = open_tab("/")
  tab.click("Run")
  tab.click("Lift a blanket")
  expect tab.has_text(role(:dialog), "The weakest concrete has 13.")
  tab.press("escape")
  expect tab.is_visible("1 blanket") and tab.is_visible("Run")
  uncover_anyway(tab)
  expect tab.is_visible("No blankets") and tab.is_disabled("Lift a blanket")
  expect tab.has_text(css(".advice"), "won't stay within your limits")
}

test "a running clock stops once when it's time to uncover, and can be run on" {
  set_time_limit(120s)
  tab = open_pour(fresh_pour(blankets: 3))
  wait_for_search(tab)
  set_limit(tab, "Largest spread, °C", "40")
  var pour = fresh_pour(blankets: 3)
  pour.apply(:set_limits(Limits { spread: 40 }))
  while pour.advice() != :uncover { pour.step() }

  tab.set_frame_rate(4)
  tab.click("12 h/s")
  tab.click("Run")
  expect becomes_true(20s, () => tab.is_visible("Stopped: it's ready to uncover."))
  expect tab.texts(role(:timer)) == [at_time(pour.minute())] and tab.is_visible("Run")
  tab.click("+1 h")
  expect tab.texts(role(:timer)) == [at_time(pour.minute() + 60)]
}

test "lifting the last blanket during a gap asks first too" {
  tab = open_tab("/")
  tab.click("Top sensor failure")
  tab.click("Lift a blanket")
  expect tab.has_text(role(:dialog), "until every sensor works")
}

// Concrete that's bared well before a cold night has cooled a little by then, and concrete that's
// bared at dusk hasn't. So here the chance to uncover goes, and comes again in the night.
test "once a time to uncover has gone by, the search finds the next one" {
  set_time_limit(120s)
  saved = SavedPour {
    limits: Limits { spread: 17 },
    minute: minute_of(13, "11:00"),
    diary: [
      on_day(2, "08:00", :set_flow(40)), on_day(2, "08:00", :set_water(10)),
      on_day(13, "00:00", :bring_cold_night),
    ],
  }

  var pour = saving.restore(saved)
  pour.run_until(saved.minute + 3 * 60)
  while pour.advice() != :uncover { pour.step() }
  next_chance = at_time(pour.minute())

  tab = open_saved(saved)
  expect tab.is_visible("Ready to uncover")
  pass_hours(tab, 3)
  wait_for_search(tab)
  expect tab.is_visible("Keep it covered") and tab.texts(earliest) == [next_chance]
  expect tab.is_visible(
    "If uncovered on {next_chance}: within the temperature limits through day 17."
  )
  tab.click("Skip ahead")
  expect tab.texts(role(:timer)) == [next_chance] and tab.is_visible("Ready to uncover")
}

test "strong concrete that would still breach is asked about, and ready concrete isn't" {
  set_time_limit(120s)
  tab = open_saved(SavedPour { minute: minute_of(14, "19:00") })
  tab.click("Lift a blanket")
  expect tab.has_text(role(:dialog), "Uncovered now: spread over 20 °C by")
  tab.press("escape")
  pass_hours(tab, 1)
  tab.click("Lift a blanket")
  expect tab.is_visible("No blankets")
}

test "bare concrete is said to stay within limits only while its forecast does" {
  set_time_limit(120s)
  tab = open_saved(SavedPour { minute: minute_of(14, "20:00") })
  tab.click("Lift all the blankets")
  expect tab.has_text(css(".advice"), "is forecast to stay within your limits")
  set_limit(tab, "Largest spread, °C", "19")
  expect tab.has_text(css(".advice"), "won't stay within your limits")
}

// On these settings the weakest concrete gets to 46 MPa in the very last step of the watch.
test "the end of the watch, when no blanket can be lifted, isn't offered as a time to uncover" {
  set_time_limit(120s)
  tab = open_saved(SavedPour {
    limits: Limits { spread: 40, strength: 46 },
    minute: minute_of(14, "23:00"),
    diary: [on_day(2, "08:00", :set_flow(18)), on_day(2, "08:00", :set_water(22))],
  })

  wait_for_search(tab)
  expect tab.texts(earliest) == ["None by the end of day 14"]
  tab.click("+1 h")
  expect tab.has_text(css(".report"), "46.0 MPa")
    and not tab.is_visible("Stopped: it's ready to uncover.")
}

test "bare concrete isn't said to stay within limits while a sensor is out" {
  set_time_limit(120s)
  tab = open_saved(SavedPour { minute: minute_of(14, "20:00") })
  tab.click("Lift all the blankets")
  tab.click("Top sensor failure")
  expect tab.texts(css(".advice p"))
    == ["While a sensor is out, nobody can say that the bare concrete keeps your limits."]
}

test "while the pump is out, the advice says that it counts on that, covered or bare" {
  set_time_limit(120s)
  tab = open_saved(SavedPour {
    minute: minute_of(7, "00:00"),
    diary: [on_day(2, "08:00", :set_limits(Limits { spread: 40 }))],
  })

  is_bare = each(false, true)
  if is_bare { tab.click("Lift all the blankets") }
  promise = if is_bare {
    "The bare concrete is forecast to stay within your limits through day 17"
  } else {
    "Without blankets, the forecast stays within your limits through day 17"
  }

  tab.click("Pump failure")
  expect tab.texts(css(".advice h3")) == [if is_bare { "Uncovered" } else { "Ready to uncover" }]
  expect tab.texts(css(".advice p")) == ["{promise}, if the pump stays out."]
  tab.click("Pump failure")
  expect tab.texts(css(".advice p")) == ["{promise}, if the water stays as it is."]
}

const no_breach = "Forecast: no breach on these settings."

fn open_with_three_steps() -> BrowserTab {
  tab = open_pour(fresh_pour(blankets: 3, flow: 40))
  expect earliest_of(tab) == "Day 13, 15:15"
  add_step(tab, "6", "8", "40", "17")
  add_step(tab, "4", "8", "40", "24")
  add_step(tab, "7", "20", "30", "8")
  expect earliest_of(tab) == "Day 9, 19:15" and tab.is_visible(no_breach)
  tab
}

test "the earliest time and the trial follow the plan, and skipping ahead takes every step" {
  set_time_limit(240s)
  tab = open_with_three_steps()
  try_uncovering(tab, minute_of(9, "19:00"))
  expect_trial(tab, "Day 9, 19:00: spread over 20 °C by Day 10, 06:00.", true)
  try_uncovering(tab, minute_of(9, "20:00"))
  expect_trial(tab, "Day 9, 20:00: within the temperature limits through day 17.", false)

  tab.reload()
  expect earliest_of(tab) == "Day 9, 19:15"
  expect steps_of(tab) == [
    "Day 4, 08:00: 40 L/min, 24 °C",
    "Day 6, 08:00: 40 L/min, 17 °C",
    "Day 7, 20:00: 30 L/min, 8 °C",
  ]

  tab.click("Skip ahead")
  expect tab.texts(role(:timer)) == ["Day 9, 19:15"] and tab.is_visible("Ready to uncover")
  expect_readings(tab, ["36.1", "28.5", "23.9", "20.0"])
  expect sliders_of(tab) == "30 at 8" and steps_of(tab).is_empty()
  expect tab.texts(css(".tally dd")) == ["12,675 min", "0 min", "0 min"]
  expect diary_of(tab).chunks(2).map(row => row.join(" ")) == [
    "Day 7, 20:00 As planned: 30 L/min at 8 °C",
    "Day 6, 08:00 As planned: 40 L/min at 17 °C",
    "Day 4, 08:00 As planned: 40 L/min at 24 °C",
    "Day 2, 08:00 Set the flow to 40 L/min",
    "Day 2, 08:00 Changed to 3 blankets",
  ]
}

test "the advice goes by the steps that would come after uncovering, and says so" {
  set_time_limit(240s)
  tab = open_with_three_steps()
  tab.click("Skip ahead")
  add_step(tab, "10", "0", "40", "40")
  expect tab.is_visible("Keep it covered") and earliest_of(tab) == "None by the end of day 14"
  expect tab.is_visible("Uncovered now: spread over 20 °C by Day 10, 07:00.")

  add_step(tab, "10", "0", "0", "8")
  expect steps_of(tab) == ["Day 10, 00:00: 0 L/min, 8 °C"] and tab.is_visible("Ready to uncover")
  promise = "Without blankets, the forecast stays within your limits through day 17"
  expect tab.texts(css(".advice p")) == ["{promise}, if the water follows your plan."]
  tab.click("Remove Day 10, 00:00")
  expect tab.texts(css(".advice p")) == ["{promise}, if the water stays as it is."]
}

test "bare concrete's forecast counts on the plan too, unless the pump is out" {
  set_time_limit(120s)
  tab = open_saved(SavedPour { limits: Limits { spread: 40 }, minute: minute_of(7, "00:00") })
  add_step(tab, "9", "8", "20", "20")
  tab.click("Lift all the blankets")
  expect tab.has_text(css(".advice"), "through day 17, if the water follows your plan.")
  tab.click("Pump failure")
  expect tab.has_text(css(".advice"), "through day 17, if the pump stays out.")
}

test "a step's breach is warned of under the earliest time, with a hint for the water then" {
  set_time_limit(240s)
  tab = open_pour(fresh_pour(blankets: 3, flow: 40))
  height = tab.bounding_box(css(".advice")).height
  tab.type("Water temperature", "40")
  add_step(tab, "3", "8", "40", "5")
  expect tab.texts(css(".heads-up"))
    == ["Forecast: spread over 20 °C by Day 3, 09:45. Try warmer water."]
  expect earliest_of(tab) == "Day 8, 00:15" and tab.is_visible("The limits break before then.")

  // The sliders below mustn't move while one is being dragged.
  expect tab.bounding_box(css(".advice")).height == height

  add_step(tab, "3", "8", "40", "28")
  expect earliest_of(tab) == "Day 13, 23:15" and tab.is_visible(no_breach)
  expect not tab.is_visible("The limits break before then.")
}
