import test_tabs { BrowserTab, css, open_tab }
import ../helpers {
  add_step, at_time, expect_trial, in_degrees, open_pour, open_saved, pass_hours, point_at_time,
  set_limit, try_uncovering, wait_for_search,
}
import ../rules/advice { advice_for }
import ../rules/fixtures { fresh_pour, minute_of, on_day }
import ../rules/limits { Limits }
import ../rules/saving { SavedPour }

with test_tabs

// The points of a line, such as "M0,-200" for 20 °C at the first minute.
fn line(tab: BrowserTab, selector: Str) -> List<Text> {
  (tab.attribute(css(selector), "d") else "").words().map(word => "{word}")
}

test "each recorded line runs from the pour to what its sensor reads now" {
  tab = open_tab("/")
  for (name, end) in [("core", 545), ("top", 418), ("side", 396), ("pipe", 419)] {
    points = line(tab, ".sensor-{name} .recorded")
    expect points.size == 129 and points[0] == "M0,-200" and points[128] == "L1920,-{end}"
  }

  expect line(tab, ".outdoors .recorded").last() == "L1920,-117"
  expect line(tab, ".spread .recorded").last() == "L1920,-149"
}

test "the forecast's lines follow the settings, and start at the present" {
  tab = open_tab("/")
  tab.type("Water temperature", "20")
  pass_hours(tab, 1)
  var pour = fresh_pour()
  pour.apply(:set_water(20))
  pour.run_until(minute_of(6, "00:00"))
  points = line(tab, ".sensor-core .forecast")
  expect points[0].starts_with("M1980,") and points.has("L7200,-{pour.model.temperatures().core}")
}

test "a gap breaks the lines that depend on its sensor, and is shaded" {
  tab = open_tab("/")
  tab.click("Top sensor failure")
  pass_hours(tab, 2)
  tab.click("Top sensor failure")
  pass_hours(tab, 1)
  for (series, starts) in [(".sensor-top", 2), (".spread", 2), (".sensor-core", 1)] {
    expect line(tab, "{series} .recorded").count(point => point.starts_with("M")) == starts
  }

  band = css("[aria-label='Spread over time'] .band.gap")
  expect tab.attribute(band, "x") == "1920" and tab.attribute(band, "width") == "120"
}

test "pointing at an hour gives its readings, from the record or the forecast" {
  tab = open_tab("/")
  point_at_time(tab, minute_of(2, "08:00"))
  expect tab.texts(css(".plots .key b")) == ["54.5", "41.8", "39.6", "41.9", "11.7", "28.0", "14.9"]
  expect tab.texts(css(".when")) == ["Day 2, 08:00"]

  var pour = fresh_pour()
  pour.run_until(minute_of(5, "04:00"))
  point_at_time(tab, minute_of(5, "04:00"))
  expect tab.texts(css(".when")) == ["Day 5, 04:00 (forecast)"]
  expect "{tab.texts(css(".plots .key b"))[0]} °C" == in_degrees(pour.model.temperatures().core)
  tab.hover("Run")
  expect tab.count(css(".when")) == 0
}

test "a click tries uncovering at that time, without touching the real blankets" {
  set_time_limit(120s)
  tab = open_pour(fresh_pour(blankets: 3))
  wait_for_search(tab)
  try_uncovering(tab, minute_of(6, "00:00"))

  var pour = fresh_pour(blankets: 3)
  pour.run_until(minute_of(6, "00:00"))
  pour.apply(:set_blankets(0))
  while not pour.finding().is_breach() { pour.step() }
  expect tab.is_visible(
    "If uncovered on Day 6, 00:00: spread over 20 °C by {at_time(pour.minute())}."
  )
  expect line(tab, "path.trial")
    .has("L{pour.minute()},-{pour.model.temperatures().core - pour.model.temperatures().side}")
  expect tab.is_visible("3 blankets")
}

test "the trial goes back to the earliest time when it's cleared, and is withheld during a gap" {
  set_time_limit(120s)
  tab = open_tab("/")
  wait_for_search(tab)
  tab.press_in(css(".plots"), "right")
  tab.press("enter")
  expect tab.has_text(css(".caption"), "If uncovered on Day 2, 11:00: spread over")
  tab.click("Clear")
  expect tab.is_visible(
    "If uncovered on Day 14, 20:00: within the temperature limits through day 17."
  )
  tab.click("Core sensor failure")
  expect line(tab, "path.trial").is_empty() and tab.texts(css(".caption .key")).is_empty()
}

test "a trial is judged by her limits" {
  set_time_limit(120s)
  tab = open_tab("/")
  try_uncovering(tab, minute_of(14, "22:00"))
  expect tab.is_visible(
    "If uncovered on Day 14, 22:00: within the temperature limits through day 17."
  )
  set_limit(tab, "Largest spread, °C", "19")
  expect tab.has_text(css(".caption"), "If uncovered on Day 14, 22:00: spread over 19 °C by")
}

test "a trial is dropped once its time has gone by" {
  set_time_limit(120s)
  tab = open_tab("/")
  tab.press_in(css(".plots"), "right")
  tab.press("enter")
  pass_hours(tab, 3)
  expect tab.has_text(css(".caption"), "If uncovered on Day 2, 11:00")
  pass_hours(tab, 1)
  expect not tab.has_text(css(".caption"), "If uncovered on Day 2, 11:00")
}

test "uncovering can be tried in the last hour of the watch, but not at its end" {
  set_time_limit(120s)
  tab = open_tab("/")
  for time in ["23:00", "24:00"] {
    try_uncovering(tab, minute_of(14, time))
    expect tab.has_text(css(".caption"), "If uncovered on Day 14, 23:00")
  }
}

test "a trial that finds no breach says how far it has looked" {
  set_time_limit(120s)
  tab = open_tab("/")
  wait_for_search(tab)
  expect tab.texts(css(".caption .trial"))
    == ["If uncovered on Day 14, 20:00: within the temperature limits through day 17."]
}

test "the keyboard can try uncovering an hour from now, as a click can" {
  set_time_limit(120s)
  tab = open_tab("/")
  tab.press_in(css(".plots"), "up")
  tab.press("enter")
  expect tab.has_text(css(".caption"), "If uncovered on Day 2, 09:00")
}

test "the keyboard reaches each hour on either side of now, and reads what a pointer does" {
  set_time_limit(240s)
  tab = open_tab("/")
  readout = css(".plots header")
  for hours_on in [-3, -2, -1, 1, 2, 3] {
    point_at_time(tab, minute_of(2, "08:00") + hours_on * 60)
    by_pointer = tab.texts(readout)
    tab.hover("Run")
    for _ in 0..hours_on.abs() {
      tab.press_in(css(".plots"), if hours_on > 0 { "up" } else { "down" })
    }

    expect tab.texts(readout) == by_pointer
  }
}

test "a trial fails if the concrete would be too weak by its time, wherever the clock is" {
  set_time_limit(120s)
  tab = open_tab("/")
  tab.click("New pour")
  tab.click("Summer pour")
  tab.click("Lay a blanket")
  tab.click("Lay a blanket")
  tab.type("Water flow", "40")
  set_limit(tab, "Strength needed, MPa", "45")
  pass_hours(tab, each(0, 5))
  cool = "within the temperature limits through day 17"
  weak = "{cool}, but the weakest concrete would have"
  try_uncovering(tab, minute_of(8, "12:00"))
  expect_trial(tab, "Day 8, 12:00: {weak} 44.5 MPa, and needs 45.", true)
  try_uncovering(tab, minute_of(8, "20:00"))
  expect_trial(tab, "Day 8, 20:00: {weak} 44.9 MPa, and needs 45.", true)
  try_uncovering(tab, minute_of(8, "21:00"))
  expect_trial(tab, "Day 8, 21:00: {cool}.", false)
}

test "a trial that's both too weak and too uneven names only the temperature" {
  set_time_limit(120s)
  tab = open_tab("/")
  try_uncovering(tab, minute_of(2, "09:00"))
  var pour = fresh_pour()
  pour.run_until(minute_of(2, "09:00"))
  expect advice_for(pour) is :keep_covered(:too_weak(_))
  pour.apply(:set_blankets(0))
  while not pour.finding().is_breach() { pour.step() }
  expect_trial(tab, "Day 2, 09:00: spread over 20 °C by {at_time(pour.minute())}.", true)
}

test "a trial goes by the maturity that a gap has held back, and passes when the advice comes" {
  set_time_limit(120s)
  saved = SavedPour {
    limits: Limits { spread: 40 },
    minute: minute_of(5, "00:00"),
    diary: [on_day(3, "00:00", :fail_sensor(:side)), on_day(5, "00:00", :repair_sensor(:side))],
  }

  var pour = saving.restore(saved)
  while advice_for(pour) != :uncover { pour.run_until(pour.minute() + 60) }
  tab = open_saved(saved)
  try_uncovering(tab, pour.minute() - 60)
  expect tab.has_text(css(".caption .fails"), "but the weakest concrete would have 24.")
  try_uncovering(tab, pour.minute())
  expect_trial(
    tab,
    "{at_time(pour.minute())}: within the temperature limits through day 17.",
    false,
  )
}

// The points of a line at which it starts or changes, and its last.
fn corners(tab: BrowserTab, selector: Str) -> List<Text> {
  points = line(tab, selector)
  var found = List<Text>()
  for i, point in points {
    is_new = point.starts_with("M") or point.cut(',').1 != points[i - 1].cut(',').1
    if is_new or i == points.size - 1 { found.push(point) }
  }

  found
}

test "the water's line follows the sliders and the plan, and is left out while none flows" {
  set_time_limit(120s)
  tab = open_tab("/")
  tab.type("Water temperature", "26")
  add_step(tab, "2", "9", "0", "26")
  add_step(tab, "2", "10", "30", "24")
  add_step(tab, "3", "0", "30", "22")
  expect corners(tab, ".cooling .recorded") == ["M0,-280", "L1920,-260"]
  expect corners(tab, ".cooling .forecast")
    == ["M1920,-260", "M2040,-240", "L2880,-220", "L24480,-220"]

  pass_hours(tab, 3)
  tab.click("Pump failure")
  expect line(tab, ".cooling .forecast").is_empty()
  pass_hours(tab, 1)
  tab.click("Pump failure")
  recorded = line(tab, ".cooling .recorded")
  expect recorded[131..]
    == ["L1965,-260", "M2040,-240", "L2055,-240", "L2070,-240", "L2085,-240", "M2160,-240"]
  tab.reload()
  expect line(tab, ".cooling .recorded") == recorded
}
