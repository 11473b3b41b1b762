import random
import test_tabs { BrowserTab, css, open_tab, role, wait }
import ../helpers {
  in_degrees, open_pour, open_saved, pass_hours, set_limit, suggest, wait_for_search,
}
import ../rules/commands { DiaryEntry }
import ../rules/fixtures { fresh_pour, minute_of, on_day }
import ../rules/saving { SavedPour }
import ../rules/sensors { Sensor }

with test_tabs

const whole_day = "1,440 of 1,440 min"
const day_1 = "Day 1; 46.9 °C; 20.0 °C; 10.0 °C; 1,440 of 1,440 min"
const day_2 = "Day 2; 59.6 °C; 37.0 °C; 19.7 °C; 1,440 of 1,440 min"
const names = css(".logbook td:first-child")
const counts = css(".logbook td:last-child")

fn rows_of(tab: BrowserTab) -> List<Text> {
  tab.texts(css(".logbook td")).chunks(5).map(row => row.join("; "))
}

fn temperatures_of(tab: BrowserTab) -> List<Text> { tab.texts(css(".logbook td:not(:last-child)")) }

// The class "within" is green, "outside" is red and "gap" is purple.
fn counts_in(tab: BrowserTab, class: Str) -> List<Text> { tab.texts(css(".logbook td .{class}")) }

fn open_days(saved: SavedPour) -> BrowserTab {
  tab = open_saved(saved)
  tab.click("Days")
  tab
}

test "the logbook opens on its gaps and breaches, and its third tab has the two days so far" {
  tab = open_tab("/")
  expect tab.texts(role(:tab)) == ["Gaps and breaches", "Diary", "Days"]
  expect tab.is_visible("No gaps or breaches so far.")
  tab.click("Days")
  expect tab.texts(css(".logbook th"))
    == ["Day", "Hottest", "Coolest", "Largest spread", "Within limits"]
  expect rows_of(tab) == ["Day 2; 54.5 °C; 37.0 °C; 14.9 °C; 480 of 480 min", day_1]
  expect counts_in(tab, "within") == ["480 of 480 min", whole_day]
}

test "the reading at midnight ends its day, and the next day's row grows above it" {
  set_time_limit(120s)
  tab = open_tab("/")
  pass_hours(tab, 16)
  tab.click("Days")
  expect tab.texts(role(:timer)) == ["Day 3, 00:00"] and rows_of(tab) == [day_2, day_1]

  // The clock stops at the breach, which comes just as the hour ends.
  pass_hours(tab, 1)
  expect rows_of(tab) == ["Day 3; 59.7 °C; 39.6 °C; 20.1 °C; 45 of 60 min", day_2, day_1]
  expect counts_in(tab, "outside") == ["45 of 60 min"]
}

test "new limits judge every day again, and neither they nor a reload change a temperature" {
  set_time_limit(120s)
  tab = open_saved(SavedPour { minute: minute_of(5, "00:00") })
  expect tab.texts(css(".logbook td:nth-child(3)")) == ["2,835"]
  tab.click("Days")
  expect rows_of(tab) == [
    "Day 4; 59.4 °C; 31.4 °C; 25.5 °C; 0 of 1,440 min",
    "Day 3; 60.1 °C; 35.4 °C; 24.0 °C; 45 of 1,440 min",
    day_2,
    day_1,
  ]

  temperatures = temperatures_of(tab)
  set_limit(tab, "Largest spread, °C", "23")
  expect counts_in(tab, "outside") == ["0 of 1,440 min", "1,140 of 1,440 min"]
  set_limit(tab, "Largest spread, °C", "25")
  expect counts_in(tab, "outside") == ["645 of 1,440 min"]
  expect counts_in(tab, "within") == [whole_day, whole_day, whole_day]
  expect temperatures_of(tab) == temperatures
  expect tab.is_visible(
    "2,040 min broke the limits in force at the time, and break none of today's."
  )

  rows = rows_of(tab)
  tab.reload()
  tab.click("Days")
  expect rows_of(tab) == rows
}

test "a whole watch has fourteen days, which new limits judge again and a new pour replaces" {
  set_time_limit(240s)
  tab = open_pour(fresh_pour(blankets: 3, flow: 40))
  suggest(tab)
  wait_for_search(tab)
  tab.click("Skip ahead")
  expect tab.texts(role(:timer)) == ["Day 9, 01:00"]
  tab.click("Lift all the blankets")
  tab.click("Skip to the end")
  tab.click("Days")
  rows = rows_of(tab)
  expect rows.size == 14 and counts_in(tab, "within") == List.filled(14, Text(whole_day))
  expect rows[0] == "Day 14; 31.4 °C; 11.9 °C; 19.4 °C; {whole_day}"
  expect rows[5] == "Day 9; 37.3 °C; 15.7 °C; 19.9 °C; {whole_day}"
  expect rows[11] == "Day 3; 59.7 °C; 38.8 °C; 20.0 °C; {whole_day}"

  tab.type("Hottest, °C", "58")
  set_limit(tab, "Coolest, °C", "12")
  within = ["1,350"] + List.filled(9, "1,440") + ["1,215", "0", "945", "1,440"]
  expect tab.texts(counts) == within.map(count => "{count} of 1,440 min")

  tab.click("Try another pour")
  tab.click("Winter pour")
  expect rows_of(tab) == [
    "Day 2; 46.9 °C; 27.3 °C; 15.6 °C; 480 of 480 min",
    "Day 1; 37.5 °C; 15.7 °C; 10.5 °C; {whole_day}",
  ]
}

test "opening the tab changes nothing in the pour, and the clock runs on" {
  set_time_limit(120s)
  tab = open_tab("/")
  tab.click("+1 h")
  saved = tab.stored(:tab, "pour")
  tab.click("Days")
  expect saved is not none and tab.stored(:tab, "pour") == saved

  tab.click("Diary")
  tab.click("1 h/s")
  tab.click("Run")
  tab.click("Days")
  wait(2100ms)
  expect tab.is_visible("Pause") and tab.texts(counts) == ["660 of 660 min", whole_day]
}

test "a gap isn't counted as within limits, and is red only if the other sensors show a breach" {
  set_time_limit(120s)
  tab = open_tab("/")
  tab.click("Days")
  tab.click("Top sensor failure")
  pass_hours(tab, 1)
  expect counts_in(tab, "gap") == ["480 of 540 min"] and counts_in(tab, "outside").is_empty()
  expect tab.texts(names) == ["Day 2 Incomplete: 60 min without Top", "Day 1"]

  // The core was at 54.5 °C at the handover, so it only passes 55 °C during the gap.
  pass_hours(tab, 3)
  set_limit(tab, "Hottest, °C", "55")
  expect counts_in(tab, "outside") == ["480 of 720 min"]
  set_limit(tab, "Hottest, °C", "90")
  expect counts_in(tab, "gap") == ["480 of 720 min"]
}

test "a day with one sensor has no spread, and a day with none has no temperatures" {
  set_time_limit(120s)
  diary: List<DiaryEntry> = [
    on_day(3, "00:00", :fail_sensor(:top)), on_day(3, "00:00", :fail_sensor(:side)),
    on_day(3, "00:00", :fail_sensor(:pipe)), on_day(4, "00:00", :fail_sensor(:core)),
  ]
  expect rows_of(open_days(SavedPour { minute: minute_of(4, "01:00"), diary })) == [
    "Day 4 Incomplete: 60 min without Core, Top, Side or Pipe; —; —; —; 0 of 60 min",
    "Day 3 Incomplete: 1,440 min without Top, Side or Pipe; 60.1 °C; 59.4 °C; —; 0 of 1,440 min",
    day_2,
    day_1,
  ]
}

test "a day without Core says that it's incomplete, and keeps its figures and its color" {
  set_time_limit(120s)
  tab = open_days(SavedPour { minute: minute_of(3, "00:00") })
  tab.click("Core sensor failure")
  expect rows_of(tab) == [day_2, day_1]
  pass_hours(tab, 24)
  expect rows_of(tab) == [
    "Day 3 Incomplete: 1,440 min without Core; 43.6 °C; 35.4 °C; 7.4 °C; 0 of 1,440 min",
    day_2,
    day_1,
  ]
  expect counts_in(tab, "gap") == ["0 of 1,440 min"]
}

test "a minute without two sensors counts once, and neither new limits nor a reload move a mark" {
  set_time_limit(120s)
  diary: List<DiaryEntry> = [
    on_day(3, "23:00", :fail_sensor(:top)),
    on_day(4, "01:00", :fail_sensor(:core)),
    on_day(4, "02:00", :repair_sensor(:top)),
    on_day(4, "02:00", :repair_sensor(:core)),
    on_day(4, "03:00", :fail_sensor(:pipe)),
    on_day(4, "04:00", :repair_sensor(:pipe)),
  ]
  tab = open_days(SavedPour { minute: minute_of(5, "00:00"), diary })
  marked: List<Text> = [
    "Day 4 Incomplete: 180 min without Core, Top or Pipe",
    "Day 3 Incomplete: 60 min without Top",
    "Day 2",
    "Day 1",
  ]
  expect tab.texts(names) == marked
  expect counts_in(tab, "outside") == ["0 of 1,440 min", "45 of 1,440 min"]

  set_limit(tab, "Largest spread, °C", "40")
  expect tab.texts(names) == marked
  tab.reload()
  tab.click("Days")
  expect tab.texts(names) == marked
}

// A day's name, and what its lines of the CSV are missing.
fn named_by_hand(number: Int, lines: [Str]) -> Text {
  gaps = lines.filter(line => line.ends_with(",gap")).map(line => line.split(',').list())
  var missing = List<Text>()
  for i, name in ["Core", "Top", "Side", "Pipe"] {
    if gaps.any(cells => cells[i + 1].is_empty()) { missing.push(name) }
  }

  last = missing.pop() else return "Day {number}"
  others = if missing.is_empty() { "" } else { "{missing.join(", ")} or " }
  "Day {number} Incomplete: {gaps.size.with_commas()} min without {others}{last}"
}

// Each run loads the page, so a few long watches are drawn in place of many short ones.
test "whichever sensors are out, and whenever, each day says what its CSV is missing" {
  set_time_limit(240s)
  var draws = random.new(each(1, 2, 3, 4)), diary = List<DiaryEntry>()
  for _ in 0..16 {
    sensor = Sensor.all[draws.below(4)]
    from = minute_of(2, "08:00") + 15 * draws.below(12 * 96)
    diary.push(DiaryEntry { minute: from, command: :fail_sensor(sensor) })
    diary.push(DiaryEntry { minute: from + 15 * draws.below(64), command: :repair_sensor(sensor) })
  }

  tab = open_days(SavedPour {
    minute: minute_of(14, "24:00"),
    diary: diary.sorted_by(it => it.minute),
  })

  tab.click("Download CSV")
  csv = tab.downloads()[0].text()
  days = csv.lines()[1..].chunks(1440).map(lines => lines.list())
  expect tab.texts(names).reversed() == List.filled_by(14, i => named_by_hand(i + 1, days[i]))
}

// A day's row as she used to work it out, from its lines of the CSV.
fn worked_by_hand(number: Int, lines: [Str]) -> Text {
  var readings = List<Int>(), spreads = List<Int>()
  for line in lines {
    cells = line.split(',').list()[1..5]
    in_minute = cells.filter_map(cell => cell.replace(".", "").to_int()).sorted()
    readings += in_minute
    spreads.push(in_minute[in_minute.size - 1] - in_minute[0])
  }

  figures = [readings.max(), readings.min(), spreads.max()].map(
    tenths => in_degrees(tenths else panic("a sensor always works")).replace("-", "−")
  )
  within = lines.count(line => line.ends_with(",within"))
  name = named_by_hand(number, lines)
  "{name}; {figures.join("; ")}; {within.with_commas()} of {lines.size.with_commas()} min"
}

test "the days of a whole watch, with gaps and breaches, agree with its CSV" {
  set_time_limit(120s)
  diary: List<DiaryEntry> = [
    on_day(3, "23:45", :fail_sensor(:core)),
    on_day(5, "00:15", :repair_sensor(:core)),
    on_day(7, "00:00", :set_blankets(0)),
    on_day(8, "00:00", :bring_cold_night),
    on_day(13, "00:00", :fail_sensor(:side)),
  ]
  tab = open_days(SavedPour { job: :winter, minute: minute_of(14, "24:00"), diary })
  tab.click("Download CSV")
  csv = tab.downloads()[0].text()
  lines = csv.lines()[1..]
  by_hand = List.filled_by(14, i => worked_by_hand(i + 1, lines[i * 1440..(i + 1) * 1440]))
  expect lines.size == 20_160 and rows_of(tab) == by_hand.reversed()
}

test "every column can be read without scrolling sideways, on a phone and wherever it's narrow" {
  set_time_limit(120s)
  diary = if each(false, true) {
    Sensor.all.map(it => on_day(13, "00:00", :fail_sensor(it)))
  } else {
    []
  }

  tab = open_days(SavedPour { minute: minute_of(14, "24:00"), diary })
  for width in [320, 360, 600, 768, 1221] {
    tab.resize(width, 800)
    expect not tab.overflows_horizontally(css("html"))
    panel = tab.bounding_box(css(".logbook"))
    cells = tab.bounding_boxes(css(".logbook td"))
    expect cells.size == 14 * 5
    for box in cells
        + tab.bounding_boxes(css(".logbook td :is(span, small), .logbook [role=tab]")) {
      expect box.width > 0.0 and panel.x <= box.x and box.x + box.width <= panel.x + panel.width
    }
  }
}
