import test_tabs { css }
import ../helpers { in_degrees, open_finished, set_limit }
import ../rules/commands { DiaryEntry }
import ../rules/fixtures { minute_of, on_day }
import ../rules/saving { SavedPour }

with test_tabs

test "a well kept pour's report gives its figures" {
  set_time_limit(120s)
  diary: List<DiaryEntry> = [
    on_day(2, "08:00", :set_blankets(3)), on_day(2, "08:00", :set_flow(40)),
    on_day(7, "00:00", :set_water(20)), on_day(13, "00:00", :set_blankets(0)),
  ]
  tab = open_finished(diary)
  logbook = saving.restore(SavedPour { minute: minute_of(14, "24:00"), diary }).logbook
  readings = logbook.minutes.map(
    sample => [sample.core, sample.top, sample.side, sample.pipe].map(it => Int(it else 0))
  )
  hottest = readings.map(four => four.max() else 0).max() else 0
  spread = readings.map(four => (four.max() else 0) - (four.min() else 0)).max() else 0
  strength = (F64(logbook.maturity.strength(:side)) / 10.0).to_fixed(1)
  expect tab.is_visible("Every minute was within limits") and tab.is_disabled("Run")
  expect tab.texts(css(".report dd")) == [
    "Day 13, 00:00",
    in_degrees(hottest),
    in_degrees(spread),
    "{strength} MPa",
    "0 min",
    "0 min",
  ]

  tab.click("Try another pour")
  tab.click("Summer pour")
  expect tab.is_visible("Day 2, 08:00") and tab.is_enabled("Run")
}

test "a pour with a gap is never reported as within limits" {
  set_time_limit(120s)
  tab = open_finished([
    on_day(2, "08:00", :set_blankets(3)),
    on_day(5, "00:00", :fail_sensor(:pipe)),
    on_day(7, "00:00", :repair_sensor(:pipe)),
  ])
  expect tab.texts(css(".report h3")) == ["The record has gaps"]
  figures = tab.texts(css(".report dd"))
  expect figures[0] == "Not yet" and figures[4] == "0 min" and figures[5] == "2 d"

  tab.click("Download CSV")
  rows = tab.downloads()[0].text().lines().map(row => "{row}")
  expect rows.size == 1 + 14 * 1440 and rows.count(row => row.ends_with(",,gap")) == 2 * 1440
}

test "a pour that was covered again isn't reported as uncovered, and its breach is" {
  set_time_limit(120s)
  tab = open_finished([on_day(3, "00:00", :set_blankets(0)), on_day(4, "00:00", :set_blankets(3))])
  expect tab.texts(css(".report h3")) == ["The limits were broken"]
  expect tab.texts(css(".report dd"))[0] == "Not yet"
}

test "a breach isn't hidden by a gap, or by coming just after the end" {
  set_time_limit(120s)
  in_gap = open_finished([on_day(2, "08:00", :fail_sensor(:top))])
  expect in_gap.texts(css(".report h3")) == ["The limits were broken"]

  late = open_finished([
    on_day(2, "08:00", :set_blankets(3)),
    on_day(14, "23:00", :fail_pump),
    on_day(14, "23:00", :set_blankets(0)),
  ])
  expect late.texts(css(".report h3")) == ["Every minute was within limits"]
  expect late.is_visible("Forecast for the next three days: spread over 20 °C.")
}

test "the largest spread counts what the working sensors recorded during a gap" {
  set_time_limit(120s)

  // The Top sensor is never the hottest or the coolest when the spread is at its worst.
  expect open_finished([]).texts(css(".report dd"))[2] == "26.2 °C"
  expect open_finished([on_day(2, "08:00", :fail_sensor(:top))]).texts(css(".report dd"))[2]
    == "26.2 °C"
}

test "with Core out from the handover, the figures go by what was recorded" {
  set_time_limit(120s)
  tab = open_finished([on_day(2, "08:00", :fail_sensor(:core))])
  expect tab.texts(css(".report h3")) == ["The record has gaps"]
  expect tab.texts(css(".report dd"))
    == ["Not yet", "54.5 °C", "14.9 °C", "16.1 MPa", "0 min", "12 d 16 h"]
}

test "the report gives today's three temperature limits" {
  set_time_limit(120s)
  tab = open_finished([])
  expect tab.is_visible("Today's limits: spread 20 °C, hottest 70 °C, coolest 2 °C.")
  tab.type("Hottest, °C", "75")
  tab.type("Coolest, °C", "0")
  set_limit(tab, "Largest spread, °C", "27")
  expect tab.is_visible("Today's limits: spread 27 °C, hottest 75 °C, coolest 0 °C.")
}
