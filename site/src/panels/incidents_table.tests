import test_tabs { css, open_tab }
import ../helpers { at_time, open_saved, pass_hours, set_limit }
import ../rules/fixtures { fresh_pour, minute_of, on_day }
import ../rules/saving { SavedPour }

with test_tabs

const cells = css(".logbook td")
const tally = css(".tally dd")

test "minutes with a failed sensor are listed as gaps, and no limits make them count as within" {
  set_time_limit(120s)
  tab = open_tab("/")
  tab.click("Top sensor failure")
  pass_hours(tab, 2)
  tab.click("Pipe sensor failure")
  pass_hours(tab, 1)
  tab.click("Top sensor failure")
  tab.click("Pipe sensor failure")
  pass_hours(tab, 1)
  gaps: List<Text> = [
    "Day 2, 10:00", "Day 2, 11:00", "60", "Gap: no signal from Top and Pipe",
    "Day 2, 08:00", "Day 2, 10:00", "120", "Gap: no signal from Top",
  ]
  expect tab.texts(cells) == gaps and tab.texts(tally) == ["1,980 min", "0 min", "180 min"]

  set_limit(tab, "Largest spread, °C", "40")
  expect tab.texts(cells) == gaps and tab.texts(tally) == ["1,980 min", "0 min", "180 min"]
}

test "a tighter limit turns past minutes into a breach" {
  tab = open_tab("/")
  set_limit(tab, "Hottest, °C", "50")
  minutes = 15 * fresh_pour().history.count(point => (point.sample.core else 0) > 500)
  expect tab.texts(cells)
    == [at_time(1920 - minutes), "Day 2, 08:00", "{minutes}", "Breach: hottest over 50 °C"]
  expect tab.texts(tally) == ["{(1920 - minutes).with_commas()} min", "{minutes} min", "0 min"]
}

test "a breach during a gap is listed as a gap that names the breach" {
  tab = open_tab("/")
  tab.click("Top sensor failure")
  pass_hours(tab, 1)
  set_limit(tab, "Hottest, °C", "50")
  expect tab.texts(cells)[..4]
    == ["Day 2, 08:00", "Day 2, 09:00", "60", "Gap: no signal from Top; hottest over 50 °C"]
}

test "the minutes of gaps and breaches have commas, and sort as numbers" {
  set_time_limit(120s)
  tab = open_saved(SavedPour {
    minute: minute_of(9, "00:00"),
    diary: [
      on_day(2, "08:00", :set_blankets(3)),
      on_day(3, "00:00", :fail_sensor(:top)),
      on_day(5, "00:00", :repair_sensor(:top)),
      on_day(6, "00:00", :fail_sensor(:top)),
      on_day(6, "15:00", :repair_sensor(:top)),
      on_day(8, "00:00", :fail_sensor(:top)),
    ],
  })

  minutes = css(".logbook td:nth-child(3)")
  expect tab.texts(minutes) == ["1,440", "900", "2,880"]
  tab.click("Minutes")
  expect tab.texts(minutes) == ["900", "1,440", "2,880"]
  tab.click("Minutes")
  expect tab.texts(minutes) == ["2,880", "1,440", "900"]
}
