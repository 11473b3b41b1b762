import test_tabs { css, open_tab }
import ../helpers { at_time, diary_of, open_saved, pass_hours, set_limit }
import ../rules/fixtures { fresh_pour, minute_of, on_day }
import ../rules/saving { SavedPour }

with test_tabs

const cells = css(".logbook td")
const tally = css(".tally dd")

test "the logbook starts with 32 clean hours, and says that its lists are empty" {
  tab = open_tab("/")
  expect tab.texts(tally) == ["1,920 min", "0 min", "0 min"]
  expect tab.is_visible("No gaps or breaches so far.")
  tab.click("Diary")
  expect tab.is_visible("Nothing has been changed since the handover.")
}

test "minutes with a failed sensor are listed as gaps, and no limits make them count as within" {
  set_time_limit(120s)
  tab = open_tab("/")
  tab.click("Top sensor failure")
  pass_hours(tab, 2)
  tab.click("Pipe sensor failure")
  pass_hours(tab, 1)
  tab.click("Top sensor failure")
  tab.click("Pipe sensor failure")
  pass_hours(tab, 1)
  gaps: List<Text> = [
    "Day 2, 10:00", "Day 2, 11:00", "60", "Gap: no signal from Top and Pipe",
    "Day 2, 08:00", "Day 2, 10:00", "120", "Gap: no signal from Top",
  ]
  expect tab.texts(cells) == gaps and tab.texts(tally) == ["1,980 min", "0 min", "180 min"]

  set_limit(tab, "Largest spread, °C", "40")
  expect tab.texts(cells) == gaps and tab.texts(tally) == ["1,980 min", "0 min", "180 min"]
}

test "a tighter limit turns past minutes into a breach" {
  tab = open_tab("/")
  set_limit(tab, "Hottest, °C", "50")
  minutes = 15 * fresh_pour().history.count(point => (point.sample.core else 0) > 500)
  expect tab.texts(cells)
    == [at_time(1920 - minutes), "Day 2, 08:00", "{minutes}", "Breach: hottest over 50 °C"]
  expect tab.texts(tally) == ["{(1920 - minutes).with_commas()} min", "{minutes} min", "0 min"]
}

test "the diary lists what was done, newest first" {
  tab = open_tab("/")
  tab.click("Lay a blanket")
  tab.type("Water flow", "30")
  pass_hours(tab, 1)
  tab.click("Pump failure")
  tab.click("Diary")
  expect tab.texts(cells) == [
    "Day 2, 09:00", "The pump failed",
    "Day 2, 08:00", "Set the flow to 30 L/min",
    "Day 2, 08:00", "Changed to 2 blankets",
  ]
}

test "the diary words each kind of trouble and its end, after a reload too" {
  set_time_limit(120s)
  tab = open_tab("/")
  for button in ["Cold night", "Cold night", "Side sensor failure", "Pump failure", "+1 h"] {
    tab.click(button)
  }

  for button in ["Side sensor failure", "Pump failure", "Lay a blanket", "Lift a blanket"] {
    tab.click(button)
  }

  tab.reload()
  expect diary_of(tab) == [
    "Day 2, 09:00", "Changed to 1 blanket",
    "Day 2, 09:00", "Changed to 2 blankets",
    "Day 2, 09:00", "Repaired the pump",
    "Day 2, 09:00", "Repaired the Side sensor",
    "Day 2, 08:00", "The pump failed",
    "Day 2, 08:00", "The Side sensor failed",
    "Day 2, 08:00", "Called off the cold night",
    "Day 2, 08:00", "Brought on a cold night",
  ]
}

test "a breach during a gap is listed as a gap that names the breach" {
  tab = open_tab("/")
  tab.click("Top sensor failure")
  pass_hours(tab, 1)
  set_limit(tab, "Hottest, °C", "50")
  expect tab.texts(cells)[..4]
    == ["Day 2, 08:00", "Day 2, 09:00", "60", "Gap: no signal from Top; hottest over 50 °C"]
}

test "the minutes of gaps and breaches have commas, and sort as numbers" {
  set_time_limit(120s)
  tab = open_saved(SavedPour {
    minute: minute_of(9, "00:00"),
    diary: [
      on_day(2, "08:00", :set_blankets(3)),
      on_day(3, "00:00", :fail_sensor(:top)),
      on_day(5, "00:00", :repair_sensor(:top)),
      on_day(6, "00:00", :fail_sensor(:top)),
      on_day(6, "15:00", :repair_sensor(:top)),
      on_day(8, "00:00", :fail_sensor(:top)),
    ],
  })

  minutes = css(".logbook td:nth-child(3)")
  expect tab.texts(minutes) == ["1,440", "900", "2,880"]
  tab.click("Minutes")
  expect tab.texts(minutes) == ["900", "1,440", "2,880"]
  tab.click("Minutes")
  expect tab.texts(minutes) == ["2,880", "1,440", "900"]
}
