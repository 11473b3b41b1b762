// The trace that looser limits leave in the logbook and the report.
import test_tabs { BrowserTab, becomes_true, css, open_tab }
import ../helpers { diary_of, open_finished, open_saved, open_stored, set_limit }
import ../rules/fixtures { minute_of, on_day }
import ../rules/saving { SavedPour }

with test_tabs

// The three counts, the headline, and the count of cleared minutes that both panels give, if any.
fn expect_record(tab: BrowserTab, counts: [Str], headline: Str, cleared: Str?) {
  expect tab.texts(css(".tally dd")) == counts.map(count => "{count} min")
  expect tab.texts(css(".report h3")) == ["{headline}"]
  for panel in [".logbook", ".report"] {
    said = tab.texts(css("{panel} p")).filter(text => text.contains("in force"))
    if cleared is some(count) {
      expect said
        == ["{count} min broke the limits in force at the time, and break none of today's."]
    } else {
      expect said.is_empty()
    }
  }
}

test "a looser limit doesn't clean a week of breaches out of the report" {
  set_time_limit(120s)
  tab = open_finished([])
  expect_record(tab, ["10,125", "10,035", "0"], "The limits were broken", none)
  set_limit(tab, "Largest spread, °C", "27")
  expect not tab.is_visible("Every minute was within limits")
  for _ in 0..2 {
    expect_record(tab, ["20,160", "0", "0"], "Earlier limits were broken", "10,035")
    expect diary_of(tab) == ["Day 14, 24:00", "Changed the limits: spread 20 to 27 °C"]
    tab.reload()
  }

  tab.close()
  again = open_tab("/")
  expect_record(again, ["20,160", "0", "0"], "Earlier limits were broken", "10,035")
  expect diary_of(again) == ["Day 14, 24:00", "Changed the limits: spread 20 to 27 °C"]
}

test "the count of cleared minutes follows each change of limits" {
  set_time_limit(120s)
  tab = open_finished([])
  set_limit(tab, "Largest spread, °C", "27")
  set_limit(tab, "Largest spread, °C", "25")
  expect_record(tab, ["17,535", "2,625", "0"], "The limits were broken", "7,410")
  set_limit(tab, "Largest spread, °C", "20")
  expect_record(tab, ["10,125", "10,035", "0"], "The limits were broken", none)
  expect diary_of(tab) == [
    "Day 14, 24:00", "Changed the limits: spread 25 to 20 °C",
    "Day 14, 24:00", "Changed the limits: spread 27 to 25 °C",
    "Day 14, 24:00", "Changed the limits: spread 20 to 27 °C",
  ]
}

test "a breach during a gap is counted when it's cleared, and stays a gap" {
  set_time_limit(120s)
  tab = open_finished([on_day(2, "08:00", :fail_sensor(:top))])
  set_limit(tab, "Largest spread, °C", "27")
  expect_record(tab, ["1,920", "0", "18,240"], "Earlier limits were broken", "10,035")
}

// The clock stops on the way, when it's time to uncover.
fn run_to_the_end(tab: BrowserTab) {
  tab.set_frame_rate(4)
  tab.click("12 h/s")
  while not tab.is_visible("Day 14, 24:00") {
    tab.click("Run")
    expect becomes_true(60s, () => tab.is_visible("Run"))
  }
}

test "limits that no minute was logged under leave a row in the diary, and no count" {
  set_time_limit(240s)
  tab = open_tab("/")
  tab.type("Strength needed, MPa", "30")
  set_limit(tab, "Largest spread, °C", "27")
  expect diary_of(tab)
    == ["Day 2, 08:00", "Changed the limits: spread 20 to 27 °C, strength 25 to 30 MPa"]
  run_to_the_end(tab)
  set_limit(tab, "Largest spread, °C", "20")
  set_limit(tab, "Largest spread, °C", "27")
  expect_record(tab, ["20,160", "0", "0"], "Every minute was within limits", none)
}

test "only the minutes before a limit was loosened are counted as cleared" {
  set_time_limit(240s)
  tab = open_saved(SavedPour { minute: minute_of(4, "00:00") })
  set_limit(tab, "Largest spread, °C", "27")
  expect tab.is_visible(
    "1,395 min broke the limits in force at the time, and break none of today's."
  )
  run_to_the_end(tab)
  expect_record(tab, ["20,160", "0", "0"], "Earlier limits were broken", "1,395")
}

test "a pour that was saved with no changes of limits has had its limits from the start" {
  set_time_limit(120s)
  saved = `{"job":"spring","limits":{"hottest":70,"spread":25,"coolest":2,"strength":25},`
    + `"minute":20160,"diary":[{"minute":20145,"command":{"set_flow":25}}]}`
  tab = open_stored(saved)
  expect_record(tab, ["17,535", "2,625", "0"], "The limits were broken", none)
  set_limit(tab, "Largest spread, °C", "27")
  expect_record(tab, ["20,160", "0", "0"], "Earlier limits were broken", "2,625")
  expect diary_of(tab) == [
    "Day 14, 24:00", "Changed the limits: spread 25 to 27 °C",
    "Day 14, 23:45", "Set the flow to 25 L/min",
  ]
}
