import random
import test_tabs { BrowserTab, becomes_true, css, open_tab }
import ../helpers {
  at_time, diary_of, in_degrees, open_saved, open_stored, pass_hours, set_limit, uncover_anyway,
}
import ../rules/commands { DiaryEntry }
import ../rules/fixtures { fresh_pour, minute_of, on_day }
import ../rules/jobs { Job }
import ../rules/limits { Limits, StrengthLimit }
import ../rules/saving { SavedPour }

with test_tabs

// This opens the page an hour before the end, and runs that hour.
fn finish(diary: List<DiaryEntry>) -> BrowserTab {
  tab = open_saved(SavedPour { minute: minute_of(14, "23:00"), diary })
  tab.click("+1 h")
  tab
}

test "a well kept pour's report gives its figures" {
  set_time_limit(120s)
  diary: List<DiaryEntry> = [
    on_day(2, "08:00", :set_blankets(3)), on_day(2, "08:00", :set_flow(40)),
    on_day(7, "00:00", :set_water(20)), on_day(13, "00:00", :set_blankets(0)),
  ]
  tab = finish(diary)
  logbook = saving.restore(SavedPour { minute: minute_of(14, "24:00"), diary }).logbook
  readings = logbook.minutes.map(
    sample => [sample.core, sample.top, sample.side, sample.pipe].map(it => Int(it else 0))
  )
  hottest = readings.map(four => four.max() else 0).max() else 0
  spread = readings.map(four => (four.max() else 0) - (four.min() else 0)).max() else 0
  strength = (F64(logbook.maturity.strength(:side)) / 10.0).to_fixed(1)
  expect tab.is_visible("Every minute was within limits") and tab.is_disabled("Run")
  expect tab.texts(css(".report dd")) == [
    "Day 13, 00:00",
    in_degrees(hottest),
    in_degrees(spread),
    "{strength} MPa",
    "0 min",
    "0 min",
  ]

  tab.click("Try another pour")
  tab.click("Summer pour")
  expect tab.is_visible("Day 2, 08:00") and tab.is_enabled("Run")
}

test "a pour with a gap is never reported as within limits" {
  set_time_limit(120s)
  tab = finish([
    on_day(2, "08:00", :set_blankets(3)),
    on_day(5, "00:00", :fail_sensor(:pipe)),
    on_day(7, "00:00", :repair_sensor(:pipe)),
  ])
  expect tab.texts(css(".report h3")) == ["The record has gaps"]
  figures = tab.texts(css(".report dd"))
  expect figures[0] == "Not yet" and figures[4] == "0 min" and figures[5] == "2 d"

  tab.click("Download CSV")
  rows = tab.downloads()[0].text().lines().map(row => "{row}")
  expect rows.size == 1 + 14 * 1440 and rows.count(row => row.ends_with(",,gap")) == 2 * 1440
}

test "a pour that was covered again isn't reported as uncovered, and its breach is" {
  set_time_limit(120s)
  tab = finish([on_day(3, "00:00", :set_blankets(0)), on_day(4, "00:00", :set_blankets(3))])
  expect tab.texts(css(".report h3")) == ["The limits were broken"]
  expect tab.texts(css(".report dd"))[0] == "Not yet"
}

test "a breach isn't hidden by a gap, or by coming just after the end" {
  set_time_limit(120s)
  in_gap = finish([on_day(2, "08:00", :fail_sensor(:top))])
  expect in_gap.texts(css(".report h3")) == ["The limits were broken"]

  late = finish([
    on_day(2, "08:00", :set_blankets(3)),
    on_day(14, "23:00", :fail_pump),
    on_day(14, "23:00", :set_blankets(0)),
  ])
  expect late.texts(css(".report h3")) == ["Every minute was within limits"]
  expect late.is_visible("Forecast for the next three days: spread over 20 °C.")
}

test "the largest spread counts what the working sensors recorded during a gap" {
  set_time_limit(120s)

  // The Top sensor is never the hottest or the coolest when the spread is at its worst.
  expect finish([]).texts(css(".report dd"))[2] == "26.2 °C"
  expect finish([on_day(2, "08:00", :fail_sensor(:top))]).texts(css(".report dd"))[2] == "26.2 °C"
}

const spread_field = "Largest spread, °C"

// The three counts, the headline, and the count of cleared minutes that both panels give, if any.
fn expect_record(tab: BrowserTab, counts: [Str], headline: Str, cleared: Str?) {
  expect tab.texts(css(".tally dd")) == counts.map(count => "{count} min")
  expect tab.texts(css(".report h3")) == ["{headline}"]
  for panel in [".logbook", ".report"] {
    said = tab.texts(css("{panel} p")).filter(text => text.contains("in force"))
    if cleared is some(count) {
      expect said
        == ["{count} min broke the limits in force at the time, and break none of today's."]
    } else {
      expect said.is_empty()
    }
  }
}

test "a looser limit doesn't clean a week of breaches out of the report" {
  set_time_limit(120s)
  tab = finish([])
  expect_record(tab, ["10,125", "10,035", "0"], "The limits were broken", none)
  set_limit(tab, spread_field, "27")
  expect not tab.is_visible("Every minute was within limits")
  for _ in 0..2 {
    expect_record(tab, ["20,160", "0", "0"], "Earlier limits were broken", "10,035")
    expect diary_of(tab) == ["Day 14, 24:00", "Changed the limits: spread 20 to 27 °C"]
    tab.reload()
  }

  tab.close()
  again = open_tab("/")
  expect_record(again, ["20,160", "0", "0"], "Earlier limits were broken", "10,035")
  expect diary_of(again) == ["Day 14, 24:00", "Changed the limits: spread 20 to 27 °C"]
}

test "the count of cleared minutes follows each change of limits" {
  set_time_limit(120s)
  tab = finish([])
  set_limit(tab, spread_field, "27")
  set_limit(tab, spread_field, "25")
  expect_record(tab, ["17,535", "2,625", "0"], "The limits were broken", "7,410")
  set_limit(tab, spread_field, "20")
  expect_record(tab, ["10,125", "10,035", "0"], "The limits were broken", none)
  expect diary_of(tab) == [
    "Day 14, 24:00", "Changed the limits: spread 25 to 20 °C",
    "Day 14, 24:00", "Changed the limits: spread 27 to 25 °C",
    "Day 14, 24:00", "Changed the limits: spread 20 to 27 °C",
  ]
}

test "a breach during a gap is counted when it's cleared, and stays a gap" {
  set_time_limit(120s)
  tab = finish([on_day(2, "08:00", :fail_sensor(:top))])
  set_limit(tab, spread_field, "27")
  expect_record(tab, ["1,920", "0", "18,240"], "Earlier limits were broken", "10,035")
}

// The clock stops on the way, when it's time to uncover.
fn run_to_the_end(tab: BrowserTab) {
  tab.set_frame_rate(4)
  tab.click("12 h/s")
  while not tab.is_visible("Day 14, 24:00") {
    tab.click("Run")
    expect becomes_true(60s, () => tab.is_visible("Run"))
  }
}

test "limits that no minute was logged under leave a row in the diary, and no count" {
  set_time_limit(240s)
  tab = open_tab("/")
  tab.type("Strength needed, MPa", "30")
  set_limit(tab, spread_field, "27")
  expect diary_of(tab)
    == ["Day 2, 08:00", "Changed the limits: spread 20 to 27 °C, strength 25 to 30 MPa"]
  run_to_the_end(tab)
  set_limit(tab, spread_field, "20")
  set_limit(tab, spread_field, "27")
  expect_record(tab, ["20,160", "0", "0"], "Every minute was within limits", none)
}

test "only the minutes before a limit was loosened are counted as cleared" {
  set_time_limit(240s)
  tab = open_saved(SavedPour { minute: minute_of(4, "00:00") })
  set_limit(tab, spread_field, "27")
  expect tab.is_visible(
    "1,395 min broke the limits in force at the time, and break none of today's."
  )
  run_to_the_end(tab)
  expect_record(tab, ["20,160", "0", "0"], "Earlier limits were broken", "1,395")
}

test "a pour that was saved with no changes of limits has had its limits from the start" {
  set_time_limit(120s)
  saved = `{"job":"spring","limits":{"hottest":70,"spread":25,"coolest":2,"strength":25},`
    + `"minute":20160,"diary":[{"minute":20145,"command":{"set_flow":25}}]}`
  tab = open_stored(saved)
  expect_record(tab, ["17,535", "2,625", "0"], "The limits were broken", none)
  set_limit(tab, spread_field, "27")
  expect_record(tab, ["20,160", "0", "0"], "Earlier limits were broken", "2,625")
  expect diary_of(tab) == [
    "Day 14, 24:00", "Changed the limits: spread 25 to 27 °C",
    "Day 14, 23:45", "Set the flow to 25 L/min",
  ]
}

test "the report gives today's three temperature limits" {
  set_time_limit(120s)
  tab = finish([])
  expect tab.is_visible("Today's limits: spread 20 °C, hottest 70 °C, coolest 2 °C.")
  tab.type("Hottest, °C", "75")
  tab.type("Coolest, °C", "0")
  set_limit(tab, spread_field, "27")
  expect tab.is_visible("Today's limits: spread 27 °C, hottest 75 °C, coolest 0 °C.")
}

const strength_field = "Strength needed, MPa"
const weak_at_handover = "Uncovered on Day 2, 08:00 at 17.4 MPa, where 25 were needed."

// A spread of 40 °C leaves strength as all that stands in the way.
fn open_loose_summer() -> BrowserTab {
  tab = open_saved(SavedPour { job: :summer })
  set_limit(tab, spread_field, "40")
  tab
}

// Oldest first.
fn uncoverings_in_diary(tab: BrowserTab) -> List<Text> {
  diary_of(tab).filter(cell => cell.starts_with("Uncovered")).reversed()
}

// The class "outside" is red.
fn uncoverings_in_report(tab: BrowserTab) -> List<Text> {
  tab.texts(css(".report p.outside")).filter(text => text.starts_with("Uncovered"))
}

test "uncovering weak concrete shows in the diary and the report, after new limits and a reload" {
  set_time_limit(120s)
  tab = open_loose_summer()
  uncover_anyway(tab)
  tab.click("Skip to the end")
  for _ in 0..2 {
    expect uncoverings_in_diary(tab) == ["Uncovered the concrete at 17.4 MPa, where 25 were needed"]
    expect tab.texts(css(".report h3")) == ["Every minute was within limits"]
    expect uncoverings_in_report(tab) == [Text(weak_at_handover)]
    if tab.value(strength_field) != "10" { set_limit(tab, strength_field, "10") }
    tab.reload()
  }
}

test "each uncovering goes by the strength at its time, and the report names the first weak one" {
  set_time_limit(120s)
  tab = open_loose_summer()
  for covered_hours in [3, 11] {
    uncover_anyway(tab)
    pass_hours(tab, 1)
    tab.click("Lay a blanket")
    pass_hours(tab, covered_hours)
  }

  expect tab.is_visible("Day 3, 00:00") and tab.has_text(css(".strength"), "25.0 MPa")
  tab.click("Lift a blanket")
  rows: List<Text> = [
    "Uncovered the concrete at 17.4 MPa, where 25 were needed",
    "Uncovered the concrete at 19.6 MPa, where 25 were needed",
    "Uncovered the concrete",
  ]
  expect uncoverings_in_diary(tab) == rows
  set_limit(tab, strength_field, "30")
  expect uncoverings_in_diary(tab) == rows
  tab.click("Skip to the end")
  expect uncoverings_in_report(tab) == [Text(weak_at_handover)]
}

test "a save from before weak uncoverings were named opens, and names its own" {
  set_time_limit(120s)
  saved = `{"job":"summer","limits":{"hottest":70,"spread":40,"coolest":2,"strength":25},`
    + `"minute":20160,"diary":[{"minute":1920,"command":{"set_blankets":0}}]}`
  tab = open_stored(saved)
  expect uncoverings_in_report(tab) == [Text(weak_at_handover)]
}

// Each run loads the page, so it draws just a few watches. Each fits on one page of the diary.
test "whatever she does before and after, the record has each uncovering as it was at the time" {
  set_time_limit(240s)
  var draws = random.new(each(0..6))
  var pour = fresh_pour(Job.all[draws.below(3)])
  var rows = List<Text>(), reported = List<Text>()
  while pour.diary.size < 25 and not pour.is_over() {
    weakest = pour.logbook.maturity.weakest_strength()
    needed = pour.limits().strength
    sensor = Sensor.all[draws.below(4)]
    match draws.below(8) {
      0 | 1 => pour.run_until(pour.minute() + 15 * draws.below(96))
      2 => pour.apply(:set_limits(Limits {
        strength: StrengthLimit(min(weakest / 10 + draws.below(3), 50)),
      }))
      3 => pour.apply(
        if pour.failed.at(sensor) { :repair_sensor(sensor) } else { :fail_sensor(sensor) }
      )
      4 => pour.apply(:set_water(if draws.below(2) == 0 { 10 } else { 30 }))
      _ if pour.model.conditions.blankets == 0 => pour.apply(:set_blankets(2))
      else => {
        pour.apply(:set_blankets(0))
        strength = "at {weakest / 10}.{weakest % 10} MPa, where {needed} were needed"
        is_weak = weakest < needed * 10
        rows.push(
          if is_weak { "Uncovered the concrete {strength}" } else { "Uncovered the concrete" }
        )
        if is_weak and reported.is_empty() {
          reported.push("Uncovered on {at_time(pour.minute())} {strength}.")
        }
      }
    }
  }

  pour.run_until(minute_of(14, "24:00"))
  tab = open_saved(saving.save(pour))
  expect uncoverings_in_diary(tab) == rows and uncoverings_in_report(tab) == reported
}
