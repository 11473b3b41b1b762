// How the diary and the report name an uncovering of weak concrete.
import random
import test_tabs { BrowserTab, css }
import ../helpers {
  at_time, diary_of, open_finished, open_pour, open_saved, open_stored, pass_hours, set_limit,
  uncover_anyway,
}
import ../rules/fixtures { fresh_pour, minute_of, on_day }
import ../rules/jobs { Job }
import ../rules/limits { Limits, StrengthLimit }
import ../rules/saving { SavedPour }
import ../rules/sensors { Sensor }

with test_tabs

const weak_at_handover = "Uncovered on Day 2, 08:00 at 17.4 MPa, where 25 were needed."

// A spread of 40 °C leaves strength as all that stands in the way.
fn open_loose_summer() -> BrowserTab {
  tab = open_saved(SavedPour { job: :summer })
  set_limit(tab, "Largest spread, °C", "40")
  tab
}

// Oldest first.
fn uncoverings_in_diary(tab: BrowserTab) -> List<Text> {
  diary_of(tab).filter(cell => cell.starts_with("Uncovered")).reversed()
}

// The class "outside" is red.
fn uncoverings_in_report(tab: BrowserTab) -> List<Text> {
  tab.texts(css(".report p.outside")).filter(text => text.starts_with("Uncovered"))
}

test "uncovering weak concrete shows in the diary and the report, after new limits and a reload" {
  set_time_limit(120s)
  tab = open_loose_summer()
  uncover_anyway(tab)
  tab.click("Skip to the end")
  for _ in 0..2 {
    expect uncoverings_in_diary(tab) == ["Uncovered the concrete at 17.4 MPa, where 25 were needed"]
    expect tab.texts(css(".report h3")) == ["Every minute was within limits"]
    expect uncoverings_in_report(tab) == [Text(weak_at_handover)]
    if tab.value("Strength needed, MPa") != "10" { set_limit(tab, "Strength needed, MPa", "10") }
    tab.reload()
  }
}

test "each uncovering goes by the strength at its time, and the report names the first weak one" {
  set_time_limit(120s)
  tab = open_loose_summer()
  for covered_hours in [3, 11] {
    uncover_anyway(tab)
    pass_hours(tab, 1)
    tab.click("Lay a blanket")
    pass_hours(tab, covered_hours)
  }

  expect tab.is_visible("Day 3, 00:00") and tab.has_text(css(".strength"), "25.0 MPa")
  tab.click("Lift a blanket")
  rows: List<Text> = [
    "Uncovered the concrete at 17.4 MPa, where 25 were needed",
    "Uncovered the concrete at 19.6 MPa, where 25 were needed",
    "Uncovered the concrete",
  ]
  expect uncoverings_in_diary(tab) == rows
  set_limit(tab, "Strength needed, MPa", "30")
  expect uncoverings_in_diary(tab) == rows
  tab.click("Skip to the end")
  expect uncoverings_in_report(tab) == [Text(weak_at_handover)]
}

test "a sensor's gap makes the concrete count as weak, though the others are strong" {
  set_time_limit(120s)
  var pour = fresh_pour()
  pour.apply(:set_limits(Limits { spread: 40 }))
  pour.apply(:fail_sensor(:top))
  pour.run_until(minute_of(6, "08:00"))
  tab = open_pour(pour)
  tab.click("Top sensor failure")
  strengths = tab.texts(css(".bar")).sorted()
  expect strengths[..2] == ["13.5 MPa", "36.8 MPa"]
  uncover_anyway(tab)
  expect uncoverings_in_diary(tab) == ["Uncovered the concrete at 13.5 MPa, where 25 were needed"]
  tab.click("Skip to the end")
  expect tab.texts(css(".report h3")) == ["The record has gaps"]
  expect uncoverings_in_report(tab)
    == ["Uncovered on Day 6, 08:00 at 13.5 MPa, where 25 were needed."]
}

test "the report names a weak uncovering before the cleared minutes, and then gives its figures" {
  set_time_limit(120s)
  tab = open_finished([on_day(2, "08:00", :set_blankets(0))])
  set_limit(tab, "Largest spread, °C", "40")
  expect tab.texts(css(".report .outside")) == [
    "The limits were broken",
    "Uncovered on Day 2, 08:00 at 13.3 MPa, where 25 were needed.",
    "15,405 min broke the limits in force at the time, and break none of today's.",
  ]
  expect tab.texts(css(".report dd"))
    == ["Day 2, 08:00", "60.1 °C", "41.7 °C", "42.3 MPa", "14 h 15 min", "0 min"]
}

test "a save from before weak uncoverings were named opens, and names its own" {
  set_time_limit(120s)
  saved = `{"job":"summer","limits":{"hottest":70,"spread":40,"coolest":2,"strength":25},`
    + `"minute":20160,"diary":[{"minute":1920,"command":{"set_blankets":0}}]}`
  tab = open_stored(saved)
  expect uncoverings_in_report(tab) == [Text(weak_at_handover)]
}

// Each run loads the page, so it draws just a few watches. Each fits on one page of the diary.
test "whatever she does before and after, the record has each uncovering as it was at the time" {
  set_time_limit(240s)
  var draws = random.new(each(0..6))
  var pour = fresh_pour(Job.all[draws.below(3)])
  var rows = List<Text>(), reported = List<Text>()
  while pour.diary.size < 25 and not pour.is_over() {
    weakest = pour.logbook.maturity.weakest_strength()
    needed = pour.limits().strength
    sensor = Sensor.all[draws.below(4)]
    match draws.below(8) {
      0 | 1 => pour.run_until(pour.minute() + 15 * draws.below(96))
      2 => pour.apply(:set_limits(Limits {
        strength: StrengthLimit(min(weakest / 10 + draws.below(3), 50)),
      }))
      3 => pour.apply(
        if pour.failed.at(sensor) { :repair_sensor(sensor) } else { :fail_sensor(sensor) }
      )
      4 => pour.apply(:set_water(if draws.below(2) == 0 { 10 } else { 30 }))
      _ if pour.model.conditions.blankets == 0 => pour.apply(:set_blankets(2))
      else => {
        pour.apply(:set_blankets(0))
        strength = "at {weakest / 10}.{weakest % 10} MPa, where {needed} were needed"
        is_weak = weakest < needed * 10
        rows.push(
          if is_weak { "Uncovered the concrete {strength}" } else { "Uncovered the concrete" }
        )
        if is_weak and reported.is_empty() {
          reported.push("Uncovered on {at_time(pour.minute())} {strength}.")
        }
      }
    }
  }

  pour.run_until(minute_of(14, "24:00"))
  tab = open_saved(saving.save(pour))
  expect uncoverings_in_diary(tab) == rows and uncoverings_in_report(tab) == reported
}
