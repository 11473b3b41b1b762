// The earliest time to uncover, as the advice panel shows it.
import test_tabs { css, open_tab, role }
import ../helpers { at_time, open_pour, open_saved, pass_hours, wait_for_search }
import ../rules/advice { advice_for }
import ../rules/fixtures { fresh_pour, minute_of, on_day }
import ../rules/limits { Limits }
import ../rules/pour
import ../rules/saving { SavedPour }

with test_tabs

const earliest = css(".earliest b")

test "the earliest time that's shown is when uncovering is first advised" {
  set_time_limit(120s)
  tab = open_tab("/")
  tab.click("Lay a blanket")
  tab.click("Lay a blanket")
  wait_for_search(tab)
  tab.type("Water flow", "40")
  wait_for_search(tab)
  var pour = fresh_pour(blankets: 3, flow: 40)
  while advice_for(pour) != :uncover { pour.step() }
  expect tab.texts(earliest) == [at_time(pour.minute())]
  expect tab.is_visible("Keep it covered") and not tab.is_visible("Lift all the blankets")

  tab.click("Skip ahead")
  expect tab.texts(role(:timer)) == [at_time(pour.minute())] and tab.is_visible("Ready to uncover")
  tab.click("Lift all the blankets")
  expect tab.count(css(".blanket")) == 0
  tab.click("Skip to the end")
  expect tab.texts(role(:timer)) == ["Day 14, 24:00"]
    and tab.is_visible("Every minute was within limits")
}

test "with no cooling there's no time to uncover, and nothing to skip to" {
  set_time_limit(120s)
  tab = open_pour(fresh_pour(blankets: 3))
  wait_for_search(tab)
  tab.type("Water flow", "0")
  wait_for_search(tab)
  expect tab.texts(earliest) == ["None by the end of day 14"] and not tab.is_visible("Skip ahead")
}

// Concrete that's bared well before a cold night has cooled a little by then, and concrete that's
// bared at dusk hasn't. So here the chance to uncover goes, and comes again in the night.
test "once a time to uncover has gone by, the search finds the next one" {
  set_time_limit(120s)
  saved = SavedPour {
    limits: Limits { spread: 17 },
    minute: minute_of(13, "11:00"),
    diary: [
      on_day(2, "08:00", :set_flow(40)), on_day(2, "08:00", :set_water(10)),
      on_day(13, "00:00", :bring_cold_night),
    ],
  }

  var pour = saving.restore(saved)
  pour.run_until(saved.minute + 3 * 60)
  while advice_for(pour) != :uncover { pour.step() }
  next_chance = at_time(pour.minute())

  tab = open_saved(saved)
  expect tab.is_visible("Ready to uncover")
  pass_hours(tab, 3)
  wait_for_search(tab)
  expect tab.is_visible("Keep it covered") and tab.texts(earliest) == [next_chance]
  expect tab.is_visible(
    "If uncovered on {next_chance}: within the temperature limits through day 17."
  )
  tab.click("Skip ahead")
  expect tab.texts(role(:timer)) == [next_chance] and tab.is_visible("Ready to uncover")
}

// On these settings the weakest concrete gets to 46 MPa in the very last step of the watch.
test "the end of the watch, when no blanket can be lifted, isn't offered as a time to uncover" {
  set_time_limit(120s)
  tab = open_saved(SavedPour {
    limits: Limits { spread: 40, strength: 46 },
    minute: minute_of(14, "23:00"),
    diary: [on_day(2, "08:00", :set_flow(18)), on_day(2, "08:00", :set_water(22))],
  })

  wait_for_search(tab)
  expect tab.texts(earliest) == ["None by the end of day 14"]
  tab.click("+1 h")
  expect tab.has_text(css(".report"), "46.0 MPa")
    and not tab.is_visible("Stopped: it's ready to uncover.")
}
