import ./clock { day, handover, hour }
import ./fixtures { finished, fresh_pour }
import ./jobs { Job }
import ./limits { Limits }
import ./logbook { Tally }
import ./model { WaterDegrees }

// Two blankets, and water that's made colder each day, keep a spring pour within its limits.
fn well_kept() -> Pour {
  var pour = fresh_pour(blankets: 2, flow: 40)
  for (days, water) in [(4, 24), (5, 20), (6, 16), (7, 12)] {
    pour.run_until(days * day)
    pour.apply(:set_water(WaterDegrees(water)))
  }

  pour
}

fn earliest(pour: Pour) -> Int { finished(pour.start_search()).model.minute }

test "uncovering is first advised at the time that was found, and doing it breaks no limit" {
  var pour = well_kept()
  if each(false, true) { pour.apply(:bring_cold_night) }
  found = earliest(pour)
  while pour.minute() < found {
    expect advice_for(pour) is :keep_covered(_)
    pour.step()
  }

  expect advice_for(pour) == :uncover
  pour.apply(:set_blankets(0))
  pour.run_until(end_of_watch)
  expect pour.logbook.tally == Tally { within: 14 * 24 * 60 }
}

test "uncovering a step before it's advised does break a limit" {
  var pour = well_kept()
  pour.run_until(earliest(pour) - clock.step)
  pour.apply(:set_blankets(0))
  pour.run_until(end_of_watch)
  expect pour.logbook.tally.outside > 0
}

test "trouble or a tighter limit takes the advice back at once" {
  var pour = well_kept()
  pour.run_until(earliest(pour))
  match each("night", "pump", "sensor", "limit") {
    "night" => pour.apply(:bring_cold_night)
    "pump" => pour.apply(:fail_pump)
    "sensor" => pour.apply(:fail_sensor(:pipe))
    else => pour.apply(:set_limits(Limits { spread: 19 }))
  }

  expect advice_for(pour) != :uncover
}

test "the search goes by her limits, and by the maturity that a gap has held back" {
  set_time_limit(120s)
  var pour = fresh_pour()
  pour.apply(:set_limits(Limits { spread: 40, strength: 30 }))
  without_gap = earliest(pour)
  pour.apply(:fail_sensor(:side))
  pour.run_until(handover + day)
  pour.apply(:repair_sensor(:side))
  found = earliest(pour)
  expect without_gap + day <= found < end_of_watch
  pour.run_until(found - clock.step)
  expect advice_for(pour) is :keep_covered(:too_weak(_))
  pour.step()
  expect advice_for(pour) == :uncover
}

// The coldest water that the forecast allows, or the warmest if it allows none.
fn coldest_safe_water(pour: Pour) -> WaterDegrees {
  var trial = copy pour.model
  for water in 5..40 {
    trial.conditions.water = WaterDegrees(water)
    if forecast.first_breach(trial, pour.limits()) is none { return WaterDegrees(water) }
  }

  40
}

test "every job can be uncovered by day 13 with no breach" {
  set_time_limit(120s)
  var pour = fresh_pour(each(Job.spring, Job.winter, Job.summer), blankets: 3, flow: 40)
  while advice_for(pour) != :uncover and pour.minute() < 13 * day {
    pour.apply(:set_water(coldest_safe_water(pour)))
    pour.run_until(pour.minute() + 12 * hour)
  }

  expect advice_for(pour) == :uncover
  pour.apply(:set_blankets(0))
  pour.run_until(end_of_watch)
  expect pour.logbook.tally == Tally { within: 14 * 24 * 60 }
}
