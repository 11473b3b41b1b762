import ./clock
import ./commands { Command }
import ./sensors { Sample }

// Quick moves share a minute or a night, and long ones reach the last days and the end of the
// watch.
table Wait     | minutes: Int {
  no_time      | 0
  quarter_hour | 15
  hour         | 60
  two_hours    | 120
  night        | 11 * 60
  day          | 25 * 60 + 15
  days         | 4 * 1440 + 45
}

fn reloaded(pour: Pour) -> Pour { restore(json.decode<SavedPour>(json.encode(save(pour)))) }

fn expect_same(restored: Pour, pour: Pour) {
  expect restored.model == pour.model and restored.failed == pour.failed
  expect restored.history == pour.history and restored.logbook == pour.logbook
  expect restored.diary == pour.diary
}

test "a pour that's saved and restored has the same readings, settings and logbook" (
  job: Job,
  limits: Limits,
  moves: List<(Wait, Command)>,
) {
  set_time_limit(120s)
  var pour = Pour(job, Limits {})
  for (wait, command) in moves {
    pour.apply(command)
    pour.run_until(pour.minute() + wait.minutes)
  }

  pour.apply(:set_limits(limits))
  expect_same(reloaded(pour), pour)
}

test "maturity and gaps that last for days survive a reload at any point of the watch" {
  set_time_limit(120s)
  var pour = Pour(:winter, Limits { spread: 25 })
  for (minute, command) in [
    (2 * clock.day, Command.fail_sensor(:top)),
    (5 * clock.day + 15, :fail_sensor(:pipe)),
    (6 * clock.day, :bring_cold_night),
    (7 * clock.day, :repair_sensor(:top)),
    (9 * clock.day, :repair_sensor(:pipe)),
    (10 * clock.day, :bring_cold_night),
    (12 * clock.day, :set_blankets(0)),
    (14 * clock.day - 15, :fail_sensor(:core)),
    (14 * clock.day, :repair_sensor(:core)),
  ] {
    pour.run_until(minute)
    expect_same(reloaded(pour), pour)
    pour.apply(command)
    expect_same(reloaded(pour), pour)
  }

  expect reloaded(pour).logbook.tally.gap == 7 * clock.day + 15
}

test "times that make no sense still restore a pour" {
  minute = each(-5, 7, Int.max_value())
  pour = restore(SavedPour { minute, diary: [DiaryEntry { minute, command: :bring_cold_night }] })
  expect clock.handover <= pour.minute() <= clock.end_of_watch
}

test "a slider that's dragged back to where it began keeps its row in the diary after a reload" {
  var pour = Pour(:spring, Limits {})
  for command in [Command.set_water(24), :set_flow(25), :set_flow(20), :set_water(22)] {
    pour.apply(command)
  }

  expect reloaded(pour).diary.map(entry => entry.command)
    == [:set_water(24), :set_flow(20), :set_water(22)]
}

// This doesn't use the logbook's own judge, so that a slip there can't hide.
fn is_broken(sample: Sample, limits: Limits) -> Bool {
  readings = [sample.core, sample.top, sample.side, sample.pipe].filter_map(it => it)
  readings.any(one => {
    one > limits.hottest * 10
      or one < limits.coolest * 10
      or readings.any(other => one - other > limits.spread * 10)
  })
}

test "every breach of the limits in force shows, however they're changed, and after a reload" (
  job: Job,
  first: Limits,
  moves: List<(Limits, Command, Wait)>,
  today: Limits,
) {
  set_time_limit(120s)
  var pour = Pour(job, first), in_force = List.filled(clock.handover, first)
  for (limits, command, wait) in moves {
    pour.apply(command)
    pour.apply(:set_limits(limits))
    pour.run_until(pour.minute() + wait.minutes)
    in_force.grow_by(pour.minute() - in_force.size, limits)
  }

  pour.apply(:set_limits(today))
  var cleared = 0
  for minute, sample in pour.logbook.minutes {
    if is_broken(sample, in_force[minute]) and not is_broken(sample, today) { cleared += 1 }
  }

  expect pour.logbook.cleared == cleared and reloaded(pour).logbook.cleared == cleared
}
