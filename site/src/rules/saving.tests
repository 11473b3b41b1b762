import ./clock
import ./commands { Command }
import ./fixtures { fresh_pour, minute_of, on_day, plan_of, step_on }
import ./forecast
import ./model { LitersAMinute, WaterDegrees }
import ./plan { StepTime, WaterStep }
import ./sensors { Sample }

// Quick moves share a minute or a night, and long ones reach the last days and the end of the
// watch.
table Wait     | minutes: Int {
  no_time      | 0
  quarter_hour | 15
  hour         | 60
  two_hours    | 120
  night        | 11 * 60
  day          | 25 * 60 + 15
  days         | 4 * 1440 + 45
}

fn reloaded(pour: Pour) -> Pour { restore(json.decode<SavedPour>(json.encode(save(pour)))) }

fn expect_same(restored: Pour, pour: Pour) {
  expect restored.model == pour.model and restored.failed == pour.failed
  expect restored.history == pour.history and restored.logbook == pour.logbook
  expect restored.diary == pour.diary
}

test "a pour that's saved and restored has the same readings, settings and logbook" (
  job: Job,
  limits: Limits,
  moves: List<(Wait, Command)>,
) {
  set_time_limit(120s)
  var pour = fresh_pour(job)
  for (wait, command) in moves {
    pour.apply(command)
    pour.run_until(pour.minute() + wait.minutes)
  }

  pour.apply(:set_limits(limits))
  expect_same(reloaded(pour), pour)
}

test "maturity and gaps that last for days survive a reload at any point of the watch" {
  set_time_limit(120s)
  var pour = Pour(:winter, Limits { spread: 25 })
  for (minute, command) in [
    (2 * clock.day, Command.fail_sensor(:top)),
    (5 * clock.day + 15, :fail_sensor(:pipe)),
    (6 * clock.day, :bring_cold_night),
    (7 * clock.day, :repair_sensor(:top)),
    (9 * clock.day, :repair_sensor(:pipe)),
    (10 * clock.day, :bring_cold_night),
    (12 * clock.day, :set_blankets(0)),
    (14 * clock.day - 15, :fail_sensor(:core)),
    (14 * clock.day, :repair_sensor(:core)),
  ] {
    pour.run_until(minute)
    expect_same(reloaded(pour), pour)
    pour.apply(command)
    expect_same(reloaded(pour), pour)
  }

  expect reloaded(pour).logbook.tally.gap == 7 * clock.day + 15
}

test "times that make no sense still restore a pour" {
  minute = each(-5, 7, Int.max_value())
  pour = restore(SavedPour { minute, diary: [DiaryEntry { minute, command: :bring_cold_night }] })
  expect clock.handover <= pour.minute() <= clock.end_of_watch
}

test "an entry from before the handover happens at the handover" {
  early = DiaryEntry { minute: minute_of(2, "00:00"), command: :fail_sensor(:top) }
  pour = restore(SavedPour { minute: minute_of(2, "09:00"), diary: [early] })
  expect pour.diary == [on_day(2, "08:00", :fail_sensor(:top))] and pour.logbook.tally.gap == 60
}

test "a slider that's dragged back to where it began keeps its row in the diary after a reload" {
  var pour = fresh_pour()
  for command in [Command.set_water(24), :set_flow(25), :set_flow(20), :set_water(22)] {
    pour.apply(command)
  }

  expect reloaded(pour).diary.map(entry => entry.command)
    == [:set_water(24), :set_flow(20), :set_water(22)]
}

// This doesn't use the logbook's own judge, so that a slip there can't hide.
fn is_broken(sample: Sample, limits: Limits) -> Bool {
  readings = [sample.core, sample.top, sample.side, sample.pipe].filter_map(it => it)
  readings.any(one => {
    one > limits.hottest * 10
      or one < limits.coolest * 10
      or readings.any(other => one - other > limits.spread * 10)
  })
}

test "every breach of the limits in force shows, however they're changed, and after a reload" (
  job: Job,
  first: Limits,
  moves: List<(Limits, Command, Wait)>,
  today: Limits,
) {
  set_time_limit(120s)
  var pour = Pour(job, first), in_force = List.filled(clock.handover, first)
  for (limits, command, wait) in moves {
    pour.apply(command)
    pour.apply(:set_limits(limits))
    pour.run_until(pour.minute() + wait.minutes)
    in_force.grow_by(pour.minute() - in_force.size, limits)
  }

  pour.apply(:set_limits(today))
  var cleared = 0
  for minute, sample in pour.logbook.minutes {
    if is_broken(sample, in_force[minute]) and not is_broken(sample, today) { cleared += 1 }
  }

  expect pour.logbook.cleared == cleared and reloaded(pour).logbook.cleared == cleared
}

test "a pour that was saved before there were plans opens with no steps" {
  text =
    `{"job":"winter","limits":{},"minute":2040,"diary":[{"minute":1980,"command":{"set_flow":30}}]}`
  pour = restore(json.decode<SavedPour>(text))
  expect pour.minute() == 2040 and pour.model.conditions.flow == 30 and pour.model.plan.is_empty()
}

test "a save whose plan has a step that's past opens with no plan" {
  saved = SavedPour { minute: 3 * clock.day, plan: plan_of([step_on(3, 8, 40, 24)]) }
  expect restore(saved).model.plan.is_empty()
}

test "a plan gives the readings that were forecast, and that the sliders would, across reloads" (
  job: Job,
  trouble: List<Command>,
  settings: List<(Wait, LitersAMinute, WaterDegrees)>,
  pauses: [Wait; 3],
) {
  set_time_limit(240s)
  var by_hand = fresh_pour(job), steps = List<WaterStep>()
  for command in trouble { by_hand.apply(command) }
  var planned = copy by_hand
  for (wait, flow, water) in settings {
    minute = StepTime.of(by_hand.minute() + wait.minutes / 60 * 60 + 60) else break
    steps.push(WaterStep { minute, flow, water })
    by_hand.run_until(minute)
    by_hand.apply(:set_flow(flow))
    by_hand.apply(:set_water(water))
  }

  expect planned.set_plan(plan_of(steps))
  expected = forecast.forecast(planned.model).filter(point => point.minute <= clock.end_of_watch)
  for pause in pauses {
    planned.run_until(planned.minute() + pause.minutes)
    restored = reloaded(planned)
    expect_same(restored, planned)
    planned = restored
  }

  planned.run_until(clock.end_of_watch)
  by_hand.run_until(clock.end_of_watch)
  expect planned.model == by_hand.model and planned.history == by_hand.history
  if planned.logbook.tally.gap == 0 { expect planned.history.ends_with(expected) }
}
