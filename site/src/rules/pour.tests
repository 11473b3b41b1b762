import ./clock { day, hour }
import ./fixtures { fresh_pour, plan_of, step_on }
import ./forecast
import ./logbook { Tally }

test "every job is handed over at eight on day 2, with a clean logbook" {
  pour = Pour(each(Job.spring, Job.winter, Job.summer), Limits {})
  expect pour.logbook.tally == Tally { within: 32 * 60 }
}

test "what was forecast is exactly what happens" {
  var pour = fresh_pour()
  pour.apply(:bring_cold_night)
  expected = forecast.forecast(pour.model)
  pour.run_until(5 * day)
  since_handover = pour.history.filter(point => point.minute >= handover)
  expect since_handover == expected.filter(point => point.minute <= 5 * day)
}

test "a sensor's gap lasts from its failure to its repair, and earns no maturity" {
  var pour = fresh_pour()
  before = pour.logbook.maturity
  pour.apply(:fail_sensor(:top))
  pour.run_until(handover + 2 * hour)
  expect pour.logbook.maturity.units.top == before.units.top
  expect pour.logbook.maturity.units.core > before.units.core
  pour.apply(:repair_sensor(:top))
  pour.run_until(handover + 3 * hour)
  expect pour.logbook.incidents().map(gap => (gap.from, gap.to)) == [(1920, 2040)]
  expect pour.logbook.tally == Tally { within: 1980, gap: 120 }
}

test "a cold night can be called off until it begins, and another brought on when it's over" {
  var pour = fresh_pour()
  pour.apply(:bring_cold_night)
  pour.apply(:call_off_cold_night)
  expect pour.coming_cold_night() is none
  pour.apply(:bring_cold_night)
  pour.run_until(2 * day)
  pour.apply(each(Command.call_off_cold_night, Command.bring_cold_night))
  expect pour.coming_cold_night()?.from == day + 18 * hour
  pour.run_until(2 * day + 10 * hour)
  pour.apply(:bring_cold_night)
  expect pour.coming_cold_night()?.from == 2 * day + 18 * hour
}

test "the diary leaves out a repeat, and all but the end of a slider's drag" {
  var pour = fresh_pour()
  for command in [Command.fail_pump, :fail_pump, :set_flow(25), :set_flow(30), :set_water(20)] {
    pour.apply(command)
  }

  expect pour.diary.map(entry => entry.command) == [:fail_pump, :set_flow(30), :set_water(20)]
}

test "nothing but the limits changes once the watch is over" {
  var pour = fresh_pour()
  pour.run_until(20 * day)
  pour.apply(:set_blankets(3))
  expect pour.minute() == 14 * day and pour.model.conditions.blankets == 1 and pour.diary.is_empty()
  pour.apply(:set_limits(Limits { spread: 27 }))
  expect pour.limits().spread == 27 and pour.diary.map(entry => entry.minute) == [14 * day]
}

test "each change of limits has its own row, even in one minute, and the same limits have none" {
  var pour = fresh_pour()
  changes = [Command.set_limits(Limits { spread: 27 }), :set_limits(Limits {})]
  for command in [changes[1], changes[0], changes[0], changes[1]] { pour.apply(command) }
  expect pour.diary.map(entry => entry.command) == changes
}

test "a second sensor's failure or repair leaves the first one failed" {
  var pour = fresh_pour()
  pour.apply(:fail_sensor(:top))
  for command in [Command.fail_sensor(:pipe), :repair_sensor(:pipe)] {
    pour.apply(command)
    pour.step()
  }

  expect pour.logbook.minutes[handover..].all(sample => sample.top is none)
  expect pour.logbook.minutes.count(sample => sample.pipe is none) == 15
  expect pour.logbook.tally == Tally { within: 1920, gap: 30 }
}

test "each step gets one row at its time, even if it changes nothing, and editing the plan gets none" {
  var pour = fresh_pour()
  expect pour.set_plan(plan_of([step_on(2, 9, 20, 28), step_on(14, 23, 0, 5)]))
  expect pour.diary.is_empty()
  pour.run_until(handover + hour)
  pour.apply(:set_water(30))
  pour.run_until(end_of_watch)
  expect pour.diary.map(entry => (entry.minute / hour, entry.command))
    == [(33, :take_step(20, 28)), (33, :set_water(30)), (335, :take_step(0, 5))]
  expect pour.model.plan.is_empty()
}

test "a plan with a step that isn't later than now is refused" {
  var pour = fresh_pour()
  expect pour.set_plan(plan_of([step_on(3, 8, 40, 24)]))
  before = copy pour
  expect not pour.set_plan(plan_of([step_on(2, each(7, 8), 40, 24), step_on(5, 8, 40, 20)]))
  expect pour == before
}

test "no command touches the plan" (commands: List<Command>) {
  var pour = fresh_pour()
  planned = plan_of([step_on(3, 8, 40, 24)])
  expect pour.set_plan(planned)
  for command in commands { pour.apply(command) }
  expect pour.model.plan == planned
}
