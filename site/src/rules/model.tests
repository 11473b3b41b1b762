import ./clock { day, hour }
import ./fixtures { plan_of, step_on }
import ./limits { Limits, judge }
import ./sensors { Sample, Sensor, for_all_sensors }

fn on_day_four(conditions: Conditions) -> Temperatures {
  var model = Model { ..Model(:spring), conditions }
  while model.minute < 3 * day + 4 * hour { model.advance() }
  model.temperatures()
}

test "blankets keep the faces warm" {
  bare = on_day_four(Conditions { blankets: 0 })
  wrapped = on_day_four(Conditions { blankets: 3 })
  expect wrapped.top > bare.top + 150 and wrapped.side > bare.side + 150
}

test "more water and colder water each cool the core, and the concrete by the pipes more" {
  usual = on_day_four(Conditions {})
  cooled = on_day_four(each(Conditions { flow: 40 }, Conditions { water: 10 }))
  expect 0 < usual.core - cooled.core < usual.pipe - cooled.pipe
}

test "a failed pump is the same as no flow" {
  expect on_day_four(Conditions { has_pump_failed: true }) == on_day_four(Conditions { flow: 0 })
}

test "a cold night chills the faces, and doesn't reach the core" {
  usual = on_day_four(Conditions {})
  chilled = on_day_four(Conditions { cold_night: ColdNight.next_after(2 * day) })
  expect chilled.top < usual.top - 15 and chilled.core == usual.core
}

test "the readings are the slab's temperatures, to a tenth of a degree" {
  var model = Model(:summer)
  while model.minute < 2 * day {
    model.advance()
    for sensor in Sensor.all {
      exact = model.slab.degrees_at(node_of(sensor))
      expect (F64(model.temperatures().at(sensor)) / 10.0).is_near(exact, 0.1001)
    }
  }
}

test "the model stays sane at the ends of every setting" {
  conditions = Conditions { blankets: each(0, 3), flow: each(0, 40), water: each(5, 40) }
  var model = Model { ..Model(each(Job.winter, Job.summer)), conditions }
  while model.minute < clock.end_of_forecast { model.advance() }
  expect Sensor.all.all(sensor => 20 < model.temperatures().at(sensor) < 840)
}

test "a temperature that makes no sense is never within limits" (limits: Limits) {
  sample: Sample = for_all_sensors(some(to_tenths(each(1e30, -1e30, (-1.0).sqrt()))))
  expect judge(sample, limits).verdict() == :outside
}

test "a step sets the water as the clock reaches it, and then leaves the plan" {
  steps = [step_on(1, 1, 40, 10), step_on(1, 2, 0, 12)]
  start = Model { ..Model(:spring), plan: plan_of(steps) }
  var planned = copy start, by_hand = Model(:spring)
  while planned.minute < 3 * hour {
    planned.advance()
    by_hand.advance()
    if by_hand.minute == 60 { by_hand.conditions = Conditions { flow: 40, water: 10 } }
    if by_hand.minute == 120 { by_hand.conditions = Conditions { flow: 0, water: 12 } }
    expect planned.without_plan() == by_hand
    expect planned.plan.steps == steps.filter(step => step.minute > planned.minute)
    expect start.conditions_at(planned.minute) == by_hand.conditions
  }
}
