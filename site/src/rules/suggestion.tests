import ./advice { advice_for }
import ./clock { end_of_watch }
import ./fixtures { finished, fresh_pour, minute_of, plan_of, step_on }
import ./jobs { Job }
import ./model { Blankets, LitersAMinute }

fn suggested(pour: Pour) -> Model? {
  var suggestion = Suggestion(pour)
  while not suggestion.is_over() { suggestion.go_on(500) }
  if suggestion.stage == :found { suggestion.model } else { none }
}

fn earliest_time(model: Model, pour: Pour) -> Int? {
  search = finished(Search(model, pour.logbook.maturity, pour.limits()))
  if search.progress == :found { search.model.minute } else { none }
}

fn held_from(minute: Int, model: Model, flow: LitersAMinute, water: WaterDegrees) -> Model {
  var held = copy model
  if minute == model.minute {
    held.conditions.water = water
  } else {
    held.plan = model.plan.with_step(WaterStep { minute: StepTime(minute), flow, water })
  }

  held
}

// The three rules as README.md words them, with no thought for speed.
fn plainly_suggested(pour: Pour) -> Model? {
  mornings = List.filled_by(14, days => days * 1440 + 480).filter(it => it > pour.minute())
  var model = pour.model.without_plan(), last: WaterDegrees? = none
  for i, minute in [pour.minute()].list() + mornings {
    water = try List.filled_by(36, n => WaterDegrees(5 + n)).first_where(it => {
      first_breach(held_from(minute, model, model.conditions.flow, it), pour.limits()) is none
    })

    if water != last {
      model = held_from(minute, model, model.conditions.flow, water)
    }

    last = water
    earliest = earliest_time(model, pour) else continue
    if i == mornings.size or earliest > mornings[i] { continue }
    for morning in mornings[i..] {
      dry = held_from(morning, model, 0, water)
      is_on_time = earliest_time(dry, pour) is some(time) and time <= earliest
      if is_on_time and first_breach(dry, pour.limits()) is none { return dry }
    }

    break
  }

  model
}

// She asks at that day and time. Among these are a cold night, a minute just before a morning,
// concrete that's ready at once or never, and the last day of the watch.
table Scene | job: Job | blankets: Blankets | flow: LitersAMinute | day: Int | time: Str
    | limits: Limits {
  handover     | :spring | 3 | 40 | 2  | "08:00" | Limits {}
  cold_night   | :spring | 3 | 40 | 3  | "07:45" | Limits {}
  bitter_night | :spring | 2 | 30 | 3  | "07:45" | Limits {}
  slow_water   | :summer | 3 | 10 | 4  | "15:00" | Limits {}
  loose        | :summer | 1 | 20 | 2  | "08:00" | Limits { spread: 40 }
  no_strength  | :summer | 2 | 40 | 2  | "16:00" | Limits { spread: 30, strength: 0 }
  never_strong | :winter | 3 | 40 | 2  | "08:00" | Limits { strength: 45 }
  kept_warm    | :spring | 3 | 40 | 6  | "00:00" | Limits { coolest: 11 }
  tight        | :spring | 3 | 40 | 2  | "08:00" | Limits { spread: 17 }
  late         | :winter | 3 | 40 | 12 | "19:20" | Limits {}
  last_day     | :winter | 3 | 40 | 14 | "08:00" | Limits {}
  thin_cover   | :spring | 1 | 20 | 2  | "08:00" | Limits {}
  in_breach    | :spring | 1 | 20 | 4  | "11:20" | Limits {}
}

fn pour_in(scene: Scene) -> Pour {
  var pour = fresh_pour(scene.job, scene.blankets, scene.flow, scene.limits)
  pour.run_until(minute_of(scene.day, scene.time))
  if scene is :cold_night | :bitter_night { pour.apply(:bring_cold_night) }
  expect pour.set_plan(plan_of([step_on(14, 20, 7, 40)]))
  pour
}

test "a suggestion is what the rules give, and keeps the limits whether she uncovers or not" {
  set_time_limit(240s)
  scene = Scene.all[each(0..Scene.all.size)]
  var pour = pour_in(scene)
  found = suggested(pour)
  expect found == plainly_suggested(pour)
  expect (found is none) == (scene is :bitter_night | :thin_cover | :in_breach)

  model = found else return
  outside = pour.logbook.tally.outside
  pour.apply(:set_water(model.conditions.water))
  expect pour.set_plan(model.plan) and pour.model == model
  var uncovered = copy pour
  while advice_for(uncovered) is :keep_covered(_) { uncovered.step() }
  uncovered.apply(:set_blankets(0))
  uncovered.run_until(end_of_watch)
  pour.run_until(end_of_watch)
  expect pour.logbook.tally.outside == outside and uncovered.logbook.tally.outside == outside
}

test "a suggestion can cost time where strength holds her up" {
  set_time_limit(120s)
  pour = fresh_pour(blankets: 3, flow: 40, limits: Limits { spread: 40 })
  expect first_breach(pour.model, pour.limits()) is none
  expect suggested(pour) is some(model)
    and earliest_time(model, pour) is some(with_plan)
    and earliest_time(pour.model, pour) is some(left_alone)
    and with_plan > left_alone
}
