import ./clock { day }
import ./fixtures { finished }
import ./model { Conditions }

// A spring pour that has been cooled hard, and its maturity.
fn cooled_until(minute: Int) -> (Model, Maturity) {
  var model = Model { ..Model(:spring), conditions: Conditions { flow: 40, water: 12 } }
  var maturity = Maturity()
  while model.minute < minute {
    model.advance()
    for _ in 0..clock.step { maturity.add_minute(expected_sample(model)) }
  }

  (model, maturity)
}

fn obstacle_at(minute: Int, limits: Limits) -> Obstacle? {
  (model, maturity) = cooled_until(minute)
  obstacle_now(model, maturity, limits)
}

fn search_from_day_5(limits: Limits) -> Search {
  (model, maturity) = cooled_until(4 * day)
  finished(Search(model, maturity, limits))
}

test "young concrete is too weak, then too hot inside, and at last ready" {
  expect obstacle_at(day, Limits {}) is some(:too_weak(_))
  expect obstacle_at(5 * day, Limits {}) is some(:would_breach(breach))
    and breach.finding.is_too_uneven
  expect obstacle_at(10 * day, Limits {}) is none
}

test "concrete that's both too weak and too uneven is called weak now, and uneven in a trial" {
  (model, maturity) = cooled_until(day)
  strength = maturity.weakest_strength()
  bare = forecast.forecast(model.without_blankets())
  expect obstacle_now(model, maturity, Limits {}) == :too_weak(strength)
  expect obstacle_to_trial(bare, strength, Limits {}) is some(:would_breach(_))
}

test "a breach that's many days off still stands in the way" {
  in_the_way = obstacle_at(8 * day, Limits { coolest: 11 })
  expect in_the_way is some(:would_breach(breach))
    and breach.finding.is_too_cold
    and breach.minute > 10 * day
}

test "the search finds a time that's ready, when the step before it isn't" {
  limits = each(Limits {}, Limits { strength: 42 })
  search = search_from_day_5(limits)
  expect search.progress == :found
  expect obstacle_at(search.model.minute, limits) is none
  expect obstacle_at(search.model.minute - clock.step, limits) is not none
}

test "the search gives up at the end of the watch" {
  search = search_from_day_5(Limits { strength: 50 })
  expect search.progress == :out_of_time and search.model.minute == 14 * day
}
