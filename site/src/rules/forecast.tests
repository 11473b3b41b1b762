import ./clock { day }

fn model_at(minute: Int) -> Model {
  var model = Model(:winter)
  while model.minute < minute { model.advance() }
  model
}

test "a forecast has a point for every quarter of an hour, to the end of day 17" {
  points = forecast(model_at(16 * day))
  expect points.map(point => point.minute) == List.filled_by(97, i => 16 * day + 15 * i)
  expect points[96].sample == expected_sample(model_at(17 * day))
}

test "the first breach is the first point of the forecast that's outside the limits" {
  start = model_at(day)
  limits = each(Limits {}, Limits { hottest: 50 }, Limits { spread: 30, coolest: 20 })
  expect first_breach(start, limits) is not none
  expect first_breach(start, limits) == breach_in(forecast(start), limits)
}

test "a breach is found if it comes before the deadline, and not if it comes just then" {
  start = model_at(day)
  breach = first_breach(start, Limits {}) else panic("one blanket isn't enough in winter")
  expect first_breach(start, Limits {}, deadline: breach.minute + 1) == breach
  expect first_breach(start, Limits {}, deadline: breach.minute) is none
}

test "there's no breach of limits that are loose enough" {
  expect first_breach(model_at(day), Limits { spread: 30 }) is none
}

test "a trial keeps the blankets on until its time, and has none from then on" {
  var bare = model_at(9 * day)
  bare.conditions.blankets = 0
  expect uncovered_at(model_at(day), 9 * day) == forecast(bare)
  expect uncovered_at(model_at(9 * day), 9 * day) == forecast(bare)
}
