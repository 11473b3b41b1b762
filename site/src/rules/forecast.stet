// Looking ahead from a model, with nothing changed.
import ./clock { end_of_forecast }
import ./limits { Finding, Limits, breaks_limits, judge, keeps_limits }
import ./model { Model, WaterDegrees, to_tenths }
import ./sensors { PerSensor, Sample, Sensor, Tenths, for_all_sensors, read_sensors }

// What a chart shows for one moment, in the past or in a forecast. `water` is what flows from that
// moment on, if any does.
pub data Point { minute: Int, air: Tenths, sample: Sample, water: WaterDegrees? = none }

pub fn point_of(model: Model, failed: PerSensor<Bool>) -> Point {
  Point {
    minute: model.minute,
    air: to_tenths(model.air()),
    sample: read_sensors(model.temperatures(), failed),
    water: model.conditions.flowing_water(),
  }
}

// A forecast covers the place of every sensor, even one that has failed.
pub fn expected_sample(model: Model) -> Sample {
  claim every sensor: Sensor { result.at(sensor) == model.temperatures().at(sensor) }

  read_sensors(model.temperatures(), for_all_sensors(false))
}

// There's a point for the model as it is, and one for each step after that.
pub spec fn points_from(model: Model) -> [Point] {
  decreases max(end_of_forecast - model.minute, 0)
  claim result.size > 0 and every point in result { point.minute >= model.minute }

  point = Point {
    minute: model.minute,
    air: to_tenths(model.air()),
    sample: expected_sample(model),
    water: model.conditions.flowing_water(),
  }

  [point] + if model.minute >= end_of_forecast { [] } else { points_from(model.next()) }
}

pub fn forecast(start: Model) -> List<Point> {
  claim result == points_from(start)
  claim every limits: Limits {
    (breach_in(result, limits) is none) == stays_within(start, limits)
  } by {
    points_show_every_breach(start, limits)
  }

  var model = start, points = [point_of(start, for_all_sensors(false))].list()
  while model.minute < end_of_forecast {
    invariant points + points_from(model)[1..] == points_from(start)

    model.advance()
    points.push(point_of(model, for_all_sensors(false)))
  }

  points
}

// What's left of a forecast once the clock has reached a minute.
pub fn still_ahead(points: [Point], minute: Int) -> List<Point> {
  claim every start: Model {
    if points == points_from(start) and minute <= end_of_forecast {
      result == points_from(start.as_of(minute))
    }
  } by {
    rest_is_a_forecast(start, minute)
  }

  points.filter(point => point.minute >= minute)
}

pub proof fn rest_is_a_forecast(start: Model, minute: Int) {
  require minute <= end_of_forecast
  decreases max(end_of_forecast - start.minute, 0)
  claim points_from(start).filter(point => point.minute >= minute)
    == points_from(start.as_of(minute))

  if start.minute < end_of_forecast { rest_is_a_forecast(start.next(), minute) }
}

// The forecast from a later minute, if the blankets were lifted then.
pub fn uncovered_at(start: Model, minute: Int) -> List<Point> {
  spec bare = start.as_of(minute).without_blankets()
  claim result == points_from(bare)

  // "Within the temperature limits" is said exactly when the advice would find so.
  claim every limits: Limits {
    (breach_in(result, limits) is none) == stays_within(bare, limits)
  }

  var model = copy start
  while model.minute < minute {
    invariant identical(model.as_of(minute), start.as_of(minute))

    model.advance()
  }

  forecast(model.without_blankets())
}

// The limits are kept now, and at every step to the end of the forecast.
pub spec fn stays_within(model: Model, limits: Limits) -> Bool {
  decreases max(end_of_forecast - model.minute, 0)

  keeps_limits(expected_sample(model), limits)
    and (model.minute >= end_of_forecast or stays_within(model.next(), limits))
}

// A forecast's points pass just the test that the advice goes by.
pub proof fn points_show_every_breach(model: Model, limits: Limits) {
  decreases max(end_of_forecast - model.minute, 0)
  claim stays_within(model, limits)
    == every point in points_from(model) { not breaks_limits(point.sample, limits) }

  if model.minute < end_of_forecast { points_show_every_breach(model.next(), limits) }
}

pub data Breach { minute: Int, sample: Sample, finding: Finding }

// What every claim means by "the first breach".
pub spec fn first_breach_among(points: [Point], limits: Limits) -> Breach? {
  claim (result is none) == every point in points { not breaks_limits(point.sample, limits) }
  claim if result is some(breach) {
    any i, point in points {
      breach == Breach {
        minute: point.minute,
        sample: point.sample,
        finding: judge(point.sample, limits),
      }
        and breaks_limits(point.sample, limits)
        and every earlier in points[..i] { not breaks_limits(earlier.sample, limits) }
    }
  }

  point = try points.first()
  if not breaks_limits(point.sample, limits) { return first_breach_among(points[1..], limits) }
  Breach { minute: point.minute, sample: point.sample, finding: judge(point.sample, limits) }
}

// A forecast is in order of time, so its first breach is also its soonest.
pub proof fn no_breach_comes_sooner(model: Model, limits: Limits) {
  decreases max(end_of_forecast - model.minute, 0)
  claim every point in points_from(model) {
    if breaks_limits(point.sample, limits) {
      first_breach_among(points_from(model), limits) is some(first) and first.minute <= point.minute
    }
  }

  if model.minute < end_of_forecast { no_breach_comes_sooner(model.next(), limits) }
}

// The first breach in a forecast that has already been made.
pub fn breach_in(points: [Point], limits: Limits) -> Breach? {
  claim result == first_breach_among(points, limits)

  point = try points.first_where(point => judge(point.sample, limits).is_breach())
  Breach { minute: point.minute, sample: point.sample, finding: judge(point.sample, limits) }
}

// The first breach from `start` on, unless it comes at the deadline or later. This stops as soon as
// it knows, which is what makes it cheap to try many times.
pub fn first_breach(start: Model, limits: Limits, deadline: Int? = none) -> Breach? {
  spec first = first_breach_among(points_from(start), limits)
  spec is_too_late = first is some(breach) and deadline is some(minute) and breach.minute >= minute
  claim result == if is_too_late { none } else { first }
  claim if deadline is none { (result is none) == stays_within(start, limits) } by {
    points_show_every_breach(start, limits)
  }

  var model = start
  loop {
    invariant first_breach_among(points_from(model), limits) == first

    if deadline is some(minute) and model.minute >= minute { return none }
    sample = expected_sample(model)
    finding = judge(sample, limits)
    if finding.is_breach() { return Breach { minute: model.minute, sample, finding } }
    if model.minute >= end_of_forecast { return none }
    model.advance()
  }
}
