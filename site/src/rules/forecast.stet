// Looking ahead from a model, with nothing changed.
import ./clock { end_of_forecast }
import ./limits { Finding, Limits, judge, keeps_limits }
import ./model { Model, to_tenths }
import ./sensors { PerSensor, Sample, Tenths, for_all_sensors, read_sensors }

// What a chart shows for one moment, in the past or in a forecast.
pub data Point { minute: Int, air: Tenths, sample: Sample }

pub fn point_of(model: Model, failed: PerSensor<Bool>) -> Point {
  Point {
    minute: model.minute,
    air: to_tenths(model.air()),
    sample: read_sensors(model.temperatures(), failed),
  }
}

// A forecast covers the place of every sensor, even one that has failed.
pub fn expected_sample(model: Model) -> Sample {
  read_sensors(model.temperatures(), for_all_sensors(false))
}

// There's a point for the model as it is, and one for each step after that.
pub fn forecast(start: Model) -> List<Point> {
  var model = start, points = [point_of(start, for_all_sensors(false))].list()
  while model.minute < end_of_forecast {
    model.advance()
    points.push(point_of(model, for_all_sensors(false)))
  }

  points
}

// The forecast from a later minute, if the blankets were lifted then.
pub fn uncovered_at(start: Model, minute: Int) -> List<Point> {
  var model = copy start
  while model.minute < minute { model.advance() }
  forecast(model.without_blankets())
}

pub data Breach { minute: Int, sample: Sample, finding: Finding }

// The first breach in a forecast that has already been made.
pub fn breach_in(points: [Point], limits: Limits) -> Breach? {
  point = try points.first_where(point => judge(point.sample, limits).is_breach())
  Breach { minute: point.minute, sample: point.sample, finding: judge(point.sample, limits) }
}

// The limits are kept now, and at every step to the end of the forecast.
pub spec fn stays_within(model: Model, limits: Limits) -> Bool {
  decreases max(end_of_forecast - model.minute, 0)

  keeps_limits(expected_sample(model), limits)
    and (model.minute >= end_of_forecast or stays_within(model.next(), limits))
}

// This stops as soon as it finds a breach, which is what makes it cheap to try many times.
pub fn first_breach(start: Model, limits: Limits) -> Breach? {
  claim (result is none) == stays_within(start, limits)

  var model = start
  loop {
    invariant stays_within(model, limits) == stays_within(start, limits)

    sample = expected_sample(model)
    finding = judge(sample, limits)
    if finding.verdict() != :within { return Breach { minute: model.minute, sample, finding } }
    if model.minute >= end_of_forecast { return none }
    model.advance()
  }
}
