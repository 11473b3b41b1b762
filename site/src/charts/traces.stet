// The lines of the charts. They're drawn in the data's own units: minutes across, and tenths of a
// degree up, which in SVG is negative.
import ../rules/forecast { Point }
import ../rules/limits { is_gap }
import ../rules/sensors { Sensor, extremes }

pub type Series = sensor(Sensor) | air | water | spread

// The spread isn't known unless every sensor works.
pub fn value_at(point: Point, series: Series) -> Int? {
  match series {
    :sensor(sensor) => point.sample.at(sensor).map(reading => Int(reading))
    :air => Int(point.air)
    :water => point.water.map(degrees => 10 * degrees)
    :spread if is_gap(point.sample) => none
    :spread => extremes(point.sample)?.spread()
  }
}

// The line is broken wherever there's no value, so that a gap is never bridged.
pub fn path(points: [Point], series: Series) -> Text {
  var drawn = "", is_pen_down = false
  for point in points {
    value = value_at(point, series) else {
      is_pen_down = false
      continue
    }

    drawn.add("{if is_pen_down { "L" } else { "M" }}{point.minute},{-value} ")
    is_pen_down = true
  }

  drawn
}

// It's 0 if there are no values.
pub fn peak(points: [Point], series: Series) -> Int {
  points.filter_map(point => value_at(point, series)).max() else 0
}
