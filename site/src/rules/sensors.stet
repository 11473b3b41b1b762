// The four sensors that are buried in the concrete, and what they read.
import json { Json }

// A temperature in tenths of a degree Celsius. The rules use whole numbers, so that what's compared
// with a limit is exactly what the page shows. The range is far wider than concrete ever gets.
pub type Tenths = Int where -10_000 <= it <= 10_000

pub table Sensor | label: Str | place: Str {
  core           | "Core"     | "in the very middle"
  top            | "Top"      | "at the middle of the top face"
  side           | "Side"     | "high on the side face"
  pipe           | "Pipe"     | "beside a cooling pipe"
}

pub Sensor is Json

// One value for each sensor.
pub data PerSensor<T> { core: T, top: T, side: T, pipe: T }

pub fn for_all_sensors<T: Copy>(value: T) -> PerSensor<T> {
  PerSensor { core: value, top: value, side: value, pipe: value }
}

pub fn for_each_sensor<T>(value_for: fn(Sensor) -> T) -> PerSensor<T> {
  PerSensor {
    core: value_for(:core),
    top: value_for(:top),
    side: value_for(:side),
    pipe: value_for(:pipe),
  }
}

pub fn PerSensor.at<T: Copy>(self, sensor: Sensor) -> T {
  match sensor {
    :core => @core
    :top => @top
    :side => @side
    :pipe => @pipe
  }
}

// How warm the concrete is at each sensor, whether or not the sensor works.
pub type Temperatures = PerSensor<Tenths>

// What the sensors report for one minute. One that has failed reports nothing.
pub type Sample = PerSensor<Tenths?>

pub fn read_sensors(temperatures: Temperatures, failed: PerSensor<Bool>) -> Sample {
  claim every sensor: Sensor {
    result.at(sensor) == if failed.at(sensor) { none } else { some(temperatures.at(sensor)) }
  }

  for_each_sensor(sensor => if failed.at(sensor) { none } else { some(temperatures.at(sensor)) })
}

// The lowest and the highest of several readings.
pub data Extremes { coolest: Tenths, hottest: Tenths }

pub fn Extremes.spread(self) -> Int { @hottest - @coolest }

// This goes by the sensors that work, and is none if they've all failed.
pub fn extremes(sample: Sample) -> Extremes? {
  widened(widened(widened(widened(none, sample.core), sample.top), sample.side), sample.pipe)
}

fn widened(so_far: Extremes?, reading: Tenths?) -> Extremes? {
  value = reading else return so_far
  Extremes {
    coolest: min(value, so_far?.coolest else value),
    hottest: max(value, so_far?.hottest else value),
  }
}
