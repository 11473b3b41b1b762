// The consultant's limits, and how one minute's readings are judged by them.
import json { Json }
import ./sensors { PerSensor, Sample, Sensor, Tenths, extremes, for_all_sensors, for_each_sensor }

pub type HottestLimit = Int where 40 <= it <= 90, "Enter a whole number from 40 to 90."
pub type SpreadLimit = Int where 5 <= it <= 40, "Enter a whole number from 5 to 40."
pub type CoolestLimit = Int where 0 <= it <= 20, "Enter a whole number from 0 to 20."
pub type StrengthLimit = Int where 0 <= it <= 50, "Enter a whole number from 0 to 50."

// The temperatures are in whole degrees Celsius. The strength, in megapascals, is what the concrete
// needs before it's uncovered.
pub data Limits {
  hottest: HottestLimit = 70,
  spread: SpreadLimit = 20,
  coolest: CoolestLimit = 2,
  strength: StrengthLimit = 25,
}

pub Limits is Json

// `tenths` is a strength in tenths of a megapascal.
pub fn Limits.is_strong_enough(self, tenths: Int) -> Bool { tenths >= @strength * 10 }

pub type Verdict = within | outside | gap

// All that's wrong in one minute. The sensors that still work can show a breach during a gap.
pub data Finding {
  failed: PerSensor<Bool> = for_all_sensors(false),
  is_too_hot: Bool = false,
  is_too_uneven: Bool = false,
  is_too_cold: Bool = false,
}

pub fn Finding.is_breach(self) -> Bool { @is_too_hot or @is_too_uneven or @is_too_cold }

// Whether a limit is broken that wasn't before.
pub fn Finding.is_worse_than(self, before: Finding) -> Bool {
  (@is_too_hot and not before.is_too_hot)
    or (@is_too_uneven and not before.is_too_uneven)
    or (@is_too_cold and not before.is_too_cold)
}

pub fn Finding.verdict(self) -> Verdict {
  if @failed != for_all_sensors(false) { :gap } else if @is_breach() { :outside } else { :within }
}

pub spec fn has_failed_sensor(sample: Sample) -> Bool {
  any sensor: Sensor { sample.at(sensor) is none }
}

pub fn is_gap(sample: Sample) -> Bool {
  claim result == has_failed_sensor(sample)

  sample.core is none or sample.top is none or sample.side is none or sample.pipe is none
}

// Every sensor has a reading, none is too hot or too cold, and no two are too far apart.
pub spec fn keeps_limits(sample: Sample, limits: Limits) -> Bool {
  every one: Sensor {
    every other: Sensor {
      sample.at(one) is some(reading)
        and sample.at(other) is some(other_reading)
        and limits.coolest * 10 <= reading <= limits.hottest * 10
        and reading - other_reading <= limits.spread * 10
    }
  }
}

// The sensors that work show a breach, whatever the others would have read.
pub spec fn breaks_limits(sample: Sample, limits: Limits) -> Bool {
  has_hot_reading(sample, limits)
    or has_uneven_readings(sample, limits)
    or has_cold_reading(sample, limits)
}

spec fn has_hot_reading(sample: Sample, limits: Limits) -> Bool {
  any sensor: Sensor {
    sample.at(sensor) is some(reading) and reading > limits.hottest * 10
  }
}

spec fn has_cold_reading(sample: Sample, limits: Limits) -> Bool {
  any sensor: Sensor {
    sample.at(sensor) is some(reading) and reading < limits.coolest * 10
  }
}

spec fn has_uneven_readings(sample: Sample, limits: Limits) -> Bool {
  any one: Sensor {
    any other: Sensor {
      sample.at(one) is some(reading)
        and sample.at(other) is some(other_reading)
        and reading - other_reading > limits.spread * 10
    }
  }
}

pub fn judge(sample: Sample, limits: Limits) -> Finding {
  claim (result.verdict() == :gap) == has_failed_sensor(sample)
  claim (result.verdict() == :within) == keeps_limits(sample, limits)
  claim every sensor: Sensor { result.failed.at(sensor) == (sample.at(sensor) is none) }

  // It names just the limits that are broken, even during a gap.
  claim result.is_breach() == breaks_limits(sample, limits)
  claim result.is_too_hot == has_hot_reading(sample, limits)
  claim result.is_too_uneven == has_uneven_readings(sample, limits)
  claim result.is_too_cold == has_cold_reading(sample, limits)

  failed = for_each_sensor(sensor => sample.at(sensor) is none)
  range = extremes(sample) else return Finding { failed }
  Finding {
    failed,
    is_too_hot: range.hottest > limits.hottest * 10,
    is_too_uneven: range.spread() > limits.spread * 10,
    is_too_cold: range.coolest < limits.coolest * 10,
  }
}
