// The extremes of a run of minutes, for a day's row or for the report.
import ./sensors { Sample, Sensor, Tenths, extremes }

// These go by the sensors that worked. There's no spread unless two of them worked at once.
pub data Records { hottest: Tenths? = none, coolest: Tenths? = none, largest_spread: Int? = none }

pub fn records_of(samples: [Sample]) -> Records {
  // No reading is past the hottest or the coolest, and each of those is a reading.
  claim every sample in samples {
    every sensor: Sensor {
      if sample.at(sensor) is some(reading) {
        result.hottest is some(hottest)
          and reading <= hottest
          and result.coolest is some(coolest)
          and coolest <= reading
      }
    }
  }

  claim if result.hottest is some(hottest) {
    any sample in samples { has_reading(hottest, sample) }
  }

  claim if result.coolest is some(coolest) {
    any sample in samples { has_reading(coolest, sample) }
  }

  // The same goes for the spread between two sensors in one minute.
  claim every sample in samples {
    not has_two_apart_by(
      if result.largest_spread is some(largest) { largest + 1 } else { 0 },
      sample,
    )
  }

  claim if result.largest_spread is some(largest) {
    any sample in samples { has_two_apart_by(largest, sample) }
  }

  var records = Records {}
  for sample in samples {
    range = extremes(sample) else continue
    records.hottest = max(range.hottest, records.hottest else range.hottest)
    records.coolest = min(range.coolest, records.coolest else range.coolest)

    // A spread above 0 takes two sensors, so they seldom have to be counted.
    if range.spread() > 0 or Sensor.all.count(sensor => sample.at(sensor) is not none) >= 2 {
      records.largest_spread = max(range.spread(), records.largest_spread else 0)
    }
  }

  records
}

spec fn has_reading(tenths: Int, sample: Sample) -> Bool {
  any sensor: Sensor { sample.at(sensor) is some(reading) and reading == tenths }
}

// Two different sensors work, and differ by at least this much.
spec fn has_two_apart_by(tenths: Int, sample: Sample) -> Bool {
  any one: Sensor {
    any other: Sensor {
      one != other
        and sample.at(one) is some(reading)
        and sample.at(other) is some(other_reading)
        and reading - other_reading >= tenths
    }
  }
}
