// The logbook summed up a day at a time.
import ./clock { day }
import ./commands { Command }
import ./limits { Limits, Verdict, breaks_limits, has_failed_sensor, judge, keeps_limits }
import ./logbook { Logbook }
import ./pour { Pour, carried_on }
import ./saving { a_reload_loses_nothing, restore, save }
import ./sensors { PerSensor, Sample, Sensor, Tenths, extremes, for_each_sensor }

// These go by the sensors that worked. There's no spread unless two of them worked at once.
pub data Records { hottest: Tenths? = none, coolest: Tenths? = none, largest_spread: Int? = none }

// How many of a day's minutes are in a gap, and which sensors were out in any of them.
pub data Missing { minutes: Int, sensors: PerSensor<Bool> }

// It includes the minute `from`, and stops just before `to`.
pub data DaySummary {
  number: Int,
  from: Int,
  to: Int,
  records: Records,
  minutes_within: Int,
  verdict: Verdict,
  missing: Missing? = none,
}

// One for each day that has a logged minute, in order.
pub fn summarize(logbook: Logbook) -> List<DaySummary> {
  // Day 1 is minutes 0 to 1439, and so on. No day is empty, or reaches past what has been logged.
  claim every i, summary in result {
    summary.number == i + 1
      and summary.from == i * 1440
      and summary.from < summary.to == min(summary.from + 1440, logbook.minutes.size)
  }

  // Every logged minute belongs to exactly one day.
  claim every minute in 0..logbook.minutes.size {
    minute / 1440 < result.size and every i, summary in result {
      (summary.from <= minute < summary.to) == (i == minute / 1440)
    }
  }

  claim every summary in result {
    sums_up(summary, logbook.minutes[summary.from..summary.to], logbook.limits)
  }

  List.filled_by(logbook.minutes.size.ceil_div(day), index => summary_of(index + 1, logbook))
}

spec fn sums_up(summary: DaySummary, samples: [Sample], limits: Limits) -> Bool {
  summary.records == records_of(samples)
    and summary.missing == missing_from(samples)
    and summary.minutes_within == samples.count(sample => keeps_limits(sample, limits))
    and (summary.verdict == :within) == samples.all(sample => keeps_limits(sample, limits))
    and (summary.verdict == :outside) == samples.any(sample => breaks_limits(sample, limits))
}

fn summary_of(number: Int, logbook: Logbook) -> DaySummary {
  claim result.number == number and result.from == (number - 1) * day
  claim result.to == min(number * day, logbook.minutes.size)
  claim sums_up(result, logbook.minutes[result.from..result.to], logbook.limits)

  from = (number - 1) * day
  to = min(from + day, logbook.minutes.size)
  samples = logbook.minutes[from..to]
  var minutes_within = 0, has_breach = false
  for sample in samples {
    finding = judge(sample, logbook.limits)
    if finding.verdict() == :within { minutes_within += 1 }
    if finding.is_breach() { has_breach = true }
  }

  // A breach that the working sensors saw during a gap did happen.
  verdict: Verdict = if has_breach {
    :outside
  } else if minutes_within < samples.size {
    :gap
  } else {
    :within
  }

  records = records_of(samples)
  DaySummary { number, from, to, records, minutes_within, verdict, missing: missing_from(samples) }
}

fn missing_from(samples: [Sample]) -> Missing? {
  claim (result is not none) == any sample in samples { has_failed_sensor(sample) }
  claim if result is some(missing) {
    missing.minutes == samples.count(sample => has_failed_sensor(sample)) and every sensor: Sensor {
      missing.sensors.at(sensor) == any sample in samples { sample.at(sensor) is none }
    }
  }

  gaps = samples.filter(sample => Sensor.all.any(sensor => sample.at(sensor) is none))
  if gaps.is_empty() { return none }
  Missing {
    minutes: gaps.size,
    sensors: for_each_sensor(sensor => gaps.any(sample => sample.at(sensor) is none)),
  }
}

fn records_of(samples: [Sample]) -> Records {
  // No reading is past the hottest or the coolest, and each of those is a reading.
  claim every sample in samples {
    every sensor: Sensor {
      if sample.at(sensor) is some(reading) {
        result.hottest is some(hottest)
          and reading <= hottest
          and result.coolest is some(coolest)
          and coolest <= reading
      }
    }
  }

  claim if result.hottest is some(hottest) {
    any sample in samples { has_reading(hottest, sample) }
  }

  claim if result.coolest is some(coolest) {
    any sample in samples { has_reading(coolest, sample) }
  }

  // The same goes for the spread between two sensors in one minute.
  claim every sample in samples {
    not has_two_apart_by(
      if result.largest_spread is some(largest) { largest + 1 } else { 0 },
      sample,
    )
  }

  claim if result.largest_spread is some(largest) {
    any sample in samples { has_two_apart_by(largest, sample) }
  }

  var records = Records {}
  for sample in samples {
    range = extremes(sample) else continue
    records.hottest = max(range.hottest, records.hottest else range.hottest)
    records.coolest = min(range.coolest, records.coolest else range.coolest)
    if Sensor.all.count(sensor => sample.at(sensor) is not none) >= 2 {
      records.largest_spread = max(range.spread(), records.largest_spread else 0)
    }
  }

  records
}

spec fn has_reading(tenths: Int, sample: Sample) -> Bool {
  any sensor: Sensor { sample.at(sensor) is some(reading) and reading == tenths }
}

// Two different sensors work, and differ by at least this much.
spec fn has_two_apart_by(tenths: Int, sample: Sample) -> Bool {
  any one: Sensor {
    any other: Sensor {
      one != other
        and sample.at(one) is some(reading)
        and sample.at(other) is some(other_reading)
        and reading - other_reading >= tenths
    }
  }
}

// The harm of reporting a gap as fine. Each minute with a failed sensor is missing from its day's
// count, and that day is marked as incomplete, and isn't shown as within limits.
pub proof fn a_gap_never_counts(logbook: Logbook, minute: Int) {
  require 0 <= minute < logbook.minutes.size and has_failed_sensor(logbook.minutes[minute])

  spec summary = summarize(logbook)[minute / day]
  spec gaps = logbook.minutes[summary.from..summary.to].count(sample => has_failed_sensor(sample))
  claim summary.verdict != :within and summary.missing?.minutes == gaps
  claim gaps > 0 and summary.minutes_within <= summary.to - summary.from - gaps
}

// Every method of a Pour keeps what has been logged, so this holds between any two states of one,
// whatever their limits are.
pub proof fn a_day_that_is_over_keeps_its_records(earlier: Logbook, later: Logbook, number: Int) {
  require later.minutes.starts_with(earlier.minutes)
  require 1 <= number and number * day <= earlier.minutes.size
  claim summarize(later)[number - 1].records == summarize(earlier)[number - 1].records
}

// The harm of a figure changing after she has reported it: by a command such as new limits, by the
// clock running on, or by a reload.
pub proof fn what_she_reported_stands(pour: Pour, command: Command, minute: Int, number: Int) {
  require pour.follows_its_diary() and 1 <= number and number * day <= pour.minute()

  spec later = carried_on(pour, command, minute)
  spec reloaded = restore(save(later))
  claim summarize(later.logbook)[number - 1].records == summarize(pour.logbook)[number - 1].records
  claim summarize(reloaded.logbook) == summarize(later.logbook)

  a_day_that_is_over_keeps_its_records(pour.logbook, later.logbook, number)
  a_reload_loses_nothing(later)
}
