// The logbook summed up a day at a time.
import ./clock { day }
import ./commands { Command }
import ./limits { Limits, Verdict, breaks_limits, has_failed_sensor, is_gap, judge, keeps_limits }
import ./logbook { Logbook }
import ./pour { Pour }
import ./records { Records, records_of }
import ./saving { a_reload_loses_nothing, restore, save }
import ./sensors { PerSensor, Sample, Sensor, for_each_sensor }
import ./what_if { carried_on }

// How many of a day's minutes are in a gap, and which sensors were out in any of them.
pub data Missing { minutes: Int, sensors: PerSensor<Bool> }

// It includes the minute `from`, and stops just before `to`.
pub data DaySummary {
  number: Int,
  from: Int,
  to: Int,
  records: Records,
  minutes_within: Int,
  verdict: Verdict,
  missing: Missing? = none,
}

// One for each day that has a logged minute, in order.
pub fn summarize(logbook: Logbook) -> List<DaySummary> {
  // Day 1 is minutes 0 to 1439, and so on. No day is empty, or reaches past what has been logged.
  claim every i, summary in result {
    summary.number == i + 1
      and summary.from == i * 1440
      and summary.from < summary.to == min(summary.from + 1440, logbook.minutes.size)
  }

  // Every logged minute belongs to exactly one day.
  claim every minute in 0..logbook.minutes.size {
    minute / 1440 < result.size and every i, summary in result {
      (summary.from <= minute < summary.to) == (i == minute / 1440)
    }
  }

  claim every summary in result {
    sums_up(summary, logbook.minutes[summary.from..summary.to], logbook.limits)
  }

  List.filled_by(logbook.minutes.size.ceil_div(day), index => summary_of(index + 1, logbook))
}

spec fn sums_up(summary: DaySummary, samples: [Sample], limits: Limits) -> Bool {
  summary.records == records_of(samples)
    and summary.missing == missing_from(samples)
    and summary.minutes_within == samples.count(sample => keeps_limits(sample, limits))
    and (summary.verdict == :within) == samples.all(sample => keeps_limits(sample, limits))
    and (summary.verdict == :outside) == samples.any(sample => breaks_limits(sample, limits))
}

fn summary_of(number: Int, logbook: Logbook) -> DaySummary {
  claim result.number == number and result.from == (number - 1) * day
  claim result.to == min(number * day, logbook.minutes.size)
  claim sums_up(result, logbook.minutes[result.from..result.to], logbook.limits)

  from = (number - 1) * day
  to = min(from + day, logbook.minutes.size)
  samples = logbook.minutes[from..to]
  var minutes_within = 0, has_breach = false
  for sample in samples {
    finding = judge(sample, logbook.limits)
    if finding.verdict() == :within { minutes_within += 1 }
    if finding.is_breach() { has_breach = true }
  }

  // A breach that the working sensors saw during a gap did happen.
  verdict: Verdict = if has_breach {
    :outside
  } else if minutes_within < samples.size {
    :gap
  } else {
    :within
  }

  DaySummary {
    number,
    from,
    to,
    records: records_of(samples),
    minutes_within,
    verdict,
    missing: missing_from(samples),
  }
}

fn missing_from(samples: [Sample]) -> Missing? {
  claim (result is not none) == any sample in samples { has_failed_sensor(sample) }
  claim if result is some(missing) {
    missing.minutes == samples.count(sample => has_failed_sensor(sample)) and every sensor: Sensor {
      missing.sensors.at(sensor) == any sample in samples { sample.at(sensor) is none }
    }
  }

  gaps = samples.filter(sample => is_gap(sample))
  if gaps.is_empty() { return none }
  Missing {
    minutes: gaps.size,
    sensors: for_each_sensor(sensor => gaps.any(sample => sample.at(sensor) is none)),
  }
}

// The harm of reporting a gap as fine. Each minute with a failed sensor is missing from its day's
// count, and that day is marked as incomplete, and isn't shown as within limits.
pub proof fn a_gap_never_counts(logbook: Logbook, minute: Int) {
  require 0 <= minute < logbook.minutes.size and has_failed_sensor(logbook.minutes[minute])

  spec summary = summarize(logbook)[minute / day]
  spec gaps = logbook.minutes[summary.from..summary.to].count(sample => has_failed_sensor(sample))
  claim summary.verdict != :within and summary.missing?.minutes == gaps
  claim gaps > 0 and summary.minutes_within <= summary.to - summary.from - gaps
}

// Every method of a Pour keeps what has been logged, so this holds between any two states of one,
// whatever their limits are.
pub proof fn a_day_that_is_over_keeps_its_records(earlier: Logbook, later: Logbook, number: Int) {
  require later.minutes.starts_with(earlier.minutes)
  require 1 <= number and number * day <= earlier.minutes.size
  claim summarize(later)[number - 1].records == summarize(earlier)[number - 1].records
}

// The harm of a figure changing after she has reported it: by a command such as new limits, by the
// clock running on, or by a reload.
pub proof fn what_she_reported_stands(pour: Pour, command: Command, minute: Int, number: Int) {
  require pour.follows_its_diary() and 1 <= number and number * day <= pour.minute()

  spec later = carried_on(pour, command, minute)
  spec reloaded = restore(save(later))
  claim summarize(later.logbook)[number - 1].records == summarize(pour.logbook)[number - 1].records
  claim summarize(reloaded.logbook) == summarize(later.logbook)

  a_day_that_is_over_keeps_its_records(pour.logbook, later.logbook, number)
  a_reload_loses_nothing(later)
}
