// The logbook summed up a day at a time.
import ./clock { day }
import ./limits { Limits, Verdict, judge }
import ./logbook { Logbook }
import ./sensors { Sample, Sensor, Tenths, extremes }

// These go by the sensors that worked. There's no spread unless two of them worked at once.
pub data Records { hottest: Tenths? = none, coolest: Tenths? = none, largest_spread: Int? = none }

// It includes the minute `from`, and stops just before `to`.
pub data DaySummary {
  number: Int,
  from: Int,
  to: Int,
  records: Records,
  minutes_within: Int,
  verdict: Verdict,
}

// One for each day that has a logged minute, in order.
pub fn summarize(logbook: Logbook) -> List<DaySummary> {
  List.filled_by(logbook.minutes.size.ceil_div(day), index => summary_of(index + 1, logbook))
}

fn summary_of(number: Int, logbook: Logbook) -> DaySummary {
  from = (number - 1) * day
  to = min(from + day, logbook.minutes.size)
  samples = logbook.minutes[from..to]
  var minutes_within = 0, has_breach = false
  for sample in samples {
    finding = judge(sample, logbook.limits)
    if finding.verdict() == :within { minutes_within += 1 }
    if finding.is_breach() { has_breach = true }
  }

  // A breach that the working sensors saw during a gap did happen.
  verdict: Verdict = if has_breach {
    :outside
  } else if minutes_within < samples.size {
    :gap
  } else {
    :within
  }

  DaySummary { number, from, to, records: records_of(samples), minutes_within, verdict }
}

fn records_of(samples: [Sample]) -> Records {
  var records = Records {}
  for sample in samples {
    range = extremes(sample) else continue
    records.hottest = max(range.hottest, records.hottest else range.hottest)
    records.coolest = min(range.coolest, records.coolest else range.coolest)
    if Sensor.all.count(sensor => sample.at(sensor) is not none) >= 2 {
      records.largest_spread = max(range.spread(), records.largest_spread else 0)
    }
  }

  records
}
