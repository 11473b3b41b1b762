import ./sensors { PerSensor, for_all_sensors }

const even: Sample = PerSensor { core: 500, top: 400, side: 400, pipe: 450 }
const uneven: Sample = PerSensor { core: 650, top: 410, side: 420, pipe: 450 }
const cool: Sample = PerSensor { core: 120, top: 30, side: -5, pipe: 100 }
const silent: Sample = for_all_sensors(none)

// Each run is a number of minutes, and what was read in them.
fn days_of(runs: [(Size, Sample)], limits: Limits = Limits {}) -> List<DaySummary> {
  var logbook = Logbook(limits)
  for (count, sample) in runs { logbook.add_minutes(count, sample) }
  summarize(logbook)
}

expect days_of([]).is_empty()

test "a day ends with its 1,440th minute, and the next has a row once it has one" {
  first = DaySummary {
    number: 1,
    from: 0,
    to: 1440,
    records: Records { hottest: 650, coolest: 400, largest_spread: 240 },
    minutes_within: 1439,
    verdict: :outside,
  }

  second = DaySummary {
    number: 2,
    from: 1440,
    to: 1441,
    records: Records { hottest: 500, coolest: 400, largest_spread: 100 },
    minutes_within: 1,
    verdict: :within,
  }

  expect days_of([(1439, even), (1, uneven)]) == [first]
  expect days_of([(1439, even), (1, uneven), (1, even)]) == [first, second]
}

test "the largest spread is within one minute, and not between the hottest and the coolest" {
  expect days_of([(1, even), (1, cool)])[0].records
    == Records { hottest: 500, coolest: -5, largest_spread: 125 }
}

test "a minute in a gap is never counted as within limits, though its readings count" {
  top_failed = PerSensor { ..uneven, top: none }
  loose = days_of([(3, even), (2, top_failed)], Limits { spread: 23 })[0]
  expect loose.minutes_within == 3 and loose.verdict == :gap
  expect loose.records == Records { hottest: 650, coolest: 400, largest_spread: 230 }

  tight = days_of([(3, even), (2, top_failed)], Limits { spread: 22 })[0]
  expect tight == DaySummary { ..loose, verdict: :outside }
}

test "no reading gives no temperature, and one at a time gives no spread" {
  expect days_of([(5, silent)])[0].records == Records {}
  expect days_of([(5, silent)])[0].verdict == :gap

  only_core = PerSensor { ..silent, core: 500 }
  only_top = PerSensor { ..silent, top: 400 }
  expect days_of([(1, only_core), (1, only_top)])[0].records
    == Records { hottest: 500, coolest: 400 }
  expect days_of([(1, PerSensor { ..only_core, top: 500 })])[0].records.largest_spread == 0
}
