import ./sensors { PerSensor, for_all_sensors }

const even: Sample = PerSensor { core: 500, top: 400, side: 400, pipe: 450 }
const uneven: Sample = PerSensor { core: 650, top: 400, side: 400, pipe: 450 }
const top_failed: Sample = PerSensor { ..even, top: none }
const top_gap = Finding { failed: PerSensor { ..for_all_sensors(false), top: true } }

fn logged(samples: [Sample]) -> Logbook {
  var logbook = Logbook(Limits {})
  for sample in samples { logbook.add_minute(sample) }
  logbook
}

test "a new logbook has nothing in it" {
  expect logged([]).tally == Tally {} and logged([]).incidents().is_empty()
}

test "neighboring minutes with the same trouble are listed as one incident" {
  logbook = logged([even, top_failed, top_failed, uneven, even, even, even, top_failed])
  expect logbook.tally == Tally { within: 4, outside: 1, gap: 3 }
  expect logbook.incidents() == [
    Episode { from: 1, to: 3, finding: top_gap },
    Episode { from: 3, to: 4, finding: Finding { is_too_uneven: true } },
    Episode { from: 7, to: 8, finding: top_gap },
  ]
}

test "the records are of every minute, and go by the sensors that worked" {
  expect logged([even, PerSensor { ..uneven, top: none }, even]).records()
    == Records { hottest: 650, coolest: 400, largest_spread: 250 }
}

test "looser limits can clear a breach, but never a gap" {
  logbook = logged([uneven, top_failed, even]).with_limits(Limits { spread: 40 })
  expect logbook.tally == Tally { within: 2, gap: 1 }
  expect logbook.incidents() == [Episode { from: 1, to: 2, finding: top_gap }]
}

test "a minute is cleared if it broke the limits that it was logged under, and none of today's" {
  uneven_in_gap = PerSensor { ..uneven, top: none }
  var logbook = logged([uneven, uneven_in_gap, even]).with_limits(Limits { spread: 25 })
  logbook.add_minute(uneven)
  expect logbook.cleared == 2 and logbook.tally == Tally { within: 3, gap: 1 }
  expect logbook.outcome() == :broken_earlier

  // Breaking another limit is still a breach.
  logbook = logbook.with_limits(Limits { spread: 25, hottest: 60 })
  expect logbook.cleared == 0 and logbook.outcome() == :broken

  // No minute was logged under that hottest limit.
  expect logbook.with_limits(Limits { spread: 40 }).cleared == 2
}
