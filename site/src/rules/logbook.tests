import ./sensors { PerSensor, for_all_sensors }

const even: Sample = PerSensor { core: 500, top: 400, side: 400, pipe: 450 }
const uneven: Sample = PerSensor { core: 650, top: 400, side: 400, pipe: 450 }
const top_failed: Sample = PerSensor { ..even, top: none }
const top_gap = Finding { failed: PerSensor { ..for_all_sensors(false), top: true } }

fn logged(samples: [Sample]) -> Logbook {
  var logbook = Logbook(Limits {})
  for sample in samples { logbook.add_minute(sample) }
  logbook
}

test "a new logbook has nothing in it" {
  expect logged([]).tally == Tally {} and logged([]).incidents().is_empty()
}

test "neighboring minutes with the same trouble are listed as one incident" {
  logbook = logged([even, top_failed, top_failed, uneven, even, even, even, top_failed])
  expect logbook.tally == Tally { within: 4, outside: 1, gap: 3 }
  expect logbook.incidents() == [
    Episode { from: 1, to: 3, finding: top_gap },
    Episode { from: 3, to: 4, finding: Finding { is_too_uneven: true } },
    Episode { from: 7, to: 8, finding: top_gap },
  ]
}

test "looser limits can clear a breach, but never a gap" {
  logbook = logged([uneven, top_failed, even]).with_limits(Limits { spread: 40 })
  expect logbook.tally == Tally { within: 2, gap: 1 }
  expect logbook.incidents() == [Episode { from: 1, to: 2, finding: top_gap }]
}
