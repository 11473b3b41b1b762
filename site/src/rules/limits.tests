const limits = Limits { hottest: 70, spread: 20, coolest: 2 }

fn finding(core: Tenths?, top: Tenths?, side: Tenths?, pipe: Tenths?) -> Finding {
  judge(PerSensor { core, top, side, pipe }, limits)
}

test "a reading that's exactly at a limit is within it" {
  expect finding(700, 500, 600, 650).verdict() == :within
  expect finding(220, 20, 100, 150).verdict() == :within
}

test "a strength that's exactly what's needed is enough" {
  expect Limits { strength: 25 }.is_strong_enough(250)
  expect not Limits { strength: 25 }.is_strong_enough(249)
}

test "a tenth of a degree past a limit is outside it, and the finding says which" {
  expect finding(701, 600, 600, 650) == Finding { is_too_hot: true }
  expect finding(600, 500, 399, 550) == Finding { is_too_uneven: true }
  expect finding(100, 19, 50, 80) == Finding { is_too_cold: true }
  expect finding(100, 19, 50, 80).verdict() == :outside
}

test "the spread counts whichever sensors are hottest and coolest" {
  expect finding(500, 510, 490, 305).is_too_uneven
  expect finding(200, 410, 300, 300).is_too_uneven
}

test "a failed sensor makes a gap, however good the other readings are" {
  expect finding(500, none, 500, 500).verdict() == :gap
  expect finding(none, none, none, none) == Finding { failed: for_all_sensors(true) }
}

test "the working sensors can still show a breach during a gap" {
  found = finding(750, none, 600, 600)
  expect found.verdict() == :gap and found.is_too_hot
}
