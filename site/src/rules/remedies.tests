import ./limits { Limits, judge }
import ./sensors { PerSensor, Sample, Tenths }

fn remedy_for(core: Tenths, side: Tenths, pipe: Tenths, conditions: Conditions) -> Remedy {
  sample: Sample = PerSensor { core, top: side, side, pipe }
  remedy(Breach { minute: 0, sample, finding: judge(sample, Limits {}) }, conditions)
}

test "a wide spread is met where the concrete is coolest" {
  expect remedy_for(600, 450, 390, Conditions {}) == :warmer_water
  expect remedy_for(600, 390, 450, Conditions {}) == :another_blanket
}

test "with every blanket on, it's the core that has to come down" {
  expect remedy_for(600, 390, 450, Conditions { blankets: 3 }) == :more_cooling
  expect remedy_for(600, 390, 450, Conditions { blankets: 3, has_pump_failed: true })
    == :repair_pump
}

test "a failed pump is repaired before anything else is tried" {
  expect remedy_for(600, 390, 450, Conditions { has_pump_failed: true }) == :repair_pump
}

test "a hot core needs cooling, and a cold face never does" {
  expect remedy_for(710, 600, 550, Conditions {}) == :more_cooling
  expect remedy_for(150, 10, 100, Conditions {}) == :another_blanket
  expect remedy_for(150, 10, 100, Conditions { blankets: 3 }) == :warmer_water
}
