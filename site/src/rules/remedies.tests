import ./limits { Limits, judge }
import ./sensors { PerSensor, Sample, Tenths }

fn remedy_for(core: Tenths, side: Tenths, pipe: Tenths, conditions: Conditions) -> Remedy? {
  sample: Sample = PerSensor { core, top: side, side, pipe }
  remedy(Breach { minute: 0, sample, finding: judge(sample, Limits {}) }, conditions)
}

test "a wide spread is met where the concrete is coolest" {
  expect remedy_for(600, 450, 390, Conditions {}) == :warmer_water
  expect remedy_for(600, 390, 450, Conditions {}) == :another_blanket
}

test "with every blanket on, it's the core that has to come down" {
  expect remedy_for(600, 390, 450, Conditions { blankets: 3 }) == :more_cooling
  expect remedy_for(600, 390, 450, Conditions { blankets: 3, has_pump_failed: true })
    == :repair_pump
}

test "a failed pump is repaired before anything else is tried" {
  expect remedy_for(600, 390, 450, Conditions { has_pump_failed: true }) == :repair_pump
}

test "a hot core needs cooling, and a cold face never does" {
  expect remedy_for(710, 600, 550, Conditions {}) == :more_cooling
  expect remedy_for(150, 10, 100, Conditions {}) == :another_blanket
  expect remedy_for(150, 10, 100, Conditions { blankets: 3 }) == :warmer_water
}

// The furthest that she can go in following a hint.
fn followed(hint: Remedy, conditions: Conditions) -> Conditions {
  match hint {
    :repair_pump => Conditions { ..conditions, has_pump_failed: false }
    :warmer_water => Conditions { ..conditions, water: 40 }
    :another_blanket => Conditions { ..conditions, blankets: 3 }
    :more_cooling => Conditions { ..conditions, flow: 40, water: 5 }
  }
}

test "a hint is always for a change that she can make, and one to the water needs it to flow" {
  conditions = Conditions {
    blankets: each(0, 3),
    flow: each(0, 20, 40),
    water: each(5, 28, 40),
    has_pump_failed: each(false, true),
  }

  // It's too hot, uneven at a face or at a pipe, or too cold at a face or at a pipe.
  (core, side, pipe) =
    each((710, 600, 550), (600, 390, 450), (600, 450, 390), (150, 10, 100), (150, 100, 10))
  hint = remedy_for(Tenths(core), Tenths(side), Tenths(pipe), conditions) else return
  after = followed(hint, conditions)
  expect after != conditions
  if hint is :warmer_water | :more_cooling { expect after.actual_flow() > 0 }
}
