// A rule of thumb for what to try about a breach. The forecast then shows whether it worked.
import ./forecast { Breach }
import ./model { Conditions, LitersAMinute, WaterDegrees, most_blankets }
import ./sensors { extremes }

pub table Remedy  | hint: Str {
  repair_pump     | "Repair the pump."
  warmer_water    | "Try warmer water."
  another_blanket | "Try another blanket."
  more_cooling    | "Try more or colder water."
}

// It's none if the control that would help can go no further.
pub fn remedy(breach: Breach, conditions: Conditions) -> Remedy? {
  best = best_remedy(breach, conditions)
  can_try = match best {
    :repair_pump | :another_blanket => true
    :warmer_water =>
      conditions.actual_flow() > 0 and WaterDegrees.of(conditions.water + 1) is not none
    :more_cooling => LitersAMinute.of(conditions.flow + 1) is not none
      or WaterDegrees.of(conditions.water - 1) is not none
  }

  if can_try { best } else { none }
}

fn best_remedy(breach: Breach, conditions: Conditions) -> Remedy {
  if conditions.has_pump_failed and not breach.finding.is_too_cold { return :repair_pump }
  is_pipe_coolest = breach.sample.pipe == extremes(breach.sample)?.coolest
  is_chilled = breach.finding.is_too_uneven or breach.finding.is_too_cold
  if is_chilled and is_pipe_coolest and conditions.actual_flow() > 0 { return :warmer_water }
  if is_chilled and conditions.blankets < most_blankets { return :another_blanket }
  if breach.finding.is_too_cold { :warmer_water } else { :more_cooling }
}
