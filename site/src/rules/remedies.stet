// A rule of thumb for what to try about a breach. The forecast then shows whether it worked.
import ./forecast { Breach, first_breach, first_breach_among, no_breach_comes_sooner, points_from }
import ./limits { breaks_limits }
import ./model { Conditions, LitersAMinute, WaterDegrees, most_blankets }
import ./pour { Pour }
import ./sensors { extremes }
import ./what_if { carried_on }

pub type Remedy = repair_pump | warmer_water | another_blanket | more_cooling

// `check_water_first` has the minute of the breach that repairing the pump now would bring.
pub type Hint = try_remedy(Remedy) | check_water_first(minute: Int)

// The hint for the first breach that's forecast. It goes by the water as it would be then.
pub fn hint_for(breach: Breach, pour: Pour) -> Hint? {
  spec repaired = carried_on(pour, :repair_pump, pour.minute())

  // She's only warned off a repair for a breach that it would really bring, and bring sooner.
  claim if not pour.is_over() and result is some(:check_water_first(minute)) {
    minute < breach.minute
      and first_breach_among(points_from(repaired.model), pour.limits())?.minute == minute
  }

  best = try remedy(breach, pour.model.conditions_at(breach.minute))
  if best == :repair_pump {
    sooner = first_breach(pour.model.with_pump_repaired(), pour.limits(), deadline: breach.minute)
    if sooner is some(found) { return :check_water_first(found.minute) }
  }

  :try_remedy(best)
}

// The harm of a hint that leads her into a breach. If she's told just to repair the pump, and does
// only that, no limit is broken before the breach that she was warned of.
pub proof fn a_hinted_repair_brings_no_breach_sooner(breach: Breach, pour: Pour) {
  require not pour.is_over() and hint_for(breach, pour) == :try_remedy(:repair_pump)

  spec repaired = carried_on(pour, :repair_pump, pour.minute())
  claim every point in points_from(repaired.model) {
    if breaks_limits(point.sample, pour.limits()) { point.minute >= breach.minute }
  }

  prove identical(repaired.model, pour.model.with_pump_repaired())
  no_breach_comes_sooner(pour.model.with_pump_repaired(), pour.limits())
}

// It's none if the control that would help can go no further.
fn remedy(breach: Breach, conditions: Conditions) -> Remedy? {
  best = best_remedy(breach, conditions)
  can_try = match best {
    :repair_pump | :another_blanket => true
    :warmer_water =>
      conditions.actual_flow() > 0 and WaterDegrees.of(conditions.water + 1) is not none
    :more_cooling => LitersAMinute.of(conditions.flow + 1) is not none
      or WaterDegrees.of(conditions.water - 1) is not none
  }

  if can_try { best } else { none }
}

fn best_remedy(breach: Breach, conditions: Conditions) -> Remedy {
  if conditions.has_pump_failed and not breach.finding.is_too_cold { return :repair_pump }
  is_pipe_coolest = breach.sample.pipe == extremes(breach.sample)?.coolest
  is_chilled = breach.finding.is_too_uneven or breach.finding.is_too_cold
  if is_chilled and is_pipe_coolest and conditions.actual_flow() > 0 { return :warmer_water }
  if is_chilled and conditions.blankets < most_blankets { return :another_blanket }
  if breach.finding.is_too_cold { :warmer_water } else { :more_cooling }
}
