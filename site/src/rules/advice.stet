// Whether to uncover a pour, and the proofs that she can rely on the answer.
import ./clock { end_of_watch }
import ./forecast { Point, points_from, points_show_every_breach, stays_within }
import ./model { Model, stops_change_nothing }
import ./pour { Pour }
import ./sensors { for_all_sensors }
import ./uncovering { Obstacle, is_ready, obstacle_now, obstacle_to_trial, strength_at }
import ./what_if { carried_on, left_until }

pub type Advice = uncover | keep_covered(Obstacle) | repair_sensors | already_uncovered | too_late

// This is worked out from the pour as it is, so there's no saved answer that could go stale.
pub fn advice_for(pour: Pour) -> Advice {
  claim (result == :uncover)
    == (pour.model.conditions.blankets > 0
      and not pour.is_over()
      and pour.do_sensors_work()
      and is_ready(pour.model, pour.logbook.maturity, pour.limits()))

  // Uncovering is advised only if the forecast without blankets stays within the limits.
  claim if result == :uncover { stays_within(pour.model.without_blankets(), pour.limits()) }

  if pour.is_over() { return :too_late }
  if pour.model.conditions.blankets == 0 { return :already_uncovered }
  if pour.failed != for_all_sensors(false) { return :repair_sensors }
  in_the_way = obstacle_now(pour.model, pour.logbook.maturity, pour.limits()) else return :uncover
  :keep_covered(in_the_way)
}

// The harm that the advice is there to prevent. She can always follow it. If she does and changes
// nothing else, she gets the forecast that it was judged on, and every minute from then on is
// within her limits.
pub proof fn following_the_advice_is_safe(pour: Pour, minute: Int) {
  require advice_for(pour) == :uncover

  spec later = carried_on(pour, :set_blankets(0), minute)
  claim later.model.conditions.blankets == 0
  claim identical(later.model, pour.model.without_blankets().as_of(min(minute, end_of_watch)))
  claim later.logbook.tally.within - pour.logbook.tally.within == later.minute() - pour.minute()
}

// The search and the advice agree. If the clock is run on and nothing is changed, uncovering is
// advised at the earliest time and at no time before it. If there's no such time, it never is.
pub proof fn advice_comes_at_the_earliest_time(pour: Pour, minute: Int) {
  require pour.do_sensors_work() and pour.model.conditions.blankets > 0

  spec later = left_until(pour, minute)
  claim if pour.earliest() is some(earliest) and minute <= earliest {
    (advice_for(later) == :uncover) == (later.minute() == earliest)
  }

  claim if pour.earliest() == minute { later.minute() == minute and advice_for(later) == :uncover }
  claim if pour.earliest() is none { advice_for(later) != :uncover }
}

// A trial passes exactly when uncovering would be advised at its time, if nothing were changed
// until then. `bare` is what `uncovered_at` gives, from any earlier model that the pour has
// followed since.
pub proof fn a_trial_agrees_with_the_advice(
  pour: Pour,
  minute: Int,
  outlook: [Point],
  earlier: Model,
  bare: [Point],
) {
  require advice_for(pour) is :uncover | :keep_covered(_)
  require pour.minute() <= minute <= end_of_watch - clock.step
  require outlook == points_from(pour.model) and identical(earlier.as_of(pour.minute()), pour.model)
  require bare == points_from(earlier.as_of(minute).without_blankets())

  spec later = left_until(pour, minute)
  spec strength = strength_at(minute, outlook, pour.logbook.maturity)
  claim strength == later.logbook.maturity.weakest_strength()
  claim (obstacle_to_trial(bare, strength, pour.limits()) is none)
    == (advice_for(later) == :uncover)

  stops_change_nothing(earlier, pour.minute(), minute)
  points_show_every_breach(earlier.as_of(minute).without_blankets(), pour.limits())
}
