// What a pour would become, for proofs about whatever she does next. The page never calls these,
// as app.stet claims. They aren't spec functions, since those can't assume that the clock's
// methods return.
import ./advice { advice_for }
import ./clock { end_of_watch }
import ./commands { Command }
import ./forecast { point_of, points_from, rest_is_a_forecast }
import ./pour { Pour }

// She changes nothing, and runs the clock to a minute.
pub fn left_until(take pour: Pour, minute: Int) -> Pour {
  pour.run_until(minute)
  pour
}

// She does one thing now, and then runs the clock to a minute.
pub fn carried_on(take pour: Pour, command: Command, minute: Int) -> Pour {
  pour.apply(command)
  left_until(pour, minute)
}

// On her way to a minute, she uncovers at `uncover_at`, if it's advised then.
pub fn followed_until(take pour: Pour, uncover_at: Int?, minute: Int) -> Pour {
  if uncover_at is some(time) {
    pour.run_until(time)
    if advice_for(pour) == :uncover { pour.apply(:set_blankets(0)) }
  }

  left_until(pour, minute)
}

// If nothing more is changed, each reading is the one that was forecast, with every step of the
// plan.
pub proof fn the_forecast_comes_true(pour: Pour, minute: Int) {
  require pour.do_sensors_work() and minute <= end_of_watch

  spec later = left_until(pour, minute)
  claim points_from(pour.model).has(point_of(later.model, later.failed))

  rest_is_a_forecast(pour.model, minute)
  prove points_from(later.model)[0] == point_of(later.model, later.failed)
}
