// The forecast without blankets that's drawn on the charts. It starts at a time that she has
// picked, or else at the earliest time to uncover.
import ../rules/clock
import ../rules/forecast { Point }
import ../rules/uncovering { Obstacle }
import ../session

var picked_minute: Int? = none

// There's nothing to try if the blankets are off already, and no trusting it while a sensor is out.
pub live can_try = session.advice is :uncover | :keep_covered(_)

pub live picked: Int? = if @picked_minute is some(minute) and is_open(minute) {
  minute
} else {
  none
}

pub live start: Int? = @picked else earliest()

pub live points: List<Point> =
  @start.map(minute => forecast.uncovered_at(session.last_changed, minute)) else []

live strength: Int? = @start.map(
  minute => uncovering.strength_at(minute, session.outlook, session.pour.logbook.maturity)
)

pub live obstacle: Obstacle? = if @strength is some(strength) {
  uncovering.obstacle_to_trial(@points, strength, session.pour.limits())
} else {
  none
}

fn is_open(minute: Int) -> Bool {
  @can_try and session.pour.minute() <= minute < clock.end_of_watch
}

fn earliest() -> Int? {
  if session.advice == :uncover { return session.pour.minute() }
  found = session.search.model.minute
  if session.search.progress == :found and is_open(found) { found } else { none }
}

pub fn pick(minute: Int) {
  if is_open(minute) { @picked_minute = minute }
}

pub fn clear() { @picked_minute = none }
