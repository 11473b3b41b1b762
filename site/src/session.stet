// The pour that's on the page, and the clock that runs it.
import ./rules/clock
import ./rules/commands { Command }
import ./rules/limits { Limits }
import ./rules/model { Blankets }
import ./rules/pour { Pour }

pub table Speed | label: Str | hours_a_second: F64 {
  slow          | "1 h/s"    | 1.0
  medium        | "4 h/s"    | 4.0
  fast          | "12 h/s"   | 12.0
}

pub var pour = Pour(:spring, Limits {})
pub var is_running = false
pub var speed = Speed.medium

pub fn apply(command: Command) { @pour.apply(command) }

pub fn lay_blanket() { set_blankets(@pour.model.conditions.blankets + 1) }

pub fn lift_blanket() { set_blankets(@pour.model.conditions.blankets - 1) }

fn set_blankets(count: Int) {
  if Blankets.of(count) is some(blankets) { apply(:set_blankets(blankets)) }
}

pub fn set_speed(chosen: Speed) { @speed = chosen }

pub fn toggle_clock() { @is_running = not @is_running and not @pour.is_over() }

pub fn run_until(minute: Int) {
  @pour.run_until(minute)
  if @pour.is_over() { @is_running = false }
}

task run_clock {
  run while @is_running

  var last_frame = await Window.next_frame(), minutes_owed = 0.0
  loop {
    now = await Window.next_frame()

    // A hidden tab gets no frames, so a long wait counts as a short one.
    seconds = min(now - last_frame, 250.0) / 1000.0
    last_frame = now
    minutes_owed += seconds * @speed.hours_a_second * F64(clock.hour)
    minutes = minutes_owed.to_int_clamped() / clock.step * clock.step
    minutes_owed -= F64(minutes)
    if minutes > 0 { run_until(@pour.minute() + minutes) }
  }
}
