// The pour that's on the page, the clock that runs it, and what's known of its future.
import storage
import widgets/dialog
import widgets/toasts
import ./rules/advice { advice_for }
import ./rules/clock
import ./rules/commands { Command }
import ./rules/forecast
import ./rules/jobs { Job }
import ./rules/limits { Finding }
import ./rules/maturity { has_kept_up }
import ./rules/model { Blankets, Model, stops_change_nothing }
import ./rules/plan { Plan }
import ./rules/pour { Pour }
import ./rules/saving { SavedPour }
import ./rules/suggestion { Suggestion }
import ./rules/uncovering { Search }
import ./sentences

// This many steps of the model fit comfortably between two frames.
pub const search_steps_a_frame = 800

pub table Speed | label: Str | hours_a_second: F64 {
  slow          | "1 h/s"    | 1.0
  medium        | "4 h/s"    | 4.0
  fast          | "12 h/s"   | 12.0
}

// Each tab has a pour of its own, so two tabs can try two plans. The one that was changed last
// outlives its tab, and a new tab starts from it.
live saved = storage.slot("pour", SavedPour {}, area: :tab)
live latest = storage.slot("latest-pour", SavedPour {})

pub var pour = saving.restore(@saved.found else @latest.value)
pub var is_running = false
pub var speed = Speed.medium

// Why the clock has just stopped. Any change to the pour could make that false, and so clears it.
var stopped_for: Text? = none

// The model as it was at the last change. The clock follows a forecast exactly, so one that's made
// from here stays true until the next change, and so does the search.
pub var last_changed = @pour.model
pub var search = @pour.start_search()

live last_forecast = forecast.forecast(@last_changed)
pub live outlook = forecast.still_ahead(@last_forecast, @pour.minute())
pub live coming_breach = forecast.breach_in(@outlook, @pour.limits())
pub live advice = advice_for(@pour)

// The forecast and the search are of the pour as it is now. No earliest time is shown during a gap.
spec fn is_up_to_date(pour: Pour, last_changed: Model, search: Search) -> Bool {
  identical(last_changed.as_of(pour.minute()), pour.model)
    and search.model.minute >= pour.minute()
    and if pour.do_sensors_work() { search.answer() == pour.earliest() }
}

// Every change to the pour ends with this, unless it's only time passing.
fn look_ahead() {
  claim identical(@pour, old @pour)
  claim is_up_to_date(@pour, @last_changed, @search) and @stopped_for is none

  @stopped_for = none
  @last_changed = @pour.model
  @search = @pour.start_search()
}

task search_ahead {
  loop {
    await until @search.progress == :testing and @pour.model.conditions.blankets > 0
    search_a_while()
    _ = await Window.next_frame()
  }
}

fn search_a_while() {
  claim if is_up_to_date(old @pour, old @last_changed, old @search) {
    is_up_to_date(@pour, @last_changed, @search)
  }

  @search.go_on(search_steps_a_frame)
}

task keep_saved {
  restart on saving.save(@pour)

  // A reload isn't a change, and mustn't replace what another tab has left behind.
  current = saving.save(@pour)
  if current == @saved.value { return }
  @saved.set(current)
  @latest.set(current)
}

pub fn start(job: Job) {
  claim @pour.model.job == job and @pour.limits() == old @pour.limits()
  claim @pour.first_limits == @pour.limits() and @pour.diary.is_empty()
  claim @pour.model.plan.is_empty()
  claim is_up_to_date(@pour, @last_changed, @search)

  @pour = Pour(job, @pour.limits())
  look_ahead()
}

pub fn apply(command: Command) {
  claim identical(@pour.course(), (old @pour).course().after(command))
  claim @pour.logbook.maturity == (old @pour).logbook.maturity
  claim if command is not :set_limits(_) { identical(@pour.logbook, (old @pour).logbook) }
  claim is_up_to_date(@pour, @last_changed, @search)

  @pour.apply(command)
  look_ahead()
}

// Returns false, and changes nothing, if a step isn't later than now.
pub fn set_plan(planned: Plan) -> Bool {
  claim result == planned.is_later_than(@pour.minute())
  claim identical(@pour.logbook, (old @pour).logbook) and @pour.diary == (old @pour).diary
  claim if result {
    identical(@pour.model, Model { ..(old @pour).model, plan: planned })
      and is_up_to_date(@pour, @last_changed, @search)
  } else {
    identical((@pour, @last_changed, @search), (old @pour, old @last_changed, old @search))
  }

  if not @pour.set_plan(planned) { return false }
  look_ahead()
  true
}

// The first temperature goes on the slider, and the steps replace her plan.
pub fn take_up(suggested: Suggestion) {
  claim if suggested.is_for(old @pour) and not @pour.is_over() {
    identical(@pour.model, suggested.model) and @pour.limits() == suggested.limits
  }

  claim is_up_to_date(@pour, @last_changed, @search)

  apply(:set_water(suggested.model.conditions.water))
  _ = set_plan(suggested.model.plan)
}

pub fn lay_blanket() { set_blankets(@pour.model.conditions.blankets + 1) }

// She can go against the advice, but not by accident.
pub action lift_blanket() {
  skip if running

  left = @pour.model.conditions.blankets - 1
  if left == 0 and objection() is some(reason) {
    pause()
    is_sure = await dialog.confirm(
      "Uncover against the advice?",
      detail: reason,
      accept: "Uncover anyway",
      is_destructive: true,
    )
    if not is_sure { return }
  }

  set_blankets(left)
}

fn objection() -> Text? {
  match @advice {
    :keep_covered(obstacle) => sentences.why_keep_covered(obstacle, @pour.limits())
    :repair_sensors => sentences.why_no_advice
    :uncover | :already_uncovered | :too_late => none
  }
}

fn set_blankets(count: Int) {
  if Blankets.of(count) is some(blankets) { apply(:set_blankets(blankets)) }
}

pub fn set_speed(chosen: Speed) { @speed = chosen }

pub fn pause() { @is_running = false }

pub fn toggle_clock() { @is_running = not @is_running and not @pour.is_over() }

// This stops early, and pauses the clock, at anything that she would want to act on.
pub fn run_until(minute: Int) {
  @stopped_for = step_until(minute)
  if @stopped_for is not none or @pour.is_over() { pause() }
}

// Only a toast that has a button goes away when its task is stopped.
task announce_stop {
  restart on @stopped_for

  reason = @stopped_for else return
  _ = await toasts.show_with_button("Stopped: {reason}.", "OK", duration: 5s)
  @stopped_for = none
}

// Returns the reason, if it stops early. A search that the clock has passed is started again.
fn step_until(minute: Int) -> Text? {
  spec was_up_to_date = is_up_to_date(old @pour, old @last_changed, old @search)
  claim if was_up_to_date { is_up_to_date(@pour, @last_changed, @search) }

  // Running the clock takes no maturity away, and changes neither her limits nor the record so far.
  claim has_kept_up(@pour.logbook.maturity, (old @pour).logbook.maturity)
  claim @pour.logbook.minutes.starts_with((old @pour).logbook.minutes)
  claim @pour.limits() == old @pour.limits() and @pour.failed == old @pour.failed

  var alert: Text? = none
  while alert is none and @pour.minute() < minute and not @pour.is_over() {
    invariant if was_up_to_date {
      identical(@last_changed.as_of(@pour.minute()), @pour.model)
        and if @pour.do_sensors_work() and @search.model.minute >= @pour.minute() {
          @search.answer() == @pour.earliest()
        }
    }

    alert = step()
  }

  if @search.model.minute < @pour.minute() { @search = @pour.start_search() }
  alert
}

// Takes one step, and returns a reason to stop there if there is one.
fn step() -> Text? {
  claim @pour.minute() == old @pour.minute() + clock.step and @pour.failed == old @pour.failed
  claim if identical(@last_changed.as_of(old @pour.minute()), old @pour.model) {
    identical(@last_changed.as_of(@pour.minute()), @pour.model)
  }

  claim if @pour.do_sensors_work() and old @pour.earliest() != old @pour.minute() {
    @pour.earliest() == old @pour.earliest()
  }

  // Working out the advice is slow, and the search has ruled out every time before its own.
  may_become_ready = @search.model.minute <= @pour.minute() + clock.step and @advice != :uncover
  before = @pour.finding()
  proof stops_change_nothing(@last_changed, @pour.minute(), @pour.minute() + clock.step)
  @pour.step()
  reason_to_stop(before, may_become_ready)
}

// A limit is broken that wasn't before, or uncovering has just come to be advised.
fn reason_to_stop(before: Finding, may_become_ready: Bool) -> Text? {
  after = @pour.finding()
  if after.is_worse_than(before) { return sentences.breaches(after, @pour.limits()) }
  if may_become_ready and @advice == :uncover { "it's ready to uncover" } else { none }
}

task run_clock {
  run while @is_running

  var last_frame: F64? = none, minutes_owed = 0.0
  loop {
    // She can change the pour between two frames, and that too can be a reason to stop.
    before = @pour.finding()
    was_ready = @advice == :uncover
    now = await Window.next_frame()
    if reason_to_stop(before, not was_ready) is some(reason) {
      @stopped_for = reason
      pause()
      return
    }

    // A hidden tab gets no frames, so a long wait counts as a short one.
    seconds = min(now - (last_frame else now), 250.0) / 1000.0
    last_frame = now
    minutes_owed += seconds * @speed.hours_a_second * F64(clock.hour)
    minutes = minutes_owed.to_int_clamped() / clock.step * clock.step
    minutes_owed -= F64(minutes)
    if minutes > 0 { run_until(@pour.minute() + minutes) }
  }
}
