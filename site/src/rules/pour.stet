// One pour as the consultant knows it: the foundation, its logbook and all that she has done to it.
import ./clock { end_of_watch, handover }
import ./commands { Command, DiaryEntry, conditions_after, is_failed_after, limits_after, row_for }
import ./forecast { Point, expected_sample, point_of, points_from, stays_within }
import ./jobs { Job }
import ./limits { Finding, Limits, judge, keeps_limits }
import ./logbook { Logbook }
import ./maturity { Totals, has_kept_up }
import ./model { Model }
import ./plan { Plan }
import ./replay { Course, is_in_order, only_the_last_counts, played, rows_at, the_diary_keeps_up }
import ./sensors { PerSensor, Sample, Sensor, for_all_sensors, for_each_sensor, read_sensors }
import ./uncovering { Search, earliest_ready, totals_at }
import ./weather { ColdNight }

pub type Pour {
  pub readonly model: Model,
  pub readonly failed: PerSensor<Bool> = for_all_sensors(false),
  pub readonly logbook: Logbook,
  pub readonly history: List<Point>,
  pub readonly diary: List<DiaryEntry> = [],

  // The limits that it began with. The diary has each change to them.
  pub readonly first_limits: Limits,
}
  // No minute is left out of the logbook.
  claim @logbook.minutes.size == @model.minute and @model.minute <= end_of_watch

  // No step of the plan is missed.
  claim @model.is_on_schedule()

  // The charts and the report show the logbook's readings: each minute has the one that ends its
  // step.
  claim @model.minute == (@history.size - 1) * clock.step
  claim every i, point in @history { point.minute == i * clock.step }
  claim every minute, sample in @logbook.minutes {
    sample == @history[minute / clock.step + 1].sample
  }

  // The water's line ends at what's flowing now.
  claim @history[@history.size - 1].water == @model.conditions.flowing_water()

  // Nothing that's done to a pour takes its maturity down, or changes what has been logged.
  claim every method { has_kept_up(@logbook.maturity, old @logbook.maturity) }
  claim every method { @logbook.minutes.starts_with(old @logbook.minutes) }
  claim every method { @logbook.in_force.starts_with(old @logbook.in_force) }
  claim every method { @first_limits == old @first_limits }

  // The diary never loses an uncovering, or any row before one.
  claim every method {
    every row, entry in old @diary {
      if entry.command == :set_blankets(0) { @diary.starts_with((old @diary)[..row + 1]) }
    }
  }

  // Nothing is done to a pour that the diary doesn't account for.
  claim every pub method {
    if old @follows_its_diary() { @follows_its_diary() }
  }

pub spec fn Pour.course(self) -> Course {
  Course {
    model: @model,
    failed: @failed,
    limits: @logbook.limits,
    minutes: @logbook.minutes,
    in_force: @logbook.in_force,
  }
}

// It has been handed over, and apart from its plan is just what playing its diary would give.
pub spec fn Pour.follows_its_diary(self) -> Bool {
  @model.minute >= handover
    and @diary.all(entry => handover <= entry.minute <= @model.minute)
    and is_in_order(@diary)
    and identical(
      @course().without_plan(),
      played(@model.job, @first_limits, @diary).until(@model.minute),
    )
}

// The pour as the night shift hands it over.
pub fn Pour.new(job: Job, limits: Limits) -> Pour {
  claim result.model.job == job and result.limits() == limits and result.minute() == handover
  claim result.failed == for_all_sensors(false) and result.diary.is_empty()
  claim result.first_limits == limits and result.logbook.in_force.all(it => it == limits)
  claim result.follows_its_diary() and result.model.plan.is_empty()

  model = Model(job)
  var pour = Pour {
    model,
    logbook: Logbook(limits),
    history: [point_of(model, for_all_sensors(false))],
    first_limits: limits,
  }

  pour.run_until(handover)
  pour
}

pub fn Pour.minute(self) -> Int { @model.minute }

pub fn Pour.limits(self) -> Limits { @logbook.limits }

pub fn Pour.is_over(self) -> Bool { @model.minute >= end_of_watch }

pub spec fn Pour.do_sensors_work(self) -> Bool {
  every sensor: Sensor { not @failed.at(sensor) }
}

pub fn Pour.sample(self) -> Sample { read_sensors(@model.temperatures(), @failed) }

pub fn Pour.finding(self) -> Finding {
  // The present is never called within limits while a sensor is out.
  claim (result.verdict() == :gap) == not @do_sensors_work()
  claim (result.verdict() == :within)
    == (@do_sensors_work() and keeps_limits(expected_sample(@model), @logbook.limits))

  judge(@sample(), @limits())
}

// Moves the clock on by one step. Each minute of it is logged with the step's reading.
pub fn Pour.step(edit self) {
  require not @is_over()
  claim @model.minute == old @model.minute + clock.step
  claim identical(@model, (old @model).next())
  claim identical(@course(), (old @course()).stepped())
  claim @failed == old @failed and @limits() == old @limits()

  // A step of the plan gets one row, even if it changes nothing.
  claim @diary == old @diary + rows_at(@model.minute, old @model.plan)
  claim @diary_and_plan() == old @diary_and_plan()

  // A failed sensor logs no reading, and a working one logs its temperature at the end of the step.
  claim every sample in @logbook.minutes[old @model.minute..] {
    every sensor: Sensor {
      sample.at(sensor)
        == if @failed.at(sensor) { none } else { some(@model.temperatures().at(sensor)) }
    }
  }

  // The limits in force for those minutes are the ones that are set now.
  claim @logbook.in_force == old @logbook.in_force + List.filled(clock.step, @limits())

  // A forecast is kept to: if it was clean, this step logs no breach, and it's still clean.
  claim if stays_within(old @model, old @limits()) {
    stays_within(@model, @limits()) and @logbook.tally.outside == old @logbook.tally.outside
  }

  claim if @do_sensors_work() { @logbook.tally.gap == old @logbook.tally.gap }
  claim @logbook.maturity.totals() == (old @logbook.maturity).totals().after(clock.step, @sample())

  // Time passing doesn't move the earliest time to uncover, until that has gone by.
  claim if @do_sensors_work() and old @earliest() != old @model.minute {
    @earliest() == old @earliest()
  }

  proof if old @follows_its_diary() {
    the_diary_keeps_up(@model.job, @first_limits, @diary, @course())
  }

  due = @model.plan.due_at(@model.minute + clock.step)
  @model.advance()
  if due is some(taken) { @diary.push(row_for(taken)) }
  point = point_of(@model, @failed)
  @history.push(point)
  @logbook.add_minutes(clock.step, point.sample)
}

// The diary as it would be once every step had been taken.
spec fn Pour.diary_and_plan(self) -> [DiaryEntry] {
  @diary + @model.plan.steps.map(it => row_for(it))
}

pub fn Pour.run_until(edit self, minute: Int) {
  claim identical(@model, (old @model).as_of(min(minute, end_of_watch)))
  claim identical(@course(), (old @course()).until(minute))
  claim @failed == old @failed and @limits() == old @limits()

  // The diary gains the rows of the steps that leave the plan, and no others.
  claim @diary_and_plan() == old @diary_and_plan()
  claim if stays_within(old @model, old @limits()) {
    stays_within(@model, @limits()) and @logbook.tally.outside == old @logbook.tally.outside
  }

  claim if @do_sensors_work() { @logbook.tally.gap == old @logbook.tally.gap }
  claim if @do_sensors_work()
      and not (old @earliest() is some(earliest) and earliest < @model.minute) {
    @earliest() == old @earliest()
  }

  // While every sensor works, the maturity grows just as it was forecast to.
  claim if @do_sensors_work() and minute <= end_of_watch {
    @logbook.maturity.totals() == old @totals_forecast_for(minute)
  }

  while @model.minute < minute and not @is_over() {
    invariant if @do_sensors_work() {
      @totals_forecast_for(minute) == old @totals_forecast_for(minute)
    }

    @step()
  }
}

spec fn Pour.totals_forecast_for(self, minute: Int) -> Totals {
  totals_at(minute, points_from(@model), @logbook.maturity.totals())
}

// A command that would change nothing, or that comes too late, is ignored.
pub fn Pour.apply(edit self, command: Command) {
  claim identical(@course(), (old @course()).after(command))
  claim @limits() == limits_after(command, old @limits())
  claim if old @is_over() and command is not :set_limits(_) { identical(self, old self) }
  claim if not old @is_over() {
    @model.conditions == conditions_after(command, old @model.conditions, @model.minute)
      and every sensor: Sensor {
        @failed.at(sensor) == is_failed_after(command, sensor, (old @failed).at(sensor))
      }
  }

  // No command touches the concrete, the clock or the record, which new limits only judge again.
  claim identical(@model, Model { ..old @model, conditions: @model.conditions })
  claim @history == with_present_water(old @history, @model)
  claim @logbook.maturity == old @logbook.maturity
  claim @logbook.minutes == old @logbook.minutes and @logbook.in_force == old @logbook.in_force
  claim if command is :set_limits(_) {
    identical(@model, old @model) and @failed == old @failed
  } else {
    identical(@logbook, old @logbook)
  }

  // Each change of limits gets a row of its own, which no later command takes away.
  claim if command is :set_limits(limits) {
    @diary
      == old @diary
        + if limits == old @limits() { [] } else { [DiaryEntry { minute: @model.minute, command }] }
  }

  claim every i, entry in old @diary {
    if entry.command is :set_limits(_) { @diary.get(i) == entry }
  }

  if command.is_too_late(@model.minute) { return }
  before = (@model.conditions, @failed, @limits())
  @carry_out(command)
  if (@model.conditions, @failed, @limits()) == before { return }

  entry = DiaryEntry { minute: @model.minute, command }

  // Leaving out the entry that this one replaces doesn't change what the diary plays back.
  proof if old @follows_its_diary() {
    only_the_last_counts(@model.job, @first_limits, @diary, entry)
  }

  if @diary.last() is some(last) and entry.replaces(last) { _ = @diary.pop() }
  @diary.push(entry)
}

// This is how a saved diary is played again. `apply` would drop the row for a slider that was
// dragged back to where it began, since that changes nothing.
pub fn Pour.redo(edit self, command: Command) {
  claim identical(@course(), (old @course()).after(command))
  claim if not command.is_too_late(@model.minute) {
    @diary == old @diary + [DiaryEntry { minute: @model.minute, command }]
  }

  if command.is_too_late(@model.minute) { return }
  @carry_out(command)
  @diary.push(DiaryEntry { minute: @model.minute, command })
}

fn Pour.carry_out(edit self, command: Command) {
  claim if not command.is_too_late(@model.minute) {
    identical(@course(), (old @course()).after(command))
  }

  claim @history == with_present_water(old @history, @model) and @diary == old @diary
  claim @logbook.maturity == old @logbook.maturity
  claim if command is not :set_limits(_) { identical(@logbook, old @logbook) }

  has_night_begun = @coming_cold_night() is some(night) and night.from <= @model.minute
  edit conditions = @model.conditions
  match command {
    :set_blankets(count) => conditions.blankets = count
    :set_flow(flow) => conditions.flow = flow
    :set_water(degrees) => conditions.water = degrees
    :take_step(flow, degrees) => (conditions.flow, conditions.water) = (flow, degrees)
    :fail_pump => conditions.has_pump_failed = true
    :repair_pump => conditions.has_pump_failed = false
    :bring_cold_night | :call_off_cold_night if has_night_begun => {}
    :bring_cold_night => conditions.cold_night = ColdNight.next_after(@model.minute)
    :call_off_cold_night => conditions.cold_night = none
    :fail_sensor(sensor) => @failed = for_each_sensor(other => other == sensor or @failed.at(other))
    :repair_sensor(sensor) =>
      @failed = for_each_sensor(other => other != sensor and @failed.at(other))
    :set_limits(limits) => @logbook = @logbook.with_limits(limits)
  }

  // This way a change by hand is drawn from the same moment as a step of the plan.
  @history[@history.size - 1].water = @model.conditions.flowing_water()
}

// All that a command can change in the history is the water at its last point.
spec fn with_present_water(history: [Point], now: Model) -> [Point] {
  present = history.last() else return []
  history[..history.size - 1] + [Point { ..present, water: now.conditions.flowing_water() }]
}

// Returns false, and changes nothing, if a step isn't later than now.
pub fn Pour.set_plan(edit self, planned: Plan) -> Bool {
  claim result == planned.steps.all(it => it.minute > @model.minute)
  claim if not result { identical(self, old self) }

  // Only the plan changes, so the diary gets no row.
  claim if result { identical(@model, Model { ..old @model, plan: planned }) }
  claim @diary == old @diary and @history == old @history and @failed == old @failed
  claim identical(@logbook, old @logbook)

  if not planned.is_later_than(@model.minute) { return false }
  @model.plan = planned
  true
}

// The cold night that's on its way or has begun, if it isn't over yet.
pub fn Pour.coming_cold_night(self) -> ColdNight? {
  night = try @model.conditions.cold_night
  if @model.minute < night.to() { night } else { none }
}

// When the last blanket came off, unless one has been laid since.
pub fn Pour.uncovered_since(self) -> Int? {
  if @model.conditions.blankets > 0 { return none }
  @diary.last_where(entry => entry.command == :set_blankets(0))?.minute
}

// The earliest time to uncover, by her limits and the maturity that has been logged.
pub spec fn Pour.earliest(self) -> Int? {
  earliest_ready(@model, @logbook.maturity.totals(), @logbook.limits)
}

pub fn Pour.start_search(self) -> Search {
  claim result.answer() == @earliest() and result.model.minute == @model.minute

  Search(@model, @logbook.maturity, @limits())
}
