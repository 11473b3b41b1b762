// What a diary says about a pour. This is for proofs: a pour always agrees with its diary, which is
// why the diary and the steps still to come are all that has to be saved.
import ./clock { end_of_watch, handover }
import ./commands { Command, DiaryEntry, conditions_after, is_failed_after, limits_after, row_for }
import ./jobs { Job }
import ./limits { Limits }
import ./model { Model }
import ./plan { Plan, WaterStep }
import ./sensors { PerSensor, Sample, for_all_sensors, for_each_sensor, read_sensors }

// The foundation, its sensors, all that they've read and the limits that they read it under.
// Maturity and the counts of minutes follow from those.
pub spec data Course {
  model: Model,
  failed: PerSensor<Bool>,
  limits: Limits,
  minutes: List<Sample>,
  in_force: List<Limits>,
}

// Each entry was made at a step of the clock when it could be, and they're in order of time.
pub spec fn is_in_order(diary: [DiaryEntry]) -> Bool {
  every i, entry in diary {
    handover <= entry.minute <= end_of_watch
      and not entry.command.is_too_late(entry.minute)
      and entry.minute % clock.step == 0
      and (i == 0 or diary[i - 1].minute <= entry.minute)
  }
}

// The course of a job, from the limits that it began with, up to the diary's last entry.
pub spec fn played(job: Job, limits: Limits, diary: [DiaryEntry]) -> Course {
  last = diary.last() else return Course {
    model: Model(job),
    failed: for_all_sensors(false),
    limits,
    minutes: [],
    in_force: [],
  }

  played(job, limits, diary[..diary.size - 1]).until(last.minute).after(last.command)
}

pub spec fn Course.until(self, minute: Int) -> Course {
  decreases max(end_of_watch - @model.minute, 0)
  claim result.model.minute >= min(minute, end_of_watch)
  claim result.limits == @limits and result.model.minute >= @model.minute
  claim if @model.plan.is_empty() { result.model.plan.is_empty() }

  if @model.minute >= min(minute, end_of_watch) { self } else { @stepped().until(minute) }
}

pub spec fn Course.stepped(self) -> Course {
  require @model.minute < end_of_watch

  model = @model.next()
  sample = read_sensors(model.temperatures(), @failed)
  Course {
    ..self,
    model,
    minutes: @minutes + List.filled(clock.step, sample),
    in_force: @in_force + List.filled(clock.step, @limits),
  }
}

pub spec fn Course.after(self, command: Command) -> Course {
  if @model.minute < 0 or command.is_too_late(@model.minute) { return self }
  Course {
    ..self,
    model: Model {
      ..@model,
      conditions: conditions_after(command, @model.conditions, @model.minute),
    },
    failed: for_each_sensor(sensor => is_failed_after(command, sensor, @failed.at(sensor))),
    limits: limits_after(command, @limits),
  }
}

// The diary has the steps that have been taken, and says nothing of those still to come.
pub spec fn Course.without_plan(self) -> Course { Course { ..self, model: @model.without_plan() } }

// Pausing on the way makes no difference.
pub proof fn pauses_change_nothing(course: Course, pause: Int, minute: Int) {
  require pause <= minute
  decreases max(end_of_watch - course.model.minute, 0)
  claim identical(course.until(pause).until(minute), course.until(minute))

  if course.model.minute < min(pause, end_of_watch) {
    pauses_change_nothing(course.stepped(), pause, minute)
  }
}

// An entry that's replaced by the next one can be left out.
pub proof fn only_the_last_counts(
  job: Job,
  limits: Limits,
  diary: [DiaryEntry],
  entry: DiaryEntry,
) {
  claim identical(
    played(job, limits, diary + [entry]),
    played(job, limits, diary).until(entry.minute).after(entry.command),
  )
  claim if diary.last() is some(last) and entry.replaces(last) {
    identical(
      played(job, limits, diary[..diary.size - 1] + [entry]),
      played(job, limits, diary + [entry]),
    )
  }
}

// What the diary gains as the clock reaches a minute.
pub spec fn rows_at(minute: Int, planned: Plan) -> [DiaryEntry] {
  if planned.due_at(minute) is some(step) { [row_for(step)] } else { [] }
}

// A plan makes no difference until a step is due, and then does what that step's row says.
proof fn a_step_is_a_command(course: Course) {
  require 0 <= course.model.minute < end_of_watch

  spec unplanned = course.without_plan().stepped()
  claim identical(
    course.stepped().without_plan(),
    if course.model.plan.due_at(course.model.minute + clock.step) is some(step) {
      unplanned.after(:take_step(step.flow, step.water))
    } else {
      unplanned
    },
  )
}

// A diary that plays back to the present still does after a step of the clock.
pub proof fn the_diary_keeps_up(job: Job, limits: Limits, diary: [DiaryEntry], course: Course) {
  require 0 <= course.model.minute < end_of_watch
  require identical(course.without_plan(), played(job, limits, diary).until(course.model.minute))

  spec minute = course.model.minute + clock.step
  claim identical(
    course.stepped().without_plan(),
    played(job, limits, diary + rows_at(minute, course.model.plan)).until(minute),
  )

  a_step_is_a_command(course)
  pauses_change_nothing(played(job, limits, diary), course.model.minute, minute)
  if course.model.plan.due_at(minute) is some(step) {
    only_the_last_counts(job, limits, diary, row_for(step))
  }
}

// She runs the clock to a minute, and stops at the time of each step to move both sliders.
pub spec fn Course.by_hand(self, steps: [WaterStep], minute: Int) -> Course {
  if steps.is_empty() or steps[0].minute > minute { return @until(minute) }
  @until(steps[0].minute)
    .after(:set_flow(steps[0].flow))
    .after(:set_water(steps[0].water))
    .by_hand(steps[1..], minute)
}

// A plan gives the same concrete, settings and readings as moving the sliders by hand at its times.
pub proof fn a_plan_is_as_if_by_hand(course: Course, minute: Int) {
  require course.model.is_on_schedule() and course.model.minute >= 0 and minute % clock.step == 0
  decreases max(end_of_watch - course.model.minute, 0)
  claim identical(
    course.until(minute).without_plan(),
    course.without_plan().by_hand(course.model.plan.steps, minute),
  )

  if course.model.minute < min(minute, end_of_watch) {
    a_step_is_a_command(course)
    a_plan_is_as_if_by_hand(course.stepped(), minute)
  }
}
