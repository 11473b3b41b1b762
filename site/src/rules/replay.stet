// What a diary says about a pour. This is for proofs: a pour always agrees with its diary, which is
// why the diary is all that has to be saved.
import ./clock { end_of_watch, handover }
import ./commands { Command, DiaryEntry, conditions_after, is_failed_after }
import ./jobs { Job }
import ./model { Model }
import ./sensors { PerSensor, Sample, for_all_sensors, for_each_sensor, read_sensors }

// The foundation, its sensors and all that they've read. Maturity and gaps follow from the
// readings.
pub spec data Course { model: Model, failed: PerSensor<Bool>, minutes: List<Sample> }

// Each entry was made at a step of the clock during her watch, and they're in order of time.
pub spec fn is_in_order(diary: [DiaryEntry]) -> Bool {
  every i, entry in diary {
    handover <= entry.minute < end_of_watch
      and entry.minute % clock.step == 0
      and (i == 0 or diary[i - 1].minute <= entry.minute)
  }
}

// The course of a job up to the diary's last entry.
pub spec fn played(job: Job, diary: [DiaryEntry]) -> Course {
  last = diary.last()
    else return Course { model: Model(job), failed: for_all_sensors(false), minutes: [] }

  played(job, diary[..diary.size - 1]).until(last.minute).after(last.command)
}

pub spec fn Course.until(self, minute: Int) -> Course {
  decreases max(end_of_watch - @model.minute, 0)
  claim result.model.minute >= min(minute, end_of_watch)

  if @model.minute >= min(minute, end_of_watch) { self } else { @stepped().until(minute) }
}

pub spec fn Course.stepped(self) -> Course {
  require @model.minute < end_of_watch

  model = @model.next()
  sample = read_sensors(model.temperatures(), @failed)
  Course { model, failed: @failed, minutes: @minutes + List.filled(clock.step, sample) }
}

pub spec fn Course.after(self, command: Command) -> Course {
  if not (0 <= @model.minute < end_of_watch) { return self }
  Course {
    model: Model {
      ..@model,
      conditions: conditions_after(command, @model.conditions, @model.minute),
    },
    failed: for_each_sensor(sensor => is_failed_after(command, sensor, @failed.at(sensor))),
    minutes: @minutes,
  }
}

// Pausing on the way makes no difference.
pub proof fn pauses_change_nothing(course: Course, pause: Int, minute: Int) {
  require pause <= minute
  decreases max(end_of_watch - course.model.minute, 0)
  claim identical(course.until(pause).until(minute), course.until(minute))

  if course.model.minute < min(pause, end_of_watch) {
    pauses_change_nothing(course.stepped(), pause, minute)
  }
}

// An entry that's replaced by the next one can be left out.
pub proof fn only_the_last_counts(job: Job, diary: [DiaryEntry], entry: DiaryEntry) {
  claim identical(
    played(job, diary + [entry]),
    played(job, diary).until(entry.minute).after(entry.command),
  )
  claim if diary.last() is some(last) and entry.replaces(last) {
    identical(played(job, diary[..diary.size - 1] + [entry]), played(job, diary + [entry]))
  }
}
