import ./clock
import ./commands { Command }

type Hours = Int where 0 <= it <= 2

test "a pour that's saved and restored has the same readings, settings and logbook" (
  job: Job,
  limits: Limits,
  moves: List<(Hours, Command)>,
) {
  set_time_limit(120s)
  var pour = Pour(job, Limits {})
  for (hours, command) in moves {
    pour.apply(command)
    pour.run_until(pour.minute() + hours * clock.hour)
  }

  pour.set_limits(limits)
  restored = restore(json.decode<SavedPour>(json.encode(save(pour))))
  expect restored.model == pour.model and restored.failed == pour.failed
  expect restored.history == pour.history and restored.logbook == pour.logbook
}

test "times that make no sense still restore a pour" {
  minute = each(-5, 7, Int.max_value())
  pour = restore(SavedPour { minute, diary: [DiaryEntry { minute, command: :bring_cold_night }] })
  expect clock.handover <= pour.minute() <= clock.end_of_watch
}
