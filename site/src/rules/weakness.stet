// The times that the concrete was uncovered before it had the strength that was needed. They follow
// from the diary and the readings, so nothing more has to be saved.
import ./commands { Command, DiaryEntry, limits_after }
import ./jobs { Job }
import ./limits { Limits, StrengthLimit }
import ./maturity { Maturity, Totals, earned }
import ./pour { Pour, carried_on }
import ./replay { played }
import ./saving { a_reload_loses_nothing, restore, save }
import ./sensors { Sample }

// `strength` is the weakest at that minute, in tenths of a megapascal.
pub data WeakUncovering { minute: Int, strength: Int, needed: StrengthLimit }

// One for each row of the diary, which is none unless that row uncovered weak concrete.
pub fn weakness_by_row(pour: Pour) -> List<WeakUncovering?> {
  claim result.size == pour.diary.size
  claim every row, found in result { describes(found, row, pour) }

  var by_row = List<WeakUncovering?>(), limits = pour.first_limits
  var maturity = Maturity(), counted = 0
  for row, entry in pour.diary {
    invariant by_row.size == row and every done, found in by_row { describes(found, done, pour) }
    invariant limits == limits_set_by(pour.diary[..row], pour.first_limits)
    invariant 0 <= counted <= pour.logbook.minutes.size
    invariant maturity.totals() == totals_of(pour.logbook.minutes[..counted])

    var found: WeakUncovering? = none
    if entry.command == :set_blankets(0) {
      for sample in pour.logbook.minutes[counted..entry.minute] { maturity.add_minute(sample) }
      counted = entry.minute
      strength = maturity.weakest_strength()
      if not limits.is_strong_enough(strength) {
        found = WeakUncovering { minute: entry.minute, strength, needed: limits.strength }
      }
    }

    by_row.push(found)
    if entry.command is :set_limits(chosen) { limits = chosen }
  }

  by_row
}

// The one that the report names.
pub fn first_weak_uncovering(pour: Pour) -> WeakUncovering? {
  spec by_row = weakness_by_row(pour)
  claim (result is none) == by_row.all(found => found is none)
  claim result is none or any row, found in by_row {
    found == result and by_row[..row].all(earlier => earlier is none)
  }

  try weakness_by_row(pour).first_where(found => found is not none)
}

// A row goes by the minutes that were logged before it, and by the limits that were set before it.
spec fn describes(found: WeakUncovering?, row: Int, pour: Pour) -> Bool {
  entry = pour.diary[row]
  if entry.command != :set_blankets(0) { return found is none }
  strength = totals_of(pour.logbook.minutes[..entry.minute]).weakest_strength()
  needed = limits_set_by(pour.diary[..row], pour.first_limits).strength
  says(found, entry.minute, strength, needed)
}

spec fn says(found: WeakUncovering?, minute: Int, strength: Int, needed: Int) -> Bool {
  weak = found else return strength >= needed * 10
  strength < needed * 10
    and weak.minute == minute
    and weak.strength == strength
    and weak.needed == needed
}

spec fn limits_set_by(diary: [DiaryEntry], first: Limits) -> Limits {
  last = diary.last() else return first
  limits_after(last.command, limits_set_by(diary[..diary.size - 1], first))
}

spec fn totals_of(minutes: [Sample]) -> Totals {
  Totals {
    core: minutes.sum(sample => earned(sample.core)),
    top: minutes.sum(sample => earned(sample.top)),
    side: minutes.sum(sample => earned(sample.side)),
    pipe: minutes.sum(sample => earned(sample.pipe)),
  }
}

// Uncovering adds a row, which is marked exactly when the strength that she sees then is less than
// her limits ask for then.
pub proof fn a_weak_uncovering_shows(pour: Pour) {
  require pour.follows_its_diary() and pour.model.conditions.blankets > 0 and not pour.is_over()

  spec strength = pour.logbook.maturity.weakest_strength()
  spec bare = carried_on(pour, :set_blankets(0), pour.minute())
  claim bare.diary == pour.diary + [DiaryEntry { minute: pour.minute(), command: :set_blankets(0) }]
  claim if weakness_by_row(bare) returns by_row {
    says(by_row[pour.diary.size], pour.minute(), strength, pour.limits().strength)
  }

  the_diary_has_her_limits(pour.model.job, pour.first_limits, pour.diary)
}

// The harm of signing a record that has lost the trace: by a command such as new limits, by the
// clock running on, or by a reload.
pub proof fn a_weak_uncovering_stands(pour: Pour, row: Int, command: Command, minute: Int) {
  require pour.follows_its_diary() and 0 <= row < pour.diary.size
  require pour.diary[row].command == :set_blankets(0)

  spec later = carried_on(pour, command, minute)
  spec reloaded = restore(save(later))
  claim if weakness_by_row(pour) returns before {
    if weakness_by_row(later) returns after { after[row] == before[row] }
  }

  claim if weakness_by_row(pour) returns before {
    if weakness_by_row(reloaded) returns after { after[row] == before[row] }
  }

  a_reload_loses_nothing(later)
}

proof fn the_diary_has_her_limits(job: Job, first: Limits, diary: [DiaryEntry]) {
  claim played(job, first, diary).limits == limits_set_by(diary, first)
  claim played(job, first, diary).model.minute >= 0

  if not diary.is_empty() {
    the_diary_has_her_limits(job, first, diary[..diary.size - 1])
  }
}
