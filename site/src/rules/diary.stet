// The diary's rows, which mark each time that the concrete was uncovered before it had the strength
// that was needed. They follow from the entries and the readings, so nothing more has to be saved.
import ./commands { Command, DiaryEntry, limits_after }
import ./jobs { Job }
import ./limits { Limits, StrengthLimit }
import ./maturity { Maturity, Totals, earned }
import ./pour { Pour }
import ./replay { played }
import ./saving { a_reload_loses_nothing, restore, save }
import ./sensors { Sample }
import ./what_if { carried_on }

// `strength` is the weakest at that minute, in tenths of a megapascal.
pub data WeakUncovering { minute: Int, strength: Int, needed: StrengthLimit }

// An entry with all that's needed to put it into words. `limits` are those that were set before it,
// and `weakness` is none unless it uncovered weak concrete.
pub data DiaryRow { entry: DiaryEntry, limits: Limits, weakness: WeakUncovering? }

// All that the rows follow from. It stays the same as the clock runs, so the page needn't work them
// out again at each step.
pub data Diary { entries: List<DiaryEntry>, first_limits: Limits, minutes: List<Sample> }

// No row needs the minutes that were logged after the last uncovering.
pub fn Diary.new(pour: Pour) -> Diary {
  claim result.entries == pour.diary and result.first_limits == pour.first_limits
  claim pour.logbook.minutes.starts_with(result.minutes)
  claim every entry in pour.diary {
    if entry.command == :set_blankets(0) { entry.minute <= result.minutes.size }
  }

  var needed = 0
  for entry in pour.diary {
    if entry.command == :set_blankets(0) { needed = max(needed, entry.minute) }
  }

  Diary {
    entries: pour.diary,
    first_limits: pour.first_limits,
    minutes: pour.logbook.minutes[..needed],
  }
}

// One for each entry, oldest first.
pub fn Diary.rows(self) -> List<DiaryRow> {
  claim result.size == @entries.size
  claim every position, row in result { is_row_for_entry(row, position, self) }

  var rows = List<DiaryRow>(), limits = @first_limits
  var maturity = Maturity(), counted = 0
  for position, entry in @entries {
    invariant rows.size == position
    invariant every done, row in rows { is_row_for_entry(row, done, self) }
    invariant limits == limits_set_by(@entries[..position], @first_limits)
    invariant 0 <= counted <= @minutes.size
    invariant maturity.totals() == totals_of(@minutes[..counted])

    var weakness: WeakUncovering? = none
    if entry.command == :set_blankets(0) {
      for sample in @minutes[counted..entry.minute] { maturity.add_minute(sample) }
      counted = entry.minute
      strength = maturity.weakest_strength()
      if not limits.is_strong_enough(strength) {
        weakness = WeakUncovering { minute: entry.minute, strength, needed: limits.strength }
      }
    }

    rows.push(DiaryRow { entry, limits, weakness })
    if entry.command is :set_limits(chosen) { limits = chosen }
  }

  rows
}

// The one that the report names.
pub fn first_weak_uncovering(pour: Pour) -> WeakUncovering? {
  spec rows = Diary(pour).rows()
  claim (result is none) == rows.all(row => row.weakness is none)
  claim result is none or any position, row in rows {
    row.weakness == result and rows[..position].all(earlier => earlier.weakness is none)
  }

  first = try Diary(pour).rows().first_where(row => row.weakness is not none)
  first.weakness
}

// A row goes by the minutes that were logged before it, and by the limits that were set before it.
spec fn is_row_for_entry(row: DiaryRow, position: Int, diary: Diary) -> Bool {
  entry = diary.entries[position]
  limits = limits_set_by(diary.entries[..position], diary.first_limits)
  if row.entry != entry or row.limits != limits { return false }
  if entry.command != :set_blankets(0) { return row.weakness is none }
  strength = totals_of(diary.minutes[..entry.minute]).weakest_strength()
  is_marked_just_if_weak(row, entry.minute, strength, limits.strength)
}

// The row is marked exactly when the strength is less than what's needed, and with these figures.
spec fn is_marked_just_if_weak(row: DiaryRow, minute: Int, strength: Int, needed: Int) -> Bool {
  weak = row.weakness else return strength >= needed * 10
  strength < needed * 10
    and weak.minute == minute
    and weak.strength == strength
    and weak.needed == needed
}

spec fn limits_set_by(diary: [DiaryEntry], first: Limits) -> Limits {
  last = diary.last() else return first
  limits_after(last.command, limits_set_by(diary[..diary.size - 1], first))
}

spec fn totals_of(minutes: [Sample]) -> Totals {
  Totals {
    core: minutes.sum(sample => earned(sample.core)),
    top: minutes.sum(sample => earned(sample.top)),
    side: minutes.sum(sample => earned(sample.side)),
    pipe: minutes.sum(sample => earned(sample.pipe)),
  }
}

// Uncovering adds a row, which is marked exactly when the strength that she sees then is less than
// her limits ask for then.
pub proof fn a_weak_uncovering_shows(pour: Pour) {
  require pour.follows_its_diary() and pour.model.conditions.blankets > 0 and not pour.is_over()

  spec strength = pour.logbook.maturity.weakest_strength()
  spec bare = carried_on(pour, :set_blankets(0), pour.minute())
  claim bare.diary == pour.diary + [DiaryEntry { minute: pour.minute(), command: :set_blankets(0) }]
  claim if Diary(bare).rows() returns rows {
    is_marked_just_if_weak(rows[pour.diary.size], pour.minute(), strength, pour.limits().strength)
  }

  the_diary_has_her_limits(pour.model.job, pour.first_limits, pour.diary)
}

// The harm of signing a record that has lost the trace: by a command such as new limits, by the
// clock running on, or by a reload.
pub proof fn a_weak_uncovering_stands(pour: Pour, row: Int, command: Command, minute: Int) {
  require pour.follows_its_diary() and 0 <= row < pour.diary.size
  require pour.diary[row].command == :set_blankets(0)

  spec later = carried_on(pour, command, minute)
  spec reloaded = restore(save(later))
  claim if Diary(pour).rows() returns before {
    if Diary(later).rows() returns after { after[row] == before[row] }
  }

  claim if Diary(pour).rows() returns before {
    if Diary(reloaded).rows() returns after { after[row] == before[row] }
  }

  a_reload_loses_nothing(later)
}

proof fn the_diary_has_her_limits(job: Job, first: Limits, diary: [DiaryEntry]) {
  claim played(job, first, diary).limits == limits_set_by(diary, first)
  claim played(job, first, diary).model.minute >= 0

  if not diary.is_empty() {
    the_diary_has_her_limits(job, first, diary[..diary.size - 1])
  }
}
