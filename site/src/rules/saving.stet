// What's kept of a pour across a reload. The model is deterministic, so playing the diary again
// gives back every reading.
import json { Json }
import ./clock { handover }
import ./commands { DiaryEntry }
import ./jobs { Job }
import ./limits { Limits }
import ./plan { Plan }
import ./pour { Pour }
import ./replay { is_in_order, pauses_change_nothing, played }

pub data SavedPour {
  job: Job = :spring,

  // The limits that the pour began with. The diary has each change to them.
  limits: Limits = Limits {},
  minute: Int = 0,
  diary: List<DiaryEntry> = [],

  // The steps still to come. The diary has those that have been taken.
  plan: Plan = Plan(),
}

pub SavedPour is Json

pub fn save(pour: Pour) -> SavedPour {
  SavedPour {
    job: pour.model.job,
    limits: pour.first_limits,
    minute: pour.minute(),
    diary: pour.diary,
    plan: pour.model.plan,
  }
}

pub fn restore(saved: SavedPour) -> Pour {
  spec is_after_handover = saved.minute >= handover and saved.diary.all(it => it.minute >= handover)
  claim result.first_limits == saved.limits
  claim if is_after_handover {
    identical(
      result.course().without_plan(),
      played(saved.job, saved.limits, saved.diary).until(saved.minute),
    )
  }

  claim if is_in_order(saved.diary) { result.diary == saved.diary }
  claim if saved.plan.is_later_than(result.minute()) { result.model.plan == saved.plan }

  var pour = Pour(saved.job, saved.limits)
  spec handed_over = pour.course()
  for done, entry in saved.diary {
    spec so_far = if done == 0 {
      handed_over
    } else {
      played(saved.job, saved.limits, saved.diary[..done])
    }

    invariant pour.minute() >= handover and pour.first_limits == saved.limits
    invariant pour.model.plan.is_empty()
    invariant if is_after_handover { identical(pour.course(), so_far) }
    invariant if is_in_order(saved.diary) {
      pour.diary == saved.diary[..done]
        and pour.minute() == if done == 0 { handover } else { saved.diary[done - 1].minute }
    }

    proof if entry.minute >= handover {
      pauses_change_nothing(played(saved.job, saved.limits, []), handover, entry.minute)
    }

    pour.run_until(entry.minute)
    pour.redo(entry.command)
  }

  proof if saved.minute >= handover {
    pauses_change_nothing(played(saved.job, saved.limits, []), handover, saved.minute)
  }

  pour.run_until(saved.minute)

  // Only a save that was changed by hand can have a step that's past. It opens with no plan.
  _ = pour.set_plan(saved.plan)
  pour
}

// A reload takes no maturity away, and loses no gap, no cleared breach, no step of the plan and no
// row of the diary, however long that is.
pub proof fn a_reload_loses_nothing(pour: Pour) {
  require pour.follows_its_diary()

  spec restored = restore(save(pour))
  claim identical(restored.model, pour.model) and restored.failed == pour.failed
  claim restored.limits() == pour.limits() and restored.logbook.minutes == pour.logbook.minutes
  claim restored.logbook.maturity == pour.logbook.maturity
  claim restored.logbook.tally == pour.logbook.tally
  claim restored.diary == pour.diary and restored.first_limits == pour.first_limits
  claim restored.logbook.in_force == pour.logbook.in_force
  claim restored.logbook.cleared == pour.logbook.cleared
}

// The page keeps it as JSON.
pub proof fn saved_text_reads_back(saved: SavedPour) {
  claim json.try_decode<SavedPour>(json.encode(saved)) == saved
}
