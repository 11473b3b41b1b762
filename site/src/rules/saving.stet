// What's kept of a pour across a reload. The model is deterministic, so playing the diary again
// gives back every reading.
import json { Json }
import ./commands { DiaryEntry }
import ./jobs { Job }
import ./limits { Limits }
import ./pour { Pour }

pub data SavedPour {
  job: Job = :spring,
  limits: Limits = Limits {},
  minute: Int = 0,
  diary: List<DiaryEntry> = [],
}

pub SavedPour is Json

pub fn save(pour: Pour) -> SavedPour {
  SavedPour { job: pour.model.job, limits: pour.limits(), minute: pour.minute(), diary: pour.diary }
}

pub fn restore(saved: SavedPour) -> Pour {
  var pour = Pour(saved.job, saved.limits)
  for entry in saved.diary {
    pour.run_until(entry.minute)
    pour.apply(entry.command)
  }

  pour.run_until(saved.minute)
  pour
}
