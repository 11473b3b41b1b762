// The pours that there are to look after. Temperatures are in degrees Celsius.
import json { Json }

pub table Job | title: Str    | story: Str {
  spring      | "Spring pour" | "Mild days and chilly nights. A good one to learn on."
  winter      | "Winter pour" | "The air is near freezing, so the core has a long way to come down."
  summer      | "Summer pour" | "A rich mix, placed warm. The core runs close to its limit."
}

pub Job is Json

pub data Climate { mean_air: F64, daily_swing: F64, rock: F64 }

pub table climate_of(job: Job) -> Climate {
  :spring => Climate { mean_air: 13.0, daily_swing: 5.0, rock: 12.0 }
  :winter => Climate { mean_air: 5.0, daily_swing: 3.0, rock: 8.0 }
  :summer => Climate { mean_air: 26.0, daily_swing: 6.0, rock: 20.0 }
}

// `full_rise` is how much the mix would heat itself if none of the heat got away.
pub data Mix { placed_at: F64, full_rise: F64 }

pub table mix_of(job: Job) -> Mix {
  :spring => Mix { placed_at: 20.0, full_rise: 54.0 }
  :winter => Mix { placed_at: 16.0, full_rise: 54.0 }
  :summer => Mix { placed_at: 26.0, full_rise: 58.0 }
}
