// The air's temperature: the same cycle every day, unless a cold night has been brought on.
import math { pi, tau }
import ./clock { day, end_of_forecast, hour, hour_of_day }
import ./jobs { Climate }

const warmest_hour = 15.0
const dusk = 18 * hour
const cold_night_length = 16 * hour

// How far below the usual temperature a cold night gets, at its worst.
pub const cold_night_drop = 15

pub data ColdNight { from: Int } where 0 <= from <= end_of_forecast

// The first night that hasn't yet begun at this minute.
pub fn ColdNight.next_after(minute: Int) -> ColdNight {
  claim minute < result.from <= minute + day and result.from % day == 18 * hour

  ColdNight { from: (minute - dusk).floor_div(day) * day + day + dusk }
}

pub fn ColdNight.to(self) -> Int { @from + cold_night_length }

// This rises from 0 at dusk to 1 in the small hours, and is 0 again by mid-morning.
pub fn ColdNight.severity(self, minute: Int) -> F64 {
  if not (@from < minute < @to()) { return 0.0 }
  (pi * F64(minute - @from) / F64(cold_night_length)).sin()
}

pub fn air_temperature(climate: Climate, cold_night: ColdNight?, minute: Int) -> F64 {
  cycle = (tau * (hour_of_day(minute) - warmest_hour) / 24.0).cos()
  chill = F64(cold_night_drop) * (cold_night?.severity(minute) else 0.0)
  climate.mean_air + climate.daily_swing * cycle - chill
}
