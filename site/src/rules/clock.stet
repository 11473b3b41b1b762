// Time is counted in minutes from the end of the pour, which was at midnight as day 1 began.

pub const hour = 60
pub const day = 24 * hour

// The model of the heat moves this many minutes at a time.
pub const step = 15

// The consultant takes over from the night shift, and watches until the end of day 14.
pub const handover = day + 8 * hour
pub const watched_days = 14
pub const end_of_watch = watched_days * day

// Forecasts run past the end of the watch, so that even the last one has three nights in it.
pub const end_of_forecast = end_of_watch + 3 * day
pub const last_forecast_day = end_of_forecast / day

pub fn hour_of_day(minute: Int) -> F64 { F64(minute % day) / F64(hour) }
