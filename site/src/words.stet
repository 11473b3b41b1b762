// How the page writes its numbers and times.
import ./rules/clock { day, hour }
import ./rules/sensors { Tenths }

pub fn tenths(value: Int) -> Text {
  sign = if value < 0 { "−" } else { "" }
  "{sign}{value.abs() / 10}.{value.abs() % 10}"
}

pub fn degrees(value: Int) -> Text { "{tenths(value)} °C" }

pub fn degrees_if_known(value: Int?) -> Text { value.map(known => degrees(known)) else "—" }

pub fn reading(value: Tenths?) -> Text { value.map(known => degrees(known)) else "No signal" }

// The watch ends at a midnight, which reads better as the end of its last day.
pub fn moment(minute: Int) -> Text {
  if minute == clock.end_of_watch { return "Day {clock.watched_days}, 24:00" }
  "Day {minute / day + 1}, {(minute % day / hour).zero_pad(2)}:{(minute % hour).zero_pad(2)}"
}

pub fn duration(minutes: Int) -> Text {
  parts = [(minutes / day, "d"), (minutes % day / hour, "h"), (minutes % hour, "min")]
  written = parts.filter(((count, _)) => count > 0).map(((count, unit)) => "{count} {unit}")
  if written.is_empty() { "0 min" } else { written.join(" ") }
}
