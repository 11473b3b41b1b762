// How the page puts findings and advice into words.
import ./rules/clock { last_forecast_day }
import ./rules/days { Missing }
import ./rules/diary { DiaryRow, WeakUncovering }
import ./rules/limits { Finding, Limits }
import ./rules/remedies { Hint }
import ./rules/sensors { PerSensor, Sensor }
import ./rules/uncovering { Obstacle }
import ./words

// As in "spread over 20 °C and coolest under 2 °C".
pub fn breaches(finding: Finding, limits: Limits) -> Text {
  var parts = List<Text>()
  if finding.is_too_uneven { parts.push("spread over {limits.spread} °C") }
  if finding.is_too_hot { parts.push("hottest over {limits.hottest} °C") }
  if finding.is_too_cold { parts.push("coolest under {limits.coolest} °C") }
  listed(parts)
}

// As in "no signal from Core and Top; spread over 20 °C". It's empty if nothing is wrong.
pub fn trouble(finding: Finding, limits: Limits) -> Text {
  failed = labels_of(finding.failed)
  var parts = List<Text>()
  if not failed.is_empty() { parts.push("no signal from {listed(failed)}") }
  if finding.is_breach() { parts.push(breaches(finding, limits)) }
  parts.join("; ")
}

// As in "Incomplete: 180 min without Core, Top or Pipe".
pub fn incomplete(missing: Missing) -> Text {
  sensors = listed(labels_of(missing.sensors), conjunction: "or")
  "Incomplete: {missing.minutes.with_commas()} min without {sensors}"
}

fn labels_of(chosen: PerSensor<Bool>) -> List<Text> {
  Sensor.all.filter(sensor => chosen.at(sensor)).map(sensor => "{sensor.label}")
}

pub fn what_to_try(hint: Hint) -> Text {
  match hint {
    :try_remedy(:repair_pump) => "Repair the pump."
    :try_remedy(:warmer_water) => "Try warmer water."
    :try_remedy(:another_blanket) => "Try another blanket."
    :try_remedy(:more_cooling) => "Try more or colder water."
    :check_water_first(minute) => "Check the water before you repair the pump: a repair now brings a breach by {words.moment(minute)}."
  }
}

pub fn why_keep_covered(obstacle: Obstacle, limits: Limits) -> Text {
  match obstacle {
    :too_weak(strength) =>
      "The weakest concrete has {words.tenths(strength)} MPa, and needs {limits.strength}."
    :would_breach(breach) =>
      "Uncovered now: {breaches(breach.finding, limits)} by {words.moment(breach.minute)}."
  }
}

// What follows "If uncovered on …:".
pub fn trial_result(obstacle: Obstacle?, limits: Limits) -> Text {
  no_breach = "within the temperature limits through day {last_forecast_day}"
  reason = obstacle else return "{no_breach}."
  match reason {
    :would_breach(breach) => "{breaches(breach.finding, limits)} by {words.moment(breach.minute)}."
    :too_weak(strength) => {
      weakest = "the weakest concrete would have {words.tenths(strength)} MPa"
      "{no_breach}, but {weakest}, and needs {limits.strength}."
    }
  }
}

pub const why_no_advice = "Uncovering can't be advised until every sensor works."

// What a row of the diary says was done.
pub fn deed(row: DiaryRow) -> Text {
  match row.entry.command {
    :set_blankets(0) if row.weakness is some(weak) => "Uncovered the concrete {how_weak(weak)}"
    :set_blankets(0) => "Uncovered the concrete"
    :set_blankets(count) => "Changed to {count.with_noun("blanket", "blankets")}"
    :set_flow(flow) => "Set the flow to {flow} L/min"
    :set_water(degrees) => "Set the water to {degrees} °C"
    :take_step(flow, degrees) => "As planned: {flow} L/min at {degrees} °C"
    :fail_pump => "The pump failed"
    :repair_pump => "Repaired the pump"
    :bring_cold_night => "Brought on a cold night"
    :call_off_cold_night => "Called off the cold night"
    :fail_sensor(sensor) => "The {sensor.label} sensor failed"
    :repair_sensor(sensor) => "Repaired the {sensor.label} sensor"
    :set_limits(chosen) => "Changed the limits: {changes(row.limits, chosen)}"
  }
}

// As in "at 17.4 MPa, where 25 were needed".
pub fn how_weak(uncovering: WeakUncovering) -> Text {
  "at {words.tenths(uncovering.strength)} MPa, where {uncovering.needed} were needed"
}

// As in "spread 20 to 27 °C, strength 25 to 30 MPa", in the order of the form.
fn changes(from: Limits, to: Limits) -> Text {
  var parts = List<Text>()
  if from.spread != to.spread { parts.push("spread {from.spread} to {to.spread} °C") }
  if from.hottest != to.hottest { parts.push("hottest {from.hottest} to {to.hottest} °C") }
  if from.coolest != to.coolest { parts.push("coolest {from.coolest} to {to.coolest} °C") }
  if from.strength != to.strength { parts.push("strength {from.strength} to {to.strength} MPa") }
  parts.join(", ")
}

pub fn capitalized(text: Str) -> Text {
  if text.is_empty() { "" } else { text[..1].upper_ascii() + text[1..] }
}

fn listed(parts: [Text], conjunction: Str = "and") -> Text {
  if parts.size < 2 { return parts.join("") }
  "{parts[..parts.size - 1].join(", ")} {conjunction} {parts[parts.size - 1]}"
}
