// What the consultant can do to a pour, or have happen to it.
import json { Json }
import ./clock { end_of_watch }
import ./limits { Limits }
import ./model { Blankets, Conditions, LitersAMinute, WaterDegrees }
import ./plan { WaterStep }
import ./sensors { Sensor }
import ./weather { ColdNight }

pub type Command =
  | set_blankets(Blankets)
  | set_flow(LitersAMinute)
  | set_water(WaterDegrees)
  | fail_pump
  | repair_pump
  | bring_cold_night
  | call_off_cold_night
  | fail_sensor(Sensor)
  | repair_sensor(Sensor)
  | set_limits(Limits)
  // The diary's row for a step of the plan that the clock has reached.
  | take_step(flow: LitersAMinute, water: WaterDegrees)

pub Command is Json

// Once the watch is over, only her limits can still be changed.
pub fn Command.is_too_late(self, minute: Int) -> Bool {
  minute >= end_of_watch and self is not :set_limits(_)
}

// Each command changes just what it names. A cold night that's under way has to run its
// course.
pub spec fn conditions_after(command: Command, before: Conditions, minute: Int) -> Conditions {
  is_night_under_way = before.cold_night is some(night) and night.from <= minute < night.to()
  match command {
    :set_blankets(blankets) => Conditions { ..before, blankets }
    :set_flow(flow) => Conditions { ..before, flow }
    :set_water(water) => Conditions { ..before, water }
    :take_step(flow, water) => Conditions { ..before, flow, water }
    :fail_pump => Conditions { ..before, has_pump_failed: true }
    :repair_pump => Conditions { ..before, has_pump_failed: false }
    :bring_cold_night | :call_off_cold_night if is_night_under_way => before
    :bring_cold_night => Conditions { ..before, cold_night: ColdNight.next_after(minute) }
    :call_off_cold_night => Conditions { ..before, cold_night: none }
    :fail_sensor(_) | :repair_sensor(_) | :set_limits(_) => before
  }
}

// A sensor that has failed stays so until that very sensor is repaired.
pub spec fn is_failed_after(command: Command, sensor: Sensor, was_failed: Bool) -> Bool {
  if was_failed { command != :repair_sensor(sensor) } else { command == :fail_sensor(sensor) }
}

pub spec fn limits_after(command: Command, before: Limits) -> Limits {
  if command is :set_limits(limits) { limits } else { before }
}

pub data DiaryEntry { minute: Int, command: Command }

pub DiaryEntry is Json

pub fn row_for(step: WaterStep) -> DiaryEntry {
  DiaryEntry { minute: step.minute, command: :take_step(step.flow, step.water) }
}

// Dragging a slider gives a stream of commands in one minute, and only the last one matters.
pub fn DiaryEntry.replaces(self, earlier: DiaryEntry) -> Bool {
  @minute == earlier.minute
    and (@command, earlier.command) is (:set_flow(_), :set_flow(_)) | (:set_water(_), :set_water(_))
}
