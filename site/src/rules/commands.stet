// What the consultant can do to a pour, or have happen to it.
import json { Json }
import ./model { Blankets, LitersAMinute, WaterDegrees }
import ./sensors { Sensor }

pub type Command =
  | set_blankets(Blankets)
  | set_flow(LitersAMinute)
  | set_water(WaterDegrees)
  | fail_pump
  | repair_pump
  | bring_cold_night
  | call_off_cold_night
  | fail_sensor(Sensor)
  | repair_sensor(Sensor)

pub Command is Json

pub data DiaryEntry { minute: Int, command: Command }

pub DiaryEntry is Json

// Dragging a slider gives a stream of commands in one minute, and only the last one matters.
pub fn DiaryEntry.replaces(self, earlier: DiaryEntry) -> Bool {
  @minute == earlier.minute
    and (@command, earlier.command) is (:set_flow(_), :set_flow(_)) | (:set_water(_), :set_water(_))
}
