// The changes to the cooling water that the consultant has planned ahead.
import json { Json }
import ./clock { end_of_watch, hour }
import ./model { LitersAMinute, WaterDegrees }

pub const last_step_time = end_of_watch - hour

pub type StepTime = Int where 0 <= it <= last_step_time and it % hour == 0
pub data WaterStep { minute: StepTime, flow: LitersAMinute, water: WaterDegrees }

pub WaterStep is Json

pub type Plan { pub readonly steps: List<WaterStep> }
  // The steps are in order of time, and no two share one.
  // allow(slow-guard): there's at most a step for each hour of the watch.
  claim every later in 0..@steps.size {
    every earlier in 0..later { @steps[earlier].minute < @steps[later].minute }
  }

pub Plan is Json

pub fn Plan.new() -> Plan { Plan { steps: [] } }

pub fn Plan.is_empty(self) -> Bool { @steps.is_empty() }

pub fn Plan.is_later_than(self, minute: Int) -> Bool {
  claim result == every step in @steps { step.minute > minute }

  @is_empty() or @steps[0].minute > minute
}

// A new step replaces any at its time, and the others stay.
pub fn Plan.with_step(self, added: WaterStep) -> Plan {
  claim result.steps.has(added)
  claim every step in @steps { step.minute == added.minute or result.steps.has(step) }
  claim every step in result.steps { step == added or @steps.has(step) }

  earlier = @steps.filter(step => step.minute < added.minute)
  later = @steps.filter(step => step.minute > added.minute)
  Plan { steps: earlier + [added] + later }
}

pub fn Plan.without_step_at(self, minute: Int) -> Plan {
  claim every step in @steps { step.minute == minute or result.steps.has(step) }
  claim every step in result.steps { step.minute != minute and @steps.has(step) }

  Plan { steps: @steps.filter(step => step.minute != minute) }
}

// The next step, if this is its time.
pub fn Plan.due_at(self, minute: Int) -> WaterStep? {
  next = try @steps.first()
  if next.minute == minute { next } else { none }
}

pub fn Plan.rest(self) -> Plan {
  require not @is_empty()

  Plan { steps: @steps[1..] }
}
