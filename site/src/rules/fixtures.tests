// What the tests share that needs no page. ../helpers.tests has the rest.
import ./commands { Command, DiaryEntry }
import ./jobs { Job }
import ./limits { Limits }
import ./model { Blankets, LitersAMinute, WaterDegrees }
import ./plan { Plan, StepTime, WaterStep }
import ./pour { Pour }
import ./uncovering { Search }

// The minute that the page writes as "Day 2, 08:00" is `minute_of(2, "08:00")`. This doesn't use
// the page's own clock, so that a slip there can't hide.
pub fn minute_of(day: Int, time: Str) -> Int {
  (hours, some(minutes)) = time.cut(':') else panic("a time has a colon")
  (day - 1) * 1440 + number_in(hours) * 60 + number_in(minutes)
}

fn number_in(digits: Str) -> Int { digits.to_int() else panic("a time is made of numbers") }

// A pour opens at the handover, so an entry from before then would really happen at the handover.
pub fn on_day(day: Int, time: Str, command: Command) -> DiaryEntry {
  require minute_of(day, time) >= minute_of(2, "08:00")

  DiaryEntry { minute: minute_of(day, time), command }
}

// A pour at the handover. The defaults are those that the page opens with.
pub fn fresh_pour(
  job: Job = :spring,
  blankets: Blankets = 1,
  flow: LitersAMinute = 20,
  limits: Limits = Limits {},
) -> Pour {
  var pour = Pour(job, limits)
  pour.apply(:set_blankets(blankets))
  pour.apply(:set_flow(flow))
  pour
}

pub fn finished(take search: Search) -> Search {
  while search.progress == :testing { search.go_on(100) }
  search
}

pub fn step_on(day: Int, hours: Int, flow: LitersAMinute, water: WaterDegrees) -> WaterStep {
  WaterStep { minute: StepTime((day - 1) * 1440 + hours * 60), flow, water }
}

pub fn plan_of(steps: [WaterStep]) -> Plan {
  var plan = Plan()
  for step in steps { plan = plan.with_step(step) }
  plan
}
