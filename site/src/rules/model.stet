// The foundation at one moment, with all that acts on it. The page's clock and its forecasts both
// move by `advance`, so a forecast is exactly what will happen if nothing is changed.
import ./clock
import ./jobs { Job, climate_of, mix_of }
import ./plan { Plan, WaterStep }
import ./sensors { Temperatures, Tenths, for_each_sensor }
import ./slab { Slab, Surroundings, node_of }
import ./weather { ColdNight, air_temperature }

pub const most_blankets = 3

pub type Blankets = Int where 0 <= it <= most_blankets
pub type LitersAMinute = Int where 0 <= it <= 40
pub type WaterDegrees = Int where 5 <= it <= 40

pub data Conditions {
  blankets: Blankets = 1,
  flow: LitersAMinute = 20,
  water: WaterDegrees = 28,
  has_pump_failed: Bool = false,
  cold_night: ColdNight? = none,
}

pub fn Conditions.actual_flow(self) -> LitersAMinute {
  if @has_pump_failed { 0 } else { @flow }
}

// The water's temperature, unless none flows.
pub fn Conditions.flowing_water(self) -> WaterDegrees? {
  if @actual_flow() > 0 { @water } else { none }
}

pub fn Conditions.after(self, step: WaterStep) -> Conditions {
  Conditions { ..self, flow: step.flow, water: step.water }
}

pub data Model { job: Job, minute: Int, conditions: Conditions, slab: Slab, plan: Plan = Plan() }

// The clock has yet to reach each step of the plan, and won't jump over one.
pub spec fn Model.is_on_schedule(self) -> Bool {
  @plan.is_empty() or (@plan.steps[0].minute > @minute and @minute % clock.step == 0)
}

pub fn Model.new(job: Job) -> Model {
  Model { job, minute: 0, conditions: Conditions {}, slab: Slab(mix_of(job), climate_of(job).rock) }
}

pub fn Model.advance(edit self) {
  require @minute < clock.end_of_forecast
  claim @minute == old @minute + clock.step
  claim @conditions
    == Conditions { ..old @conditions, flow: @conditions.flow, water: @conditions.water }

  // A step is taken when the clock reaches it, and just then leaves the plan.
  claim if old @is_on_schedule() {
    @is_on_schedule()
      and @conditions == (old self).conditions_at(@minute)
      and @plan.steps == (old @plan).steps.filter(step => step.minute > @minute)
  }

  surroundings = Surroundings {
    air: @air(),
    face_transfer: face_transfer(@conditions.blankets),
    water: F64(@conditions.water),
    pipe_transfer: pipe_transfer(@conditions.actual_flow()),
  }

  @slab.advance(surroundings)
  @minute += clock.step
  if @plan.due_at(@minute) is some(step) {
    @conditions = @conditions.after(step)
    @plan = @plan.rest()
  }
}

// The settings as they'll be at a later minute, once the steps up to and at it have been taken.
pub fn Model.conditions_at(self, minute: Int) -> Conditions {
  latest = @plan.steps.last_where(step => step.minute <= minute) else return @conditions
  @conditions.after(latest)
}

// This is `advance` in a form that a claim can call.
pub fn Model.next(self) -> Model {
  require @minute < clock.end_of_forecast

  var later = copy self
  later.advance()
  later
}

// The model at the first step from this minute on, if nothing is changed until then.
pub spec fn Model.as_of(self, minute: Int) -> Model {
  decreases max(clock.end_of_forecast - @minute, 0)
  claim result.conditions.blankets == @conditions.blankets and result.job == @job
  claim if @is_on_schedule() {
    result.is_on_schedule() and result.conditions == @conditions_at(result.minute)
  }

  claim result.minute >= @minute and (result.minute - @minute) % clock.step == 0
  claim if minute <= clock.end_of_forecast { minute <= result.minute }
  claim result.minute == @minute or result.minute < minute + clock.step

  if @minute >= min(minute, clock.end_of_forecast) { self } else { @next().as_of(minute) }
}

// Stopping on the way makes no difference.
pub proof fn stops_change_nothing(model: Model, stop: Int, minute: Int) {
  require stop <= minute
  decreases max(clock.end_of_forecast - model.minute, 0)
  claim identical(model.as_of(stop).as_of(minute), model.as_of(minute))

  if model.minute < min(stop, clock.end_of_forecast) {
    stops_change_nothing(model.next(), stop, minute)
  }
}

pub fn Model.without_blankets(self) -> Model {
  claim result.conditions == Conditions { ..@conditions, blankets: 0 }
  claim identical(result, Model { ..self, conditions: result.conditions })

  Model { ..self, conditions: Conditions { ..@conditions, blankets: 0 } }
}

pub fn Model.with_pump_repaired(self) -> Model {
  Model { ..self, conditions: Conditions { ..@conditions, has_pump_failed: false } }
}

pub fn Model.without_plan(self) -> Model { Model { ..self, plan: Plan() } }

pub fn Model.air(self) -> F64 {
  air_temperature(climate_of(@job), @conditions.cold_night, @minute)
}

// What's rounded is each sensor's distance from the core. If the readings were rounded separately,
// a spread that was slowly crossing its limit would flicker in and out of it for hours.
pub fn Model.temperatures(self) -> Temperatures {
  core = @slab.degrees_at(node_of(:core))
  for_each_sensor(sensor => {
    below_core = core - @slab.degrees_at(node_of(sensor))
    to_tenths(core - below_core.round_to(1))
  })
}

// Only a model that had gone unstable would be clamped, and its reading would break any limits.
pub fn to_tenths(degrees: F64) -> Tenths {
  (degrees * 10.0).round().to_int_clamped(-10_000, 10_000)
}

// Bare concrete in a light wind loses 14 W/(m²·K), and each blanket adds 0.25 m²·K/W of resistance.
fn face_transfer(blankets: Blankets) -> F64 { 1.0 / (1.0 / 14.0 + 0.25 * F64(blankets)) }

// Slow water warms up on its way along a loop, and so takes less heat from the far end of it.
fn pipe_transfer(flow: LitersAMinute) -> F64 {
  if flow == 0 { return 0.0 }
  best_transfer = 10.0
  loop_meters = 100.0
  watts_per_degree = F64(flow) * 4186.0 / 60.0
  watts_per_degree / loop_meters * (1.0 - (-best_transfer * loop_meters / watts_per_degree).exp())
}
