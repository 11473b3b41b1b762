// Working out a water plan: the coldest safe water each morning until the concrete can be
// uncovered, and then no water once that does no harm.
import ./advice { Advice }
import ./clock { day, end_of_forecast, hour }
import ./forecast { first_breach, stays_within }
import ./limits { Limits }
import ./maturity { Maturity }
import ./model { Conditions, Model, WaterDegrees }
import ./plan { Plan, StepTime, WaterStep }
import ./pour { Pour }
import ./uncovering { Search }
import ./what_if { followed_until }

const coldest_water: WaterDegrees = 5
const morning_hour = 8

// Why no plan can be suggested.
pub type Hindrance = watch_over | uncovered | ready | failed_sensor | failed_pump | no_flow

pub fn hindrance(advice: Advice, conditions: Conditions) -> Hindrance? {
  claim (result is none) == (advice is :keep_covered(_) and conditions.actual_flow() > 0)

  match advice {
    :too_late => :watch_over
    :already_uncovered => :uncovered
    :uncover => :ready
    :repair_sensors => :failed_sensor
    :keep_covered(_) if conditions.has_pump_failed => :failed_pump
    :keep_covered(_) if conditions.flow == 0 => :no_flow
    :keep_covered(_) => none
  }
}

// Each stage but the last two is a question that's to be answered next.
pub type Stage =
  // Would this water keep the limits from now on?
  | first_water(WaterDegrees)
  // Do the choices so far give an earliest time by this morning?
  | ready_by(StepTime)
  // Would this water keep the limits from this morning on?
  | later_water(morning: StepTime, water: WaterDegrees)
  // Could the water be turned off on this morning?
  | turning_off(morning: StepTime, earliest: Int)
  | found
  | no_water_will_do

// Like a search, this can be seconds of work, so the page moves it on a little at a time.
pub type Suggestion {
  // The foundation as it is now, with the choices so far on its slider and in its plan.
  pub readonly model: Model,
  pub readonly limits: Limits,
  pub readonly stage: Stage,
  maturity: Maturity,
  search: Search,
}
  // Once there's a first choice, the forecast under her blankets has no breach.
  claim @stage is :first_water(_) | :no_water_will_do or stays_within(@model, @limits)

  // Every step is on a later morning, and has her flow or none.
  claim every step in @model.plan.steps {
    is_later_morning(step.minute, @model.minute)
      and (step.flow == @model.conditions.flow or step.flow == 0)
  }
  claim if @stage is :ready_by(morning) | :later_water(morning, _) | :turning_off(morning, _) {
    is_later_morning(morning, @model.minute)
  }

  // It only ever chooses the water's temperature and the plan.
  claim every method {
    identical(@model, with_water(old @model, @model.conditions.water, @model.plan))
      and @limits == old @limits
  }

spec fn is_later_morning(minute: Int, now: Int) -> Bool {
  minute > now and minute % day == 8 * hour
}

pub spec fn Suggestion.is_for(self, pour: Pour) -> Bool {
  identical(@model, with_water(pour.model, @model.conditions.water, @model.plan))
    and @limits == pour.limits()
}

pub fn Suggestion.new(pour: Pour) -> Suggestion {
  claim result.is_for(pour)

  model = pour.model.without_plan()
  Suggestion {
    model,
    limits: pour.limits(),
    stage: :first_water(coldest_water),
    maturity: pour.logbook.maturity,
    search: Search(model, pour.logbook.maturity, pour.limits()),
  }
}

pub fn Suggestion.is_over(self) -> Bool { @stage is :found | :no_water_will_do }

// Goes on until it's over, or has taken about this many steps of the model.
pub fn Suggestion.go_on(edit self, steps: Int) {
  var taken = 0
  while taken < steps {
    taken += match @stage {
      :first_water(water) => @try_first_water(water)
      :ready_by(morning) => @test_ready_by(morning)
      :later_water(morning, water) => @try_later_water(morning, water)
      :turning_off(morning, earliest) => @try_turning_off(morning, earliest)
      :found | :no_water_will_do => return
    }
  }
}

// Each stage's function does a little of its work, and returns about how many steps that took.
fn Suggestion.try_first_water(edit self, water: WaterDegrees) -> Int {
  require @stage is :first_water(_)

  candidate = with_water(@model, water, @model.plan)
  if first_breach(candidate, @limits) is some(breach) {
    @stage = if WaterDegrees.of(water + 1) is some(warmer) {
      :first_water(warmer)
    } else {
      :no_water_will_do
    }

    return @steps_to(breach.minute)
  }

  @search = Search(candidate, @maturity, @limits)
  (@model, @stage) = (candidate, stage_after_choosing(@model.minute))
  @steps_to(end_of_forecast)
}

fn Suggestion.test_ready_by(edit self, morning: StepTime) -> Int {
  require @stage == :ready_by(morning)

  if @is_searching_until(morning) { return @search.test_next() }
  if @search.progress == :found {
    @start_turning_off(morning, @search.model.minute)
  } else {
    @stage = :later_water(morning, coldest_water)
  }

  1
}

fn Suggestion.try_later_water(edit self, morning: StepTime, water: WaterDegrees) -> Int {
  require @stage == :later_water(morning, water)

  // The last choice is known to keep the limits. It needs no step, so its search can go on.
  if water == @model.conditions_at(morning).water {
    @stage = stage_after_choosing(morning)
    return 1
  }

  candidate = with_step(@model, WaterStep { minute: morning, flow: @model.conditions.flow, water })
  if first_breach(candidate, @limits) is some(breach) {
    @stage = :later_water(morning, WaterDegrees(water + 1))
    return @steps_to(breach.minute)
  }

  // A step can make the concrete ready even before that step's time, so the search starts again.
  @search = Search(candidate, @maturity, @limits)
  (@model, @stage) = (candidate, stage_after_choosing(morning))
  @steps_to(end_of_forecast)
}

fn Suggestion.try_turning_off(edit self, morning: StepTime, earliest: Int) -> Int {
  require @stage == :turning_off(morning, earliest)

  if @is_searching_until(earliest) { return @search.test_next() }
  candidate = turned_off(@model, morning)
  if @search.progress == :found and first_breach(candidate, @limits) is none {
    (@model, @stage) = (candidate, :found)
  } else if morning_after(morning) is some(next) {
    @start_turning_off(next, earliest)
  } else {
    @stage = :found
  }

  @steps_to(end_of_forecast)
}

fn Suggestion.start_turning_off(edit self, morning: StepTime, earliest: Int) {
  proved require stays_within(@model, @limits) and is_later_morning(morning, @model.minute)

  @search = Search(turned_off(@model, morning), @maturity, @limits)
  @stage = :turning_off(morning, earliest)
}

fn Suggestion.is_searching_until(self, minute: Int) -> Bool {
  @search.progress == :testing and @search.model.minute <= minute
}

fn Suggestion.steps_to(self, minute: Int) -> Int { (minute - @model.minute) / clock.step + 1 }

fn stage_after_choosing(minute: Int) -> Stage {
  if morning_after(minute) is some(morning) { :ready_by(morning) } else { :found }
}

// The next 08:00, if the watch has one.
fn morning_after(minute: Int) -> StepTime? {
  claim if result is some(morning) {
    is_later_morning(morning, minute) and morning <= minute + day
  }

  StepTime.of((minute - morning_hour * hour).floor_div(day) * day + day + morning_hour * hour)
}

fn with_water(model: Model, water: WaterDegrees, planned: Plan) -> Model {
  Model { ..model, conditions: Conditions { ..model.conditions, water }, plan: planned }
}

fn with_step(model: Model, step: WaterStep) -> Model {
  Model { ..model, plan: model.plan.with_step(step) }
}

fn turned_off(model: Model, minute: StepTime) -> Model {
  with_step(model, WaterStep { minute, flow: 0, water: model.conditions_at(minute).water })
}

// The harm that a suggestion must never do. Once it's taken up, every minute is within her limits,
// whether she uncovers at any time that it's advised, or never.
pub proof fn a_suggested_plan_is_safe(
  pour: Pour,
  suggested: Suggestion,
  uncover_at: Int?,
  minute: Int,
) {
  require suggested.stage == :found and pour.do_sensors_work()
  require identical(pour.model, suggested.model) and pour.limits() == suggested.limits

  spec later = followed_until(pour, uncover_at, minute)
  claim later.logbook.tally.outside == pour.logbook.tally.outside
  claim later.logbook.tally.within - pour.logbook.tally.within == later.minute() - pour.minute()
}
