// Whether the concrete is ready to be uncovered, and the search for the earliest time that it will
// be.
import ./clock { end_of_watch }
import ./forecast { Breach, Point, breach_in, expected_sample, first_breach, stays_within }
import ./limits { Limits }
import ./maturity { Maturity, Totals }
import ./model { Model }
import ./sensors { Sensor }

// Why not to uncover, now or at a later time. `strength` is the weakest concrete's.
pub type Obstacle = too_weak(strength: Int) | would_breach(Breach)

pub spec fn is_ready(model: Model, maturity: Maturity, limits: Limits) -> Bool {
  stays_within(model.without_blankets(), limits)
    and every sensor: Sensor { maturity.strength(sensor) >= limits.strength * 10 }
}

// The first step of the clock at which the concrete is ready, if nothing is changed and every
// sensor works. It's none unless that comes before the watch ends, while a blanket can be lifted.
pub spec fn earliest_ready(model: Model, totals: Totals, limits: Limits) -> Int? {
  decreases max(end_of_watch - model.minute, 0)
  claim if result is some(minute) {
    model.minute <= minute < end_of_watch and (minute - model.minute) % clock.step == 0
  }

  if model.minute >= end_of_watch { return none }
  is_strong = totals.weakest_strength() >= limits.strength * 10
  if is_strong and stays_within(model.without_blankets(), limits) { return model.minute }
  next = model.next()
  earliest_ready(next, totals.after(clock.step, expected_sample(next)), limits)
}

// What stands in the way of lifting every blanket at this moment. Unlike `obstacle_to_trial`, it
// names weakness first, which spares a search the forecast for each time that's too early.
pub fn obstacle_now(model: Model, maturity: Maturity, limits: Limits) -> Obstacle? {
  claim (result is none) == is_ready(model, maturity, limits)
  claim if model.minute < end_of_watch {
    (result is none) == (earliest_ready(model, maturity.totals(), limits) == model.minute)
  }

  claim if result is some(:too_weak(named)) {
    named == maturity.weakest_strength() < limits.strength * 10
  }

  strength = maturity.weakest_strength()
  if not limits.is_strong_enough(strength) { return :too_weak(strength) }
  :would_breach(try first_breach(model.without_blankets(), limits))
}

// What would stand in the way at a trial's time. Unlike `obstacle_now`, it names a breach first,
// since that's what the trial's line shows. `bare` is the forecast without blankets from that time,
// and `strength` is for that time.
pub fn obstacle_to_trial(bare: [Point], strength: Int, limits: Limits) -> Obstacle? {
  claim if breach_in(bare, limits) is some(breach) { result == :would_breach(breach) }
  claim if result is some(:too_weak(named)) { named == strength < limits.strength * 10 }

  if breach_in(bare, limits) is some(breach) { return :would_breach(breach) }
  if limits.is_strong_enough(strength) { none } else { :too_weak(strength) }
}

// The strength of the weakest concrete at a later minute of a forecast. The forecast's first point
// is the present, which `maturity` already has in it.
pub fn strength_at(minute: Int, outlook: [Point], maturity: Maturity) -> Int {
  claim result == totals_at(minute, outlook, maturity.totals()).weakest_strength()

  var later = copy maturity
  for i in 1..outlook.size {
    invariant totals_at(minute, outlook[i - 1..], later.totals())
      == totals_at(minute, outlook, maturity.totals())

    if outlook[i - 1].minute >= minute { break }
    later.add_minutes(clock.step, outlook[i].sample)
  }

  later.weakest_strength()
}

pub spec fn totals_at(minute: Int, outlook: [Point], totals: Totals) -> Totals {
  if outlook.size < 2 or outlook[0].minute >= minute { return totals }
  totals_at(minute, outlook[1..], totals.after(clock.step, outlook[1].sample))
}

pub type Progress = testing | found | out_of_time

// A search tests each step of the clock in turn. That can add up to seconds of work, so it's a
// value that the page can move on a little at a time.
pub type Search {
  // The foundation as it will be at the time that's being tested, or that was found.
  pub readonly model: Model,
  pub readonly maturity: Maturity,
  pub readonly limits: Limits,
  pub readonly progress: Progress,
}
  claim (@progress == :out_of_time) == (@model.minute >= end_of_watch)
  claim if @progress == :found { is_ready(@model, @maturity, @limits) }

  // However the work is cut up, a search ends with the answer that it set out to find.
  claim every method {
    @answer() == old @answer() and @model.minute >= old @model.minute
  }
  claim if @progress == :found { @answer() == @model.minute }
  claim if @progress == :out_of_time { @answer() is none }

// What the search will have found when it's over.
pub spec fn Search.answer(self) -> Int? { earliest_ready(@model, @maturity.totals(), @limits) }

pub fn Search.new(model: Model, maturity: Maturity, limits: Limits) -> Search {
  progress: Progress = if model.minute < end_of_watch { :testing } else { :out_of_time }
  Search { model, maturity, limits, progress }
}

// Returns about how many steps of the model the test took.
pub fn Search.test_next(edit self) -> Int {
  require @progress == :testing

  // It stops at the first time that's ready, and never skips one.
  claim (@progress == :found) == is_ready(old @model, old @maturity, old @limits)
  claim @model.minute == old @model.minute + if @progress == :found { 0 } else { clock.step }

  in_the_way = obstacle_now(@model, @maturity, @limits) else {
    @progress = :found
    return 0
  }

  @model.advance()
  if @model.minute >= end_of_watch { @progress = :out_of_time }
  @maturity.add_minutes(clock.step, expected_sample(@model))
  match in_the_way {
    :too_weak(_) => 1
    :would_breach(breach) => (breach.minute - @model.minute) / clock.step + 2
  }
}

// Goes on until the search is over, or has taken about this many steps of the model.
pub fn Search.go_on(edit self, steps: Int) {
  // A search never stalls.
  claim if steps > 0 and @progress == :testing { @model.minute > old @model.minute }

  var taken = 0
  while @progress == :testing and taken < steps { taken += @test_next() }
}
