// Maturity is warmth multiplied by time, by the Nurse-Saul method with a datum of 0 °C. Strength is
// estimated from it.
import ./sensors { PerSensor, Sample, Sensor, Tenths, for_all_sensors, for_each_sensor }

// Maturity is counted in tenths of a degree for a minute, and shown in degree-hours.
pub const units_per_degree_hour = 600

// The mix's strength curve. It sets at 240 °C·h, gets halfway to 60 MPa in another 2,500, and so
// has about 50 MPa after four weeks at 20 °C.
const set_degree_hours = 240
const halfway_degree_hours = 2500
pub const final_strength = 600

pub type Maturity { pub readonly units: PerSensor<Int> }

pub fn Maturity.new() -> Maturity {
  claim every sensor: Sensor { result.units.at(sensor) == 0 }

  Maturity { units: for_all_sensors(0) }
}

// Frost doesn't undo any hardening. A failed sensor earns nothing, since we can't know that its
// concrete was warm.
pub fn earned(reading: Tenths?) -> Int {
  claim result == if reading is some(value) and value > 0 { value } else { 0 }

  max(reading else 0, 0)
}

pub fn Maturity.add_minute(edit self, sample: Sample) {
  claim every sensor: Sensor {
    @units.at(sensor) == (old @units).at(sensor) + earned(sample.at(sensor))
  }

  claim has_kept_up(self, old self)

  @units = for_each_sensor(sensor => @units.at(sensor) + earned(sample.at(sensor)))
}

// Adds the same readings for several minutes.
pub fn Maturity.add_minutes(edit self, count: Size, sample: Sample) {
  claim @totals() == (old @totals()).after(count, sample)

  @units = for_each_sensor(sensor => @units.at(sensor) + count * earned(sample.at(sensor)))
}

// No sensor's maturity has gone down.
pub spec fn has_kept_up(later: Maturity, earlier: Maturity) -> Bool {
  every sensor: Sensor { later.units.at(sensor) >= earlier.units.at(sensor) }
}

pub fn Maturity.degree_hours(self, sensor: Sensor) -> Int {
  @units.at(sensor) / units_per_degree_hour
}

// Strengths are in tenths of a megapascal.
pub fn Maturity.strength(self, sensor: Sensor) -> Int {
  claim result == strength_of(@units.at(sensor))

  strength_after(@degree_hours(sensor))
}

pub fn Maturity.weakest_strength(self) -> Int {
  claim every sensor: Sensor { result <= @strength(sensor) }
  claim any sensor: Sensor { result == @strength(sensor) }
  claim result == @totals().weakest_strength()

  min(min(@strength(:core), @strength(:top)), min(@strength(:side), @strength(:pipe)))
}

fn strength_after(degree_hours: Int) -> Int {
  if degree_hours <= set_degree_hours { return 0 }
  since_setting = degree_hours - set_degree_hours
  final_strength * since_setting / (since_setting + halfway_degree_hours)
}

pub proof fn more_mature_is_never_weaker(later: Maturity, earlier: Maturity, sensor: Sensor) {
  require has_kept_up(later, earlier)
  claim later.degree_hours(sensor) >= earlier.degree_hours(sensor)
  claim later.strength(sensor) >= earlier.strength(sensor)
}

// The strength curve, for a total of any size.
spec fn strength_of(units: Int) -> Int {
  opaque

  since_setting = max(units / 600 - 240, 0)
  600 * since_setting / (since_setting + 2500)
}

// Each sensor's maturity as a proof adds it up when it looks ahead, where it can't overflow.
pub spec data Totals { core: Int, top: Int, side: Int, pipe: Int }

pub spec fn Maturity.totals(self) -> Totals {
  Totals { core: @units.core, top: @units.top, side: @units.side, pipe: @units.pipe }
}

pub spec fn Totals.after(self, minutes: Int, sample: Sample) -> Totals {
  Totals {
    core: @core + minutes * earned(sample.core),
    top: @top + minutes * earned(sample.top),
    side: @side + minutes * earned(sample.side),
    pipe: @pipe + minutes * earned(sample.pipe),
  }
}

pub spec fn Totals.weakest_strength(self) -> Int {
  min(min(strength_of(@core), strength_of(@top)), min(strength_of(@side), strength_of(@pipe)))
}
