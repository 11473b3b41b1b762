// The things that can be made to go wrong.
import icons { Icon }
import ../rules/sensors { Sensor }
import ../rules/weather { cold_night_drop }
import ../session
import ../words

pub view Trouble() {
  live has_pump_failed = session.pour.model.conditions.has_pump_failed

  <fieldset class="panel">
    <legend>"Bring on trouble"</legend>
    <div class="toggles">
      <ColdNightButton/>
      <button
        aria-pressed={@has_pump_failed}
        data-tip="Stops the water until you press this again"
        on.click={session.apply(if @has_pump_failed { :repair_pump } else { :fail_pump })}
      >
        <Icon name={icons.zap_off}/>"Pump failure"
      </button>
    </div>
    if session.pour.coming_cold_night() is some(night) {
      <p class="muted night">
        "Cold from {words.moment(night.from)} to {words.moment(night.to())}."
      </p>
    }
    <div class="toggles" role="group" aria-label="Failed sensors">
      <span>"Fail a sensor"</span>
      for sensor in Sensor.all { <SensorButton sensor={sensor}/> }
    </div>
  </fieldset>
}

view ColdNightButton() {
  live night = session.pour.coming_cold_night()

  <button
    aria-pressed={@night is not none}
    disabled={@night is some(coming) and coming.from <= session.pour.minute()}
    data-tip="Up to {cold_night_drop} °C colder, from the next dusk"
    on.click={session.apply(if @night is none { :bring_cold_night } else { :call_off_cold_night })}
  >
    <Icon name={icons.snowflake}/>"Cold night"
  </button>
}

view SensorButton(sensor: Sensor) {
  live has_failed = session.pour.failed.at(sensor)

  <button
    class="small"
    aria-label="{sensor.label} sensor failure"
    aria-pressed={@has_failed}
    data-tip="The sensor {sensor.place}"
    on.click={session.apply(
      if @has_failed { :repair_sensor(sensor) } else { :fail_sensor(sensor) }
    )}
  >
    {sensor.label}
  </button>
}
