// The blankets and the cooling water, which the consultant sets.
import icons { Icon }
import ../rules/model { Blankets, LitersAMinute, WaterDegrees, most_blankets }
import ../session
import ./slider { Slider }

pub view Controls() {
  live conditions = session.pour.model.conditions

  <fieldset class="panel">
    <legend>"Blankets and cooling"</legend>
    <BlanketButtons count={@conditions.blankets}/>
    <div class="slider">
      <label for="flow">"Water flow"</label>
      <output for="flow" class.danger={@conditions.has_pump_failed}>
        if @conditions.has_pump_failed { "Pump failed: 0 of " }
        "{@conditions.flow} L/min"
      </output>
      <Slider
        id="flow"
        min="0"
        max="40"
        setting={@conditions.flow}
        on.slide={session.apply(:set_flow(LitersAMinute(value)))}
      />
    </div>
    <div class="slider">
      <label for="water">"Water temperature"</label>
      <output for="water">"{@conditions.water} °C"</output>
      <Slider
        id="water"
        min="5"
        max="40"
        setting={@conditions.water}
        on.slide={session.apply(:set_water(WaterDegrees(value)))}
      />
    </div>
  </fieldset>
}

view BlanketButtons(count: Blankets) {
  <div class="blankets">
    <p>
      if count == 0 { "No blankets" } else { {count.with_noun("blanket", "blankets")} }
    </p>
    <button aria-label="Lift a blanket" disabled={count == 0} on.click={session.lift_blanket()}>
      <Icon name={icons.arrow_up_from_line}/>"Lift"
    </button>
    <button
      aria-label="Lay a blanket"
      disabled={count == most_blankets}
      on.click={session.lay_blanket()}
    >
      <Icon name={icons.arrow_down_to_line}/>"Lay"
    </button>
  </div>
}
