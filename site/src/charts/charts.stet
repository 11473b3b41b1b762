// The sensors' temperatures and their spread, as they've been and as they're forecast.
import ../rules/clock { end_of_forecast, hour }
import ../rules/forecast { Point }
import ../rules/sensors { Sensor }
import ../sentences
import ../session
import ../words
import ./plot { DayAxis, Plot, Scale }
import ./traces { Series }
import ./trial

// The minute that's being pointed at, which is always on the hour.
var cursor: Int? = none

live pointed: Point? = @cursor.map(minute => point_at(minute))
live spoken: Point = @pointed else point_at(session.pour.minute())

fn point_at(minute: Int) -> Point {
  now = session.pour.minute()
  if minute <= now {
    session.pour.history[minute / clock.step]
  } else {
    session.outlook[(minute - now) / clock.step]
  }
}

fn follow(event: PointerEvent) {
  hours = (event.x / event.width * F64(end_of_forecast / hour)).round()
  @cursor = hours.to_int_clamped(0, end_of_forecast / hour) * hour
}

fn nudge(hours: Int) {
  from = @cursor else (session.pour.minute() / hour * hour)
  @cursor = (from + hours * hour).clamp(0, end_of_forecast)
}

fn try_at_cursor() {
  if @cursor is some(minute) { trial.pick(minute) }
}

pub view Charts() {
  <section class="panel charts" aria-label="Charts">
    <div
      class="plots"
      role="slider"
      aria-label="Time on the charts. Press Enter to try uncovering then."
      aria-valuemax={end_of_forecast}
      aria-valuenow={@spoken.minute}
      aria-valuetext="{words.moment(@spoken.minute)}, spread {traces.value_at(@spoken, :spread).map(words.degrees) else "unknown"}"
      tabindex="0"
      on.pointermove={follow(event)}
      on.pointerleave={if not event.touch { @cursor = none }}
      on.click={
        follow(event)
        try_at_cursor()
      }
      on.blur={@cursor = none}
      on.keydown.left.prevent={nudge(-3)}
      on.keydown.right.prevent={nudge(3)}
      on.keydown.down.prevent={nudge(-1)}
      on.keydown.up.prevent={nudge(1)}
      on.keydown.enter={try_at_cursor()}
    >
      <TemperatureChart/>
      <SpreadChart/>
      <DayAxis/>
    </div>
    <TrialCaption/>
  </section>
}

view TemperatureChart() {
  live limits = session.pour.limits()
  live highest = max(peak(:sensor(:core)), @limits.hottest)

  <header>
    <h2>"Temperatures"</h2>
    for sensor in Sensor.all {
      <Key class="sensor-{sensor.name}" label={sensor.label} series={:sensor(sensor)}/>
    }
    <Key class="outdoors" label="Air" series={:air}/>
    <Key class="cooling" label="Water" series={:water}/>
  </header>
  <Plot
    class="tall"
    label="Temperatures over time"
    scale={Scale { low: -14, high: @highest + 5, every: 20 }}
    limits={[@limits.hottest, @limits.coolest]}
    cursor={@cursor}
  >
    <g class="outdoors"><Lines series={:air}/></g>
    <g class="cooling"><Lines series={:water}/></g>
    for sensor in Sensor.all {
      <g class="sensor-{sensor.name}"><Lines series={:sensor(sensor)}/></g>
    }
  </Plot>
}

view SpreadChart() {
  live limit = session.pour.limits().spread
  live highest = max(max(peak(:spread), traces.peak(trial.points, :spread) / 10), @limit)

  <header>
    <h2>"Spread"</h2>
    <Key class="spread" label="Hottest minus coolest" series={:spread}/>
    if @pointed is some(point) {
      <span class="when">
        {words.moment(point.minute)}
        if point.minute > session.pour.minute() { " (forecast)" }
      </span>
    }
  </header>
  <Plot
    label="Spread over time"
    scale={Scale { low: 0, high: @highest / 10 * 10 + 12, every: 10 }}
    limits={[@limit]}
    cursor={@cursor}
  >
    <g class="spread"><Lines series={:spread}/></g>
    <path
      class="trial"
      class.fails={trial.obstacle is not none}
      d={traces.path(trial.points, :spread)}
    />
  </Plot>
}

// In whole degrees, over the record and the forecast.
fn peak(series: Series) -> Int {
  max(traces.peak(session.pour.history, series), traces.peak(session.outlook, series)) / 10
}

view Key(label: Str, series: Series, ...span) {
  <span class="key" ...>
    {label}
    if @pointed is some(point) {
      <b>" {traces.value_at(point, series).map(value => words.tenths(value)) else "—"}"</b>
    }
  </span>
}

view Lines(series: Series) {
  <path class="forecast" d={traces.path(session.outlook, series)}/>
  <path class="recorded" d={traces.path(session.pour.history, series)}/>
}

view TrialCaption() {
  <p class="caption">
    if trial.start is some(minute) {
      <span class="key trial" class.fails={trial.obstacle is not none}>
        "If uncovered on {words.moment(minute)}: "
        {sentences.trial_result(trial.obstacle, session.pour.limits())}
      </span>
    }
    if trial.picked is not none {
      <button class="link" on.click={trial.clear()}>"Clear"</button>
    } else if trial.can_try {
      <span class="muted">"Click a time ahead to try uncovering then."</span>
    }
  </p>
}
