// The sensors' temperatures and their spread, as they've been and as they're forecast.
import ../rules/sensors { Sensor }
import ../session
import ./plot { DayAxis, Plot, Scale }
import ./traces { Series }

const temperature_scale = Scale { low: -15, high: 92, every: 20 }

pub view Charts() {
  live now = session.pour.minute()
  live limits = session.pour.limits()
  live incidents = session.pour.logbook.incidents()

  <section class="panel charts" aria-label="Charts">
    <header>
      <h2>"Temperatures"</h2>
      for sensor in Sensor.all {
        <span class="key sensor-{sensor.name}">{sensor.label}</span>
      }
      <span class="key outdoors">"Air"</span>
    </header>
    <Plot
      label="Temperatures over time"
      scale={temperature_scale}
      limits={[@limits.hottest, @limits.coolest]}
      now={@now}
      incidents={@incidents}
    >
      <g class="outdoors"><Lines series={:air}/></g>
      for sensor in Sensor.all {
        <g class="sensor-{sensor.name}"><Lines series={:sensor(sensor)}/></g>
      }
    </Plot>
    <header>
      <h2>"Spread"</h2>
      <span class="key spread">"Hottest minus coolest"</span>
    </header>
    <Plot
      label="Spread over time"
      scale={spread_scale()}
      limits={[@limits.spread]}
      now={@now}
      incidents={@incidents}
    >
      <g class="spread"><Lines series={:spread}/></g>
    </Plot>
    <DayAxis/>
  </section>
}

view Lines(series: Series) {
  <path class="forecast" d={traces.path(session.outlook, series)}/>
  <path class="recorded" d={traces.path(session.pour.history, series)}/>
}

// The scale grows to fit the lines, ten degrees at a time.
fn spread_scale() -> Scale {
  tenths = max(traces.peak(session.pour.history, :spread), traces.peak(session.outlook, :spread))
  highest = max(tenths / 10, session.pour.limits().spread)
  Scale { low: 0, high: max(highest / 10, 2) * 10 + 12, every: 10 }
}
