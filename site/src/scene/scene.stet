// The cross-section of the foundation, in its building site.
import ../rules/clock
import ../rules/model
import ../rules/sensors { Sensor }
import ../rules/slab { node_of }
import ../session
import ../words
import ./backdrop { Backdrop }
import ./equipment { Equipment }
import ./frame { across, down }
import ./heat_map { HeatMap }

pub view Scene() {
  <div class="stage">
    <CrossSection/>
    if session.pour.minute() == clock.handover { <Brief/> }
  </div>
}

view Brief() {
  <p class="brief">
    <b>"The night shift has handed you this pour. "</b>
    "Keep its hottest and coolest sensors within {session.pour.limits().spread} °C of each other, "
    "and get the blankets off as early as you can."
  </p>
}

view CrossSection() {
  live minute = session.pour.minute()
  live conditions = session.pour.model.conditions

  <section
    class="scene"
    aria-label="Cross-section"
    style.aspect-ratio="{frame.width} / {frame.height}"
  >
    <Backdrop minute={@minute} chill={@conditions.cold_night?.severity(@minute) else 0.0}/>
    <div
      class="concrete"
      style.left="{across(frame.left)}%"
      style.top="{down(frame.top)}%"
      style.width="{across(frame.right - frame.left)}%"
      style.height="{down(frame.base - frame.top)}%"
    >
      <HeatMap slab={session.pour.model.slab}/>
    </div>
    <Equipment conditions={@conditions} may_crack={session.pour.finding().is_too_uneven}/>
    for sensor in Sensor.all { <SensorTag sensor={sensor}/> }
    <p class="air">"Air " <b>{words.degrees(model.to_tenths(session.pour.model.air()))}</b></p>
    <div
      class="legend"
      role="img"
      aria-label="The colors run from blue at 0 °C to dark red at 80 °C"
    >
      <span>"0"</span><span>"20"</span><span>"40"</span><span>"60"</span><span>"80 °C"</span>
    </div>
  </section>
}

view SensorTag(sensor: Sensor) {
  live reading = session.pour.sample().at(sensor)

  <p
    class="sensor sensor-{sensor.name}"
    class.failed={@reading is none}
    style.left="{across(frame.x_of(node_of(sensor)))}%"
    style.top="{down(frame.y_of(node_of(sensor)))}%"
  >
    <span class="tag"><small>"{sensor.label} "</small><b>{words.reading(@reading)}</b></span>
  </p>
}
