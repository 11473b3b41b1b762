// The frame of a chart, with time across it and degrees up it.
import ../rules/clock { day, end_of_forecast, end_of_watch }
import ../session

// These are in whole degrees.
pub data Scale { low: Int, high: Int, every: Int }

pub view Plot(label: Str, scale: Scale, limits: [Int], cursor: Int?, children: view(), ...div) {
  live now = session.pour.minute()
  live (top, height) = (-10 * scale.high, 10 * (scale.high - scale.low))
  live ticks = List.filled_by(scale.high / scale.every + 1, i => i * scale.every)

  fn down(degrees: Int) -> F64 {
    100.0 * F64(scale.high - degrees) / F64(scale.high - scale.low)
  }

  <div class="plot" ...>
    <svg
      viewBox="0 {@top} {end_of_forecast} {@height}"
      preserveAspectRatio="none"
      role="img"
      aria-label={label}
    >
      <rect class="past" y={@top} width={@now} height={@height}/>
      for incident in session.pour.logbook.incidents() key incident.from {
        <rect
          class="band {incident.finding.verdict().name}"
          x={incident.from}
          y={@top}
          width={incident.to - incident.from}
          height={@height}
        />
      }
      for tick in @ticks { <path class="grid" d="M0,{-10 * tick} H{end_of_forecast}"/> }
      for days in 1..end_of_forecast / day {
        <path class="grid" d="M{days * day},{@top} v{@height}"/>
      }
      <path class="end" d="M{end_of_watch},{@top} v{@height}"/>
      for i, limit in limits key i {
        <path class="limit" d="M0,{-10 * limit} H{end_of_forecast}"/>
      }
      children()
      <path class="now" d="M{@now},{@top} v{@height}"/>
      if cursor is some(minute) { <path class="cursor" d="M{minute},{@top} v{@height}"/> }
    </svg>
    for tick in @ticks {
      <span class="tick" style.top="{down(tick)}%" aria-hidden="true">"{tick}°"</span>
    }
  </div>
}

pub view DayAxis() {
  <div class="days" aria-hidden="true">
    <span class="tick">"Day"</span>
    for number in 1..=end_of_forecast / day {
      <span class.beyond={number > clock.watched_days}>"{number}"</span>
    }
  </div>
}
