// What's drawn over the concrete: the pipes and their pump, the blankets, and a worker for scale.
import ../rules/model { Conditions }
import ../rules/slab
import ./frame

const blanket_thickness = 7.0

const hose_levels: List<F64> =
  slab.pipes.filter(pipe => pipe.column == slab.pipes[0].column).map(frame.y_of)

pub view Equipment(conditions: Conditions, may_crack: Bool) {
  <svg
    viewBox="0 0 {frame.width} {frame.height}"
    aria-hidden="true"
    class.flowing={conditions.actual_flow() > 0}
  >
    <StarterBars/>
    if may_crack { <Cracks/> }
    for layer in 0..conditions.blankets { <Blanket layer={layer}/> }
    <Pump has_failed={conditions.has_pump_failed}/>
    for i, pipe in slab.pipes key i {
      <circle class="pipe" cx={frame.x_of(pipe)} cy={frame.y_of(pipe)} r="3"/>
      <circle class="pipe" cx={frame.width - frame.x_of(pipe)} cy={frame.y_of(pipe)} r="3"/>
    }
    <Worker x={frame.right + 52.0}/>
  </svg>
}

// These wait for the walls of the tower.
view StarterBars() {
  for i, wall in [-130.0, 100.0] key i {
    <path
      class="bars"
      d="M {frame.center + wall} {frame.top} {"v -62 m 7.5 62 ".repeat(5)} m -40 -38 h 35 m 0 -15 h -35"
    />
  }
}

view Blanket(layer: Int) {
  live offset = blanket_thickness * (F64(layer) + 0.5)
  live outline = "M {frame.left - @offset} {frame.base} V {frame.top - @offset} H {frame.right + @offset} V {frame.base}"

  <g class="blanket">
    <path d={@outline} stroke-width={blanket_thickness - 1.0}/>
    <path class="stitches" d={@outline}/>
  </g>
}

// These are a warning sign, and not a prediction of where it would crack.
view Cracks() {
  <g class="cracks">
    for i, x in [-226.0, -52.0, 172.0, 248.0] key i {
      <path d="M {frame.center + x} {frame.top} l 3 9 l -5 8 l 6 11 l -3 8 l 2 {6 + 9 * (i % 2)} m -3 -24 l -8 6"/>
    }
  </g>
}

view Pump(has_failed: Bool) {
  live riser = frame.left - 46.0
  live hoses = "M 88 {frame.base - 12.0} H {@riser} V {hose_levels[0]} "
    + hose_levels.map(y => "M {@riser} {y} H {frame.left}").join(" ")

  <path class="hose" d={@hoses}/>
  <path class="water" d={@hoses}/>
  <g class="pump" class.failed={has_failed} transform="translate(22 {frame.base - 46.0})">
    <rect width="68" height="46" rx="5"/>
    <circle class="casing" cx="25" cy="23" r="15"/>
    <path class="impeller" d="M 14 23 H 36 M 25 12 V 34"/>
    <circle class="lamp" cx="55" cy="12" r="4"/>
    <path class="vents" d="M 48 25 h 14 m 0 5 h -14 m 0 5 h 14"/>
  </g>
}

view Worker(x: F64) {
  <g transform="translate({x} {frame.base})" stroke-linecap="round" fill="none">
    <path d="M -4 -3 V -42 M 5 -3 L 4 -42" stroke="#44567a" stroke-width="7"/>
    <path d="M 0 -46 V -62" stroke="#d7e84a" stroke-width="17"/>
    <path d="M -8 -51 h 16" stroke="#eef2f6" stroke-width="2" stroke-linecap="butt"/>
    <path d="M -1 -63 l -5 12 l -10 -3" stroke="#44567a" stroke-width="5"/>
    <path d="M -15 -52 l -6 -9" stroke="#eef2f6" stroke-width="2.5"/>
    <circle cy="-77" r="6" fill="#c98f68"/>
    <path d="M -10 -78 H 7 a 7 8 0 0 0 -14 -1 Z" fill="#fff"/>
  </g>
}
