// The sky, the city and the ground, which are behind the foundation.
import math { pi, tau }
import ../rules/clock { hour_of_day }
import ./frame

// The left edge, width and height of each building on the skyline.
const buildings = [
  (-6, 46, 150), (44, 34, 196), (82, 50, 128), (136, 30, 232), (172, 52, 256), (230, 38, 226),
  (290, 44, 244), (560, 48, 238), (614, 30, 268), (650, 56, 232), (716, 40, 250), (764, 44, 176),
  (812, 36, 214), (852, 74, 138),
]

// `chill` is how hard a cold night is biting, from 0 to 1.
pub view Backdrop(minute: Int, chill: F64) {
  live hour = hour_of_day(minute)
  live sun_height = -(tau * @hour / 24.0).cos()
  live daylight = (0.5 + 1.8 * @sun_height).clamp(0.0, 1.0)
  live twilight = max(1.0 - 3.0 * @sun_height.abs(), 0.0)

  <svg viewBox="0 0 {frame.width} {frame.height}" aria-hidden="true">
    <Paints/>
    <rect width={frame.width} height={frame.base} fill="url(#night)"/>
    <Stars/>
    <rect width={frame.width} height={frame.base} fill="url(#day)" opacity={@daylight}/>
    <rect width={frame.width} height={frame.base} fill="url(#twilight)" opacity={@twilight}/>
    <SunOrMoon hour={@hour}/>
    <Skyline darkness={1.0 - @daylight}/>
    <Crane/>
    <rect class="frost" width={frame.width} height={frame.base} fill="url(#frost)" opacity={chill}/>
    <rect y={frame.base} width={frame.width} height={frame.height - frame.base} fill="url(#rock)"/>
  </svg>
}

view Paints() {
  <defs>
    <linearGradient id="night" x2="0" y2="1">
      <stop stop-color="#070b1c"/><stop offset="1" stop-color="#1c2a4d"/>
    </linearGradient>
    <linearGradient id="day" x2="0" y2="1">
      <stop stop-color="#2f5f96"/><stop offset="1" stop-color="#8db4d2"/>
    </linearGradient>
    <linearGradient id="twilight" x2="0" y2="1">
      <stop stop-color="#6b4a8c" stop-opacity="0.1"/>
      <stop offset="0.6" stop-color="#e58a5c" stop-opacity="0.7"/>
    </linearGradient>
    <pattern id="windows" width="9" height="13" patternUnits="userSpaceOnUse">
      <rect x="3" y="4" width="3" height="4" fill="#ffd98a"/>
    </pattern>
    <pattern id="frost" width="54" height="46" patternUnits="userSpaceOnUse">
      <rect width="54" height="46" fill="#bfe0ff" opacity="0.16"/>
      <path class="flakes" d="M 8 9 h 0 M 33 4 h 0 M 22 26 h 0 M 47 21 h 0 M 39 40 h 0 M 5 35 h 0"/>
    </pattern>
    <pattern id="rock" width="46" height="22" patternUnits="userSpaceOnUse">
      <rect width="46" height="22" fill="#2b2a2e"/>
      <path d="M 2 6 l 15 2 M 26 15 l 17 -2 M 8 18 l 7 0 M 32 4 l 6 1" stroke="#3d3b40"/>
    </pattern>
  </defs>
}

view Stars() {
  for star in 1..=40 {
    <circle cx={star * star * 37 % 920} cy={star * 53 % 110} r="0.8" fill="#dfe8ff"/>
  }
}

// The sun crosses the sky from six to six, and the moon does for the rest of the day.
view SunOrMoon(hour: F64) {
  live progress = (hour + 6.0).floor_mod(12.0) / 12.0

  <circle
    class={if 6.0 <= hour < 18.0 { "sun" } else { "moon" }}
    cx={frame.width * @progress}
    cy={150.0 - 122.0 * (pi * @progress).sin()}
    r="12"
  />
}

view Skyline(darkness: F64) {
  for i, (x, width, height) in buildings key i {
    y = frame.base - F64(height)
    <rect class="building" x={x} y={y} width={width} height={height}/>
    <rect
      x={x + 3}
      y={y + 5.0}
      width={width - 6}
      height={height}
      fill="url(#windows)"
      opacity={0.04 + 0.2 * darkness}
    />
  }
}

view Crane() {
  live lattice = "M 838 {frame.base} " + "l 12 -12 l -12 -12 ".repeat(12)

  <g class="crane">
    <path d="M 838 {frame.base} V 38 L 844 12 L 850 38 V {frame.base} {@lattice}"/>
    <path d="M 640 38 H 900 M 652 31 H 838 M 700 31 L 844 12 L 896 38 M 640 38 {"l 11 -7 l 11 7 ".repeat(9)}"/>
    <path d="M 690 38 V 66 q 5 4 0 7 M 882 39 v 9 h 16 v -9"/>
  </g>
}
