import ../rules/sensors { PerSensor }

const points = [
  Point { minute: 0, air: -30, sample: PerSensor { core: 500, top: 400, side: 380, pipe: 420 } },
  Point { minute: 15, air: 0, sample: PerSensor { core: 510, top: 410, side: 385, pipe: 300 } },
  Point { minute: 30, air: 25, sample: PerSensor { core: 900, top: none, side: 390, pipe: 420 } },
  Point { minute: 45, air: 40, sample: PerSensor { core: 530, top: 430, side: 395, pipe: 420 } },
]

expect path(points, :air) == "M0,30 L15,0 L30,-25 L45,-40 "
expect path(points, :sensor(:top)) == "M0,-400 L15,-410 M45,-430 "
expect path(points, :spread) == "M0,-120 L15,-210 M45,-135 "
expect path([], :air) == ""
expect peak(points, :spread) == 210 and peak(points, :sensor(:core)) == 900
