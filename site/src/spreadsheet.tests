import ./rules/limits { Limits }
import ./rules/sensors { PerSensor }

test "a failed sensor's cell is blank, and its minute is a gap" {
  var logbook = Logbook(Limits {})
  logbook.add_minute(PerSensor { core: 505, top: 400, side: 390, pipe: 450 })
  logbook.add_minute(PerSensor { core: 505, top: none, side: 390, pipe: 450 })
  logbook.add_minute(PerSensor { core: 150, top: 20, side: -5, pipe: 100 })
  expect to_csv(logbook).lines() == [
    "minute,core_celsius,top_celsius,side_celsius,pipe_celsius,verdict",
    "0,50.5,40.0,39.0,45.0,within",
    "1,50.5,,39.0,45.0,gap",
    "2,15.0,2.0,-0.5,10.0,outside",
  ]
}

test "the verdicts go by her limits, and a breach during a gap is still a gap" {
  var logbook = Logbook(Limits { hottest: 50 })
  logbook.add_minute(PerSensor { core: 505, top: 400, side: 390, pipe: 450 })
  logbook.add_minute(PerSensor { core: 505, top: none, side: 390, pipe: 450 })
  expect to_csv(logbook).lines()[1..] == ["0,50.5,40.0,39.0,45.0,outside", "1,50.5,,39.0,45.0,gap"]
}
