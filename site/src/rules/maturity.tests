fn matured(sample: Sample, hours: Int) -> Maturity {
  var maturity = Maturity()
  for _ in 0..hours * 60 { maturity.add_minute(sample) }
  maturity
}

test "each sensor earns its own degree-hours, and frost and failure earn none" {
  maturity = matured(PerSensor { core: 555, top: 200, side: -50, pipe: none }, 10)
  expect Sensor.all.map(sensor => maturity.degree_hours(sensor)) == [555, 200, 0, 0]
}

test "strength follows the mix's curve" {
  expect strength_after(0) == 0 and strength_after(240) == 0
  expect strength_after(2740) == 300
  expect strength_after(28 * 24 * 20) == 504
}

test "the weakest strength is that of the least mature sensor" {
  maturity = matured(PerSensor { core: 600, top: 400, side: 274, pipe: 500 }, 100)
  expect maturity.weakest_strength() == 300
}
