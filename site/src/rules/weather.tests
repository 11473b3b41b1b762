const mild = Climate { mean_air: 13.0, daily_swing: 5.0, rock: 12.0 }

test "the air is warmest at three in the afternoon, and coolest twelve hours later" {
  expect air_temperature(mild, none, 15 * hour).is_near(18.0, 0.001)
  expect air_temperature(mild, none, 4 * day + 3 * hour).is_near(8.0, 0.001)
}

test "a cold night starts at the next dusk" {
  expect ColdNight.next_after(0).from == 18 * hour
  expect ColdNight.next_after(day + 17 * hour + 45).from == day + 18 * hour
  expect ColdNight.next_after(day + 18 * hour).from == 2 * day + 18 * hour
}

test "a cold night is 15 degrees colder at two in the morning, and leaves other nights alone" {
  night = ColdNight.next_after(day)
  for (minute, drop) in [
    (day + 2 * hour, 0.0),
    (2 * day + 2 * hour, 15.0),
    (3 * day + 2 * hour, 0.0),
  ] {
    chill = air_temperature(mild, none, minute) - air_temperature(mild, night, minute)
    expect chill.is_near(drop, 0.001)
  }
}
