import ./rules/fixtures { on_day }
import ./rules/sensors { PerSensor }

const tight = Limits { hottest: 65, spread: 18, coolest: 4 }

expect trouble(Finding {}, tight) == ""

expect trouble(Finding { is_too_hot: true, is_too_cold: true }, tight)
  == "hottest over 65 °C and coolest under 4 °C"

test "a gap names its sensors, and any breach that the others show" {
  failed = PerSensor { core: true, top: false, side: true, pipe: true }
  expect capitalized(trouble(Finding { failed, is_too_uneven: true }, tight))
    == "No signal from Core, Side and Pipe; spread over 18 °C"
}

test "a change of limits names each one that changed, in the order of the form" {
  chosen = Limits { spread: 27, hottest: 75, coolest: 0, strength: 30 }
  entry = on_day(2, "08:00", :set_limits(chosen))
  expect deed(DiaryRow { entry, limits: Limits {}, weakness: none })
    == "Changed the limits: spread 20 to 27 °C, hottest 70 to 75 °C, coolest 2 to 0 °C, strength 25 to 30 MPa"
}
