import test_tabs { css, open_tab, role, wait }
import ../helpers {
  at_time, open_pour, pass_hours, set_limit, suggest, uncover_anyway, wait_for_search,
}
import ../rules/fixtures { fresh_pour, minute_of }

with test_tabs

test "the figures are the spread, the hottest and the coolest of the sensors" {
  tab = open_tab("/")
  expect tab.texts(css(".sensor b")) == ["54.5 °C", "41.8 °C", "39.6 °C", "41.9 °C"]
  expect tab.texts(css(".figures dt")) == ["Spread ≤ 20", "Hottest ≤ 70", "Coolest ≥ 2"]
  expect tab.texts(css(".figures dd")) == ["14.9 °C", "54.5 °C", "39.6 °C"]
  expect tab.texts(css(".verdict")) == ["Within limits"] and tab.count(css(".cracks")) == 0
}

test "the clock stops at a breach, just when it was forecast, and can be run on" {
  set_time_limit(120s)
  var pour = fresh_pour()
  while not pour.finding().is_breach() { pour.step() }

  tab = open_tab("/")
  expect tab.is_visible("Forecast: spread over 20 °C by {at_time(pour.minute())}.")
  tab.set_frame_rate(5)
  tab.click("12 h/s")
  tab.click("Run")
  wait(3s)
  expect tab.texts(role(:timer)) == [at_time(pour.minute())]
  expect tab.texts(css(".verdict")) == ["Outside limits"]
    and tab.is_visible("Stopped: spread over 20 °C.")
  expect tab.texts(css(".figures .outside dt")) == ["Spread ≤ 20"]
    and tab.count(css(".cracks")) == 1
  tab.click("+1 h")
  expect tab.texts(role(:timer)) == [at_time(pour.minute() + 60)]
}

test "more blankets clear the forecast's warning, and icy water brings another" {
  set_time_limit(120s)
  tab = open_tab("/")
  expect tab.is_visible("Try another blanket.")
  tab.click("Lay a blanket")
  tab.click("Lay a blanket")
  expect tab.texts(css(".heads-up")) == ["Forecast: no breach on these settings."]
  tab.type("Water temperature", "5")
  expect tab.is_visible("Try warmer water.")
}

test "a failed sensor is never shown as within limits" {
  tab = open_tab("/")
  tab.click("Top sensor failure")
  expect tab.texts(css(".verdict")) == ["Gap in the record"]
    and tab.is_visible("No signal from Top.")
  expect tab.texts(css(".figures dd")) == ["—", "—", "—"]
}

test "the sliders stay where they are while the forecast changes" {
  set_time_limit(120s)
  tab = open_tab("/")
  tab.resize(1280, 800)
  before = tab.bounding_box("Water temperature")
  for degrees in ["5", "18", "40"] {
    tab.type("Water temperature", degrees)
    wait_for_search(tab)
    expect tab.bounding_box("Water temperature") == before
  }
}

test "the forecast's warning goes by her limits, and ends when the breach is over" {
  set_time_limit(120s)
  var pour = fresh_pour(blankets: 3)
  while pour.model.temperatures().core <= 580 { pour.step() }

  tab = open_pour(fresh_pour(blankets: 3))
  wait_for_search(tab)
  set_limit(tab, "Hottest, °C", "58")
  expect tab.is_visible("Forecast: hottest over 58 °C by {at_time(pour.minute())}.")
  wait_for_search(tab)
  tab.click("Skip ahead")
  expect tab.is_visible("Stopped: hottest over 58 °C.")
  wait(1s)
  tab.click("Skip ahead")
  expect tab.texts(css(".heads-up")) == ["Forecast: no breach on these settings."]
}

test "more cooling isn't hinted when the water is at its fastest and coldest" {
  set_time_limit(120s)
  tab = open_pour(fresh_pour(blankets: 3))
  wait_for_search(tab)
  set_limit(tab, "Hottest, °C", "50")
  tab.type("Water flow", "40")
  expect tab.is_visible("Try more or colder water.")
  tab.type("Water temperature", "5")
  expect tab.texts(css(".heads-up")) == ["Hottest over 50 °C."]
}

const heads_up = css(".heads-up")
const check_first = "Check the water before you repair the pump: a repair now brings a breach by"

test "a repair that would bring the breach sooner is warned of, until the water is put right" {
  set_time_limit(240s)
  tab = open_pour(fresh_pour(blankets: 3, flow: 40))
  suggest(tab)
  pass_hours(tab, 48)
  tab.click("Pump failure")
  warning = "Forecast: spread over 20 °C by Day 13, 03:30."
  expect tab.texts(role(:timer)) == ["Day 4, 08:00"]
  expect tab.texts(heads_up) == ["{warning} Repair the pump."]

  // The plan goes on lowering the water while none flows.
  pass_hours(tab, 24)
  expect tab.texts(heads_up) == ["{warning} {check_first} Day 5, 18:15."]
  tab.click("Clear all steps")
  expect tab.texts(heads_up) == ["{warning} {check_first} Day 5, 18:15."]
  tab.type("Water temperature", "20")
  expect tab.texts(heads_up) == ["{warning} Repair the pump."]
  tab.click("Pump failure")
  expect tab.texts(heads_up) == ["Forecast: no breach on these settings."]
}

test "once the limits are broken, the hint is just to repair the pump" {
  set_time_limit(120s)
  tab = open_tab("/")
  tab.click("Pump failure")
  expect tab.texts(heads_up)
    == ["Forecast: spread over 20 °C by Day 3, 03:00. {check_first} Day 3, 01:00."]
  pass_hours(tab, 40)
  expect tab.texts(role(:timer)) == ["Day 4, 00:00"]
  expect tab.texts(heads_up) == ["Spread over 20 °C. Repair the pump."]
}

test "concrete that will be too cold gets a hint for a blanket, even while the pump is out" {
  set_time_limit(120s)
  tab = open_pour(fresh_pour(:winter))
  tab.type("Largest spread, °C", "40")
  set_limit(tab, "Coolest, °C", "20")
  tab.click("Pump failure")
  uncover_anyway(tab)
  expect tab.texts(heads_up)
    == ["Forecast: coolest under 20 °C by Day 2, 20:45. Try another blanket."]
}

test "the long hint fits, and the sliders stay where they are as the water makes it come and go" {
  set_time_limit(120s)
  var pour = fresh_pour(blankets: 3, flow: 40)
  pour.run_until(minute_of(4, "00:00"))
  pour.apply(:fail_pump)
  pour.run_until(minute_of(10, "00:00"))
  tab = open_pour(pour)
  for width in [320, 340, 360, 390, 672, 700, 1280] {
    tab.resize(width, 800)
    tab.type("Water temperature", "35")
    expect tab.is_visible("Repair the pump.")
    height = tab.bounding_box(heads_up).height
    tab.type("Water temperature", "5")
    expect tab.has_text(heads_up, check_first) and not tab.overflows_horizontally(heads_up)
    expect tab.bounding_box(heads_up).height == height
  }
}
