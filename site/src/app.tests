import test_tabs { BrowserTab, css, open_tab, role, wait }
import ./helpers { earliest_of, open_saved, pass_hours, set_limit, sliders_of, steps_of, suggest }
import ./rules/fixtures { fresh_pour, minute_of, on_day }
import ./rules/forecast
import ./rules/saving { SavedPour }

with test_tabs

test "the first watch in README.md runs as it's shown there" {
  set_time_limit(240s)
  tab = open_tab("/")
  expect tab.is_visible("Forecast: spread over 20 °C by Day 3, 01:00.")
  tab.click("Lay a blanket")
  tab.click("Lay a blanket")
  tab.type("Water flow", "40")
  expect tab.is_visible("Forecast: no breach on these settings.")
  expect earliest_of(tab) == "Day 13, 15:15"

  suggest(tab)
  expect sliders_of(tab) == "40 at 25" and steps_of(tab).size == 7
  expect earliest_of(tab) == "Day 9, 01:00"
  tab.click("Skip ahead")
  expect tab.texts(role(:timer)) == ["Day 9, 01:00"] and tab.is_visible("Ready to uncover")
  tab.click("Lift all the blankets")
  tab.click("Skip to the end")
  expect tab.texts(css(".report h3")) == ["Every minute was within limits"]
  expect tab.texts(css(".report dd"))
    == ["Day 9, 01:00", "59.7 °C", "20.0 °C", "46.5 MPa", "0 min", "0 min"]
}

test "the clock waits at the handover until it's run, and stops when it's paused" {
  tab = open_tab("/")
  wait(1s)
  expect tab.texts(role(:timer)) == ["Day 2, 08:00"]
  tab.click("1 h/s")
  tab.click("Run")
  wait(2100ms)
  tab.click("Pause")
  wait(1s)
  expect tab.texts(role(:timer)) == ["Day 2, 10:00"]
  tab.click("+1 h")
  expect tab.texts(role(:timer)) == ["Day 2, 11:00"]
}

test "a reload brings back the pour as it was" {
  set_time_limit(120s)
  tab = open_tab("/")
  tab.click("Lay a blanket")
  tab.click("Side sensor failure")
  set_limit(tab, "Hottest, °C", "65")
  tab.click("+1 h")
  before = tab.screen()
  tab.reload()
  expect tab.screen() == before
}

test "a failure or a limit is kept by a reload, though the clock hasn't moved since" {
  set_time_limit(120s)
  tab = open_tab("/")
  tab.click("Top sensor failure")
  tab.reload()
  expect tab.is_visible("No signal from Top.")
  set_limit(tab, "Largest spread, °C", "25")
  tab.reload()
  expect tab.is_visible("Spread ≤ 25")
}

test "a saved pour that can't be read gives the latest one, or failing that a fresh one" {
  set_time_limit(120s)
  unreadable = `{"limits": {"spread": 900}}`
  tab = open_tab("/")
  tab.click("+1 h")
  tab.store(:tab, "pour", unreadable, is_heard: false)
  tab.reload()
  expect tab.texts(role(:timer)) == ["Day 2, 09:00"]

  tab.store(:tab, "pour", unreadable, is_heard: false)
  tab.store(:local, "latest-pour", unreadable, is_heard: false)
  tab.reload()
  expect tab.texts(role(:timer)) == ["Day 2, 08:00"] and tab.is_visible("Spread ≤ 20")
}

test "the page fits a phone and a tablet, and the sensors' tags stay apart and in the picture" {
  set_time_limit(120s)
  tab = open_tab("/")
  tab.click("Side sensor failure")
  tab.click("+1 h")
  for width in [360, 768, 1024] {
    tab.resize(width, 800)
    expect not tab.overflows_horizontally(css("html"))
    scene = tab.bounding_box(css(".scene"))
    tags = tab.bounding_boxes(css(".sensor .tag"))
    for i, tag in tags {
      expect tag.x + tag.width <= scene.x + scene.width
      expect not tags[..i].any(other => other.overlaps(tag))
    }
  }
}

test "random use never breaks the page" {
  set_time_limit(240s)
  tab = open_tab("/")
  tab.set_frame_rate(4)
  tab.run_random_steps(80)
}

// The logbook's count of past minutes is the only place left out.
fn gives_all_clear(tab: BrowserTab) -> Bool {
  said = tab.texts(css(".desk, .caption")).join(" ").lower_ascii()
  ["within", "no breach", "ready to uncover"].any(phrase => said.contains(phrase))
}

test "nothing gives the all-clear while a sensor is out, covered or bare, or at the end" {
  set_time_limit(240s)
  var diary = [
    on_day(2, "08:00", :set_blankets(3)), on_day(2, "08:00", :set_flow(40)),
    on_day(7, "00:00", :set_water(20)),
  ].list()
  if each(false, true) { diary.push(on_day(13, "00:00", :set_blankets(0))) }
  minute = each(minute_of(14, "00:00"), minute_of(14, "24:00"))
  expect gives_all_clear(open_saved(SavedPour { minute, diary }))
  diary.push(on_day(14, "00:00", :fail_sensor(:side)))
  expect not gives_all_clear(open_saved(SavedPour { minute, diary }))
}

test "each promise about bare concrete names the last day that the forecast covers" {
  set_time_limit(120s)
  tab = open_saved(SavedPour { minute: minute_of(14, "20:00") })
  last_minute = forecast.forecast(fresh_pour().model).last()?.minute else panic("it has points")
  var promises = tab.texts(css(".advice p, .caption .trial"))
  tab.click("Lift all the blankets")
  promises += tab.texts(css(".advice p, .caption .trial"))
  expect promises.size == 3
  for promise in promises {
    expect promise.contains("limits through day {last_minute / 1440}")
  }
}

test "closing the tab loses neither the pour nor her limits" {
  set_time_limit(120s)
  tab = open_tab("/")
  set_limit(tab, "Largest spread, °C", "18")
  tab.click("Top sensor failure")
  tab.click("+1 h")
  tab.close()
  again = open_tab("/")
  expect again.is_visible("Spread ≤ 18")
  expect again.texts(css(".tally dd")) == ["1,920 min", "0 min", "60 min"]
}

test "each open tab keeps its own pour, and a new tab takes up the one that was changed last" {
  set_time_limit(240s)
  first = open_tab("/")
  second = open_tab("/")
  first.click("Top sensor failure")
  second.click("Core sensor failure")
  first.click("+1 h")
  match each("command", "limits", "clock", "new pour") {
    "command" => second.click("Lay a blanket")
    "limits" => set_limit(second, "Hottest, °C", "65")
    "clock" => pass_hours(second, 2)
    else => {
      second.click("New pour")
      second.click("Winter pour")
      second.click("Side sensor failure")
    }
  }

  (in_first, in_second) = (first.screen(), second.screen())
  second.close()
  first.reload()
  expect first.screen() == in_first
  expect open_tab("/").screen() == in_second
}
