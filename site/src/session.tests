import test_tabs { BrowserTab, becomes_true, role, wait }
import ./helpers { at_time, open_pour, open_saved, set_limit, wait_for_search }
import ./rules/fixtures { fresh_pour, minute_of, on_day }
import ./rules/limits { Limits }

with test_tabs

const ready_notice = "Stopped: it's ready to uncover."

// A pour that's left alone is ready at 20:00 on day 14.
fn stopped_when_ready() -> BrowserTab {
  tab = open_saved(SavedPour { minute: minute_of(14, "19:00") })
  tab.click("+1 h")
  expect tab.is_visible(ready_notice)
  tab
}

test "a cold night takes back the notice that it's ready to uncover" {
  set_time_limit(120s)
  tab = stopped_when_ready()
  tab.click("Cold night")
  expect tab.is_visible("Keep it covered") and not tab.is_visible(ready_notice)
}

type Deed = command | key | slider | new_limits | new_pour | time_passing | just_looking

test "the notice of a stop stays just as long as the pour is as it was then" {
  set_time_limit(240s)
  tab = stopped_when_ready()
  deed = Deed.all[each(0..Deed.all.size)]
  match deed {
    :command => tab.click("Top sensor failure")
    :key => tab.press("l")
    :slider => tab.type("Water temperature", "5")
    :new_limits => set_limit(tab, "Largest spread, °C", "10")
    :new_pour => {
      tab.click("New pour")
      tab.click("Winter pour")
    }
    :time_passing => tab.click("+1 h")
    :just_looking => tab.click("Diary")
  }

  expect tab.is_visible(ready_notice) == (deed == :just_looking)
}

test "a running clock stops once when it's time to uncover, and can be run on" {
  set_time_limit(120s)
  tab = open_pour(fresh_pour(blankets: 3))
  wait_for_search(tab)
  set_limit(tab, "Largest spread, °C", "40")
  var alongside = fresh_pour(blankets: 3)
  alongside.apply(:set_limits(Limits { spread: 40 }))
  while advice_for(alongside) != :uncover { alongside.step() }

  tab.set_frame_rate(4)
  tab.click("12 h/s")
  tab.click("Run")
  expect becomes_true(20s, () => tab.is_visible("Stopped: it's ready to uncover."))
  expect tab.texts(role(:timer)) == [at_time(alongside.minute())] and tab.is_visible("Run")
  tab.click("+1 h")
  expect tab.texts(role(:timer)) == [at_time(alongside.minute() + 60)]
}

fn running_from(start_from: SavedPour) -> BrowserTab {
  tab = open_saved(start_from)
  tab.set_frame_rate(5)
  tab.click("1 h/s")
  tab.click("Run")
  tab
}

test "a running clock stops at a breach that a repaired sensor brings to light" {
  set_time_limit(120s)
  tab = running_from(SavedPour {
    minute: minute_of(4, "00:00"),
    diary: [on_day(2, "08:00", :fail_sensor(:side))],
  })

  tab.click("Side sensor failure")
  wait(1s)
  expect tab.is_visible("Outside limits") and tab.is_visible("Stopped: spread over 20 °C.")
  expect tab.is_visible("Run")
}

table Change       | notice: Str {
  tighter_limit    | "Stopped: spread over 10 °C."
  looser_limit     | "Stopped: it's ready to uncover."
  repaired_sensor  | "Stopped: it's ready to uncover."
  cooler_water     | "Stopped: it's ready to uncover."
  called_off_night | "Stopped: it's ready to uncover."
  another_blanket  | ""
}

// By day 11, a pour that has been cooled hard is ready, unless something stands in the way.
fn held_back_until(change: Change) -> SavedPour {
  var held_back = SavedPour {
    minute: minute_of(11, "00:00"),
    diary: [on_day(2, "08:00", :set_flow(40)), on_day(2, "08:00", :set_water(20))],
  }

  match change {
    :repaired_sensor => held_back.diary.push(on_day(11, "00:00", :fail_sensor(:top)))
    :cooler_water => held_back.diary.push(on_day(11, "00:00", :set_water(40)))
    :called_off_night => held_back.diary.push(on_day(11, "00:00", :bring_cold_night))
    :tighter_limit | :looser_limit | :another_blanket => held_back.limits.strength = 50
  }

  held_back
}

test "a running clock stops for any change that brings a breach or the advice, and for no other" {
  set_time_limit(240s)
  change = Change.all[each(0..Change.all.size)]
  tab = running_from(held_back_until(change))
  wait(1s)
  expect tab.is_visible("Keep it covered") and tab.is_visible("Pause")
  match change {
    :tighter_limit => set_limit(tab, "Largest spread, °C", "10")
    :looser_limit => set_limit(tab, "Strength needed, MPa", "25")
    :repaired_sensor => tab.click("Top sensor failure")
    :cooler_water => tab.type("Water temperature", "20")
    :called_off_night => tab.click("Cold night")
    :another_blanket => tab.click("Lay a blanket")
  }

  changed_at = tab.texts(role(:timer))
  wait(1s)
  if change.notice.is_empty() {
    expect tab.is_visible("Pause") and tab.texts(role(:timer)) != changed_at
  } else {
    expect tab.is_visible(change.notice) and tab.texts(role(:timer)) == changed_at
  }
}
