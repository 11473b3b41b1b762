import test_tabs { BrowserTab, wait }
import ./helpers { on_day, open_saved }

with test_tabs

const ready_notice = "Stopped: it's ready to uncover."

// A pour that's left alone is ready at 20:00 on day 14.
fn stopped_when_ready() -> BrowserTab {
  tab = open_saved(SavedPour { minute: 14 * 1440 - 5 * 60 })
  tab.click("+1 h")
  expect tab.is_visible(ready_notice)
  tab
}

test "a cold night takes back the notice that it's ready to uncover" {
  set_time_limit(120s)
  tab = stopped_when_ready()
  tab.click("Cold night")
  expect tab.is_visible("Keep it covered") and not tab.is_visible(ready_notice)
}

type Deed = command | key | slider | new_limits | new_pour | time_passing | just_looking

test "the notice of a stop stays just as long as the pour is as it was then" {
  set_time_limit(240s)
  tab = stopped_when_ready()
  deed = Deed.all[each(0..Deed.all.size)]
  match deed {
    :command => tab.click("Top sensor failure")
    :key => tab.press("l")
    :slider => tab.type("Water temperature", "5")
    :new_limits => {
      tab.type("Largest spread, °C", "10")
      tab.click("Apply limits")
    }
    :new_pour => {
      tab.click("New pour")
      tab.click("Winter pour")
    }
    :time_passing => tab.click("+1 h")
    :just_looking => tab.click("Diary")
  }

  expect tab.is_visible(ready_notice) == (deed == :just_looking)
}

fn running_from(saved: SavedPour) -> BrowserTab {
  tab = open_saved(saved)
  tab.set_frame_rate(5)
  tab.click("1 h/s")
  tab.click("Run")
  tab
}

test "a running clock stops at a breach that a repaired sensor brings to light" {
  set_time_limit(120s)
  tab = running_from(SavedPour { minute: 3 * 1440, diary: [on_day(2, :fail_sensor(:side))] })
  tab.click("Side sensor failure")
  wait(1s)
  expect tab.is_visible("Outside limits") and tab.is_visible("Stopped: spread over 20 °C.")
  expect tab.is_visible("Run")
}
