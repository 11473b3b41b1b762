import test_tabs { BrowserTab }
import ./helpers { open_saved }

with test_tabs

const ready_notice = "Stopped: it's ready to uncover."

// A pour that's left alone is ready at 20:00 on day 14.
fn stopped_when_ready() -> BrowserTab {
  tab = open_saved(SavedPour { minute: 14 * 1440 - 5 * 60 })
  tab.click("+1 h")
  expect tab.is_visible(ready_notice)
  tab
}

test "a cold night takes back the notice that it's ready to uncover" {
  set_time_limit(120s)
  tab = stopped_when_ready()
  tab.click("Cold night")
  expect tab.is_visible("Keep it covered") and not tab.is_visible(ready_notice)
}
