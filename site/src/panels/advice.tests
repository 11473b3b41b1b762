import test_tabs { css }
import ../helpers { open_pour, open_saved, set_limit, wait_for_search }
import ../rules/fixtures { fresh_pour, minute_of, on_day }
import ../rules/limits { Limits }
import ../rules/saving { SavedPour }

with test_tabs

test "the advice is taken back while there's trouble" {
  set_time_limit(120s)
  tab = open_pour(fresh_pour(blankets: 3, flow: 40))
  wait_for_search(tab)
  tab.click("Skip ahead")
  for trouble in ["Cold night", "Pump failure", "Core sensor failure"] {
    tab.click(trouble)
    expect tab.is_visible("Keep it covered") and not tab.is_visible("Lift all the blankets")
    tab.click(trouble)
    expect tab.is_visible("Ready to uncover")
  }
}

test "bare concrete is said to stay within limits only while its forecast does" {
  set_time_limit(120s)
  tab = open_saved(SavedPour { minute: minute_of(14, "20:00") })
  tab.click("Lift all the blankets")
  expect tab.has_text(css(".advice"), "is forecast to stay within your limits")
  set_limit(tab, "Largest spread, °C", "19")
  expect tab.has_text(css(".advice"), "won't stay within your limits")
}

test "bare concrete isn't said to stay within limits while a sensor is out" {
  set_time_limit(120s)
  tab = open_saved(SavedPour { minute: minute_of(14, "20:00") })
  tab.click("Lift all the blankets")
  tab.click("Top sensor failure")
  expect tab.texts(css(".advice p"))
    == ["While a sensor is out, nobody can say that the bare concrete keeps your limits."]
}

test "while the pump is out, the advice says that it counts on that, covered or bare" {
  set_time_limit(120s)
  tab = open_saved(SavedPour {
    minute: minute_of(7, "00:00"),
    diary: [on_day(2, "08:00", :set_limits(Limits { spread: 40 }))],
  })

  is_bare = each(false, true)
  if is_bare { tab.click("Lift all the blankets") }
  promise = if is_bare {
    "The bare concrete is forecast to stay within your limits through day 17"
  } else {
    "Without blankets, the forecast stays within your limits through day 17"
  }

  tab.click("Pump failure")
  expect tab.texts(css(".advice h3")) == [if is_bare { "Uncovered" } else { "Ready to uncover" }]
  expect tab.texts(css(".advice p")) == ["{promise}, if the pump stays out."]
  tab.click("Pump failure")
  expect tab.texts(css(".advice p")) == ["{promise}, if the water stays as it is."]
}
