import test_tabs { open_tab, role }
import ./helpers { diary_of, open_finished }

with test_tabs

test "the keys do what the help says" {
  tab = open_tab("/")
  tab.click("How it works")
  expect tab.has_text(role(:dialog), "Go on an hour")
  tab.click("Back to the pour")
  for key in ["b", "b", "b", "l", "h"] { tab.press(key) }
  expect tab.is_visible("2 blankets") and tab.texts(role(:timer)) == ["Day 2, 09:00"]
  tab.press("p")
  expect tab.is_visible("Pause")
}

test "a key that's typed in a field or at a question isn't a shortcut" {
  tab = open_tab("/")
  tab.press_in("Hottest, °C", "b")
  tab.click("Lift a blanket")
  tab.press("b")
  tab.press("escape")
  expect tab.is_visible("1 blanket")
}

test "no key does anything once the watch is over" {
  set_time_limit(120s)
  tab = open_finished([])
  for key in ["l", "b", "p", "h"] {
    tab.press(key)
    expect tab.count(role(:dialog)) == 0 and tab.is_visible("Run")
  }

  expect tab.texts(role(:timer)) == ["Day 14, 24:00"] and diary_of(tab).is_empty()
}
