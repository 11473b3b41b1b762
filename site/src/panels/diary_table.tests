import test_tabs { open_tab }
import ../helpers { diary_of, pass_hours }

with test_tabs

test "the diary lists what was done, newest first" {
  tab = open_tab("/")
  tab.click("Lay a blanket")
  tab.type("Water flow", "30")
  pass_hours(tab, 1)
  tab.click("Pump failure")
  expect diary_of(tab) == [
    "Day 2, 09:00", "The pump failed",
    "Day 2, 08:00", "Set the flow to 30 L/min",
    "Day 2, 08:00", "Changed to 2 blankets",
  ]
}

test "the diary words each kind of trouble and its end, after a reload too" {
  set_time_limit(120s)
  tab = open_tab("/")
  for button in ["Cold night", "Cold night", "Side sensor failure", "Pump failure", "+1 h"] {
    tab.click(button)
  }

  for button in ["Side sensor failure", "Pump failure", "Lay a blanket", "Lift a blanket"] {
    tab.click(button)
  }

  tab.reload()
  expect diary_of(tab) == [
    "Day 2, 09:00", "Changed to 1 blanket",
    "Day 2, 09:00", "Changed to 2 blankets",
    "Day 2, 09:00", "Repaired the pump",
    "Day 2, 09:00", "Repaired the Side sensor",
    "Day 2, 08:00", "The pump failed",
    "Day 2, 08:00", "The Side sensor failed",
    "Day 2, 08:00", "Called off the cold night",
    "Day 2, 08:00", "Brought on a cold night",
  ]
}
