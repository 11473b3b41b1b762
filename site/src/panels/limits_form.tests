import test_tabs { css, open_tab }
import ../helpers { diary_of, set_limit, wait_for_search }

with test_tabs

test "each limit takes effect only when the form is applied" {
  tab = open_tab("/")
  expect tab.is_disabled("Apply limits")
  tab.type("Largest spread, °C", "30")
  tab.type("Hottest, °C", "50")
  tab.type("Coolest, °C", "4")
  tab.type("Strength needed, MPa", "35")
  expect tab.is_visible("Not applied yet") and tab.texts(css(".verdict")) == ["Within limits"]

  tab.click("Apply limits")
  expect tab.texts(css(".figures dt")) == ["Spread ≤ 30", "Hottest ≤ 50", "Coolest ≥ 4"]
  expect tab.is_visible("Hottest over 50 °C.") and not tab.is_visible("Not applied yet")
  expect tab.is_visible("The weakest concrete has 13.3 MPa, and needs 35.")
  expect tab.attribute(css("[aria-label='Spread over time'] .limit"), "d") == "M0,-300 H24480"
  for line in ["M0,-500 H24480", "M0,-40 H24480"] {
    expect tab.count(css("[aria-label='Temperatures over time'] .limit[d='{line}']")) == 1
  }
}

test "a limit that's blank, not a number or out of range is refused" {
  tab = open_tab("/")
  for text in ["", "warm", "41", "12.5"] {
    tab.type("Largest spread, °C", text)
    tab.press("enter")
    expect tab.texts(css(".figures dt"))[0] == "Spread ≤ 20"
  }
}

test "each limit takes both ends of its range, and stays as it was for a number past them" {
  set_time_limit(120s)
  (label, name, unit, default, lowest, highest) = each(
    ("Largest spread, °C", "spread", "°C", 20, 5, 40),
    ("Hottest, °C", "hottest", "°C", 70, 40, 90),
    ("Coolest, °C", "coolest", "°C", 2, 0, 20),
    ("Strength needed, MPa", "strength", "MPa", 25, 0, 50),
  )

  tab = open_tab("/")
  for (taken, refused) in [(lowest, lowest - 1), (highest, highest + 1)] {
    set_limit(tab, label, "{taken}")
    set_limit(tab, label, "{refused}")
    tab.reload()
    expect tab.value(label) == "{taken}"
  }

  expect diary_of(tab) == [
    "Day 2, 08:00",
    "Changed the limits: {name} {lowest} to {highest} {unit}",
    "Day 2, 08:00",
    "Changed the limits: {name} {default} to {lowest} {unit}",
  ]
}

test "the earliest time is searched for again under new limits" {
  set_time_limit(120s)
  tab = open_tab("/")
  wait_for_search(tab)
  set_limit(tab, "Largest spread, °C", "15")
  wait_for_search(tab)
  expect tab.texts(css(".earliest b")) == ["None by the end of day 14"]
}

test "the form says where the limits are judged" {
  expect open_tab("/").has_text(
    css("form .muted"),
    "to uncover. Limits are judged at the four sensors. Other places can be several degrees cooler.",
  )
}
