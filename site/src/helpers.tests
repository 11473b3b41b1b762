// What the page tests share: ways to open the page, then to use it, and then to read it back.
// rules/fixtures.tests has the pours and the times.
import json
import test_tabs { BrowserTab, becomes_true, css, open_blank_tab, open_tab, role }
import ./rules/commands { DiaryEntry }
import ./rules/fixtures { minute_of }
import ./rules/pour { Pour }
import ./rules/saving { SavedPour }
import ./rules/sensors { Sensor }

// Opens the page on whatever its tab has stored.
pub fn open_stored(text: Str) -> BrowserTab {
  tab = open_tab("/")
  tab.store(:tab, "pour", text, is_heard: false)
  tab.reload()
  tab
}

pub fn open_saved(saved: SavedPour) -> BrowserTab { open_stored(json.encode(saved)) }

pub fn open_pour(pour: Pour) -> BrowserTab { open_saved(saving.save(pour)) }

// This is `open_pour` with a touch screen.
pub fn open_on_phone(pour: Pour) -> BrowserTab {
  tab = open_blank_tab()
  tab.add_touch_screen()
  tab.resize(390, 844)
  tab.store(:tab, "pour", json.encode(saving.save(pour)))
  tab.visit("/")
  tab
}

// This opens the page an hour before the end, and runs that hour.
pub fn open_finished(diary: List<DiaryEntry>) -> BrowserTab {
  tab = open_saved(SavedPour { minute: minute_of(14, "23:00"), diary })
  tab.click("+1 h")
  tab
}

pub fn pass_hours(tab: BrowserTab, hours: Int) {
  for _ in 0..hours { tab.click("+1 h") }
}

pub fn wait_for_search(tab: BrowserTab) {
  expect becomes_true(60s, () => tab.count(css(".earliest[aria-busy=true]")) == 0)
}

pub fn set_limit(tab: BrowserTab, label: Str, number: Str) {
  tab.type(label, number)
  tab.click("Apply limits")
}

pub fn add_step(tab: BrowserTab, day: Str, hour: Str, flow: Str, water: Str) {
  tab.type("Day", day)
  tab.type("Hour", hour)
  tab.type("Flow, L/min", flow)
  tab.type("Water, °C", water)
  tab.click("Add step")
}

// Waits until it's done, or has a question.
pub fn suggest(tab: BrowserTab) {
  tab.click("Suggest a plan")
  expect becomes_true(
    60s,
    () => tab.count(role(:dialog)) > 0 or not tab.is_visible("Working out a plan…"),
  )
}

pub fn uncover_anyway(tab: BrowserTab) {
  tab.click("Lift a blanket")
  tab.click("Uncover anyway")
}

// The charts span 17 days, and take the nearest whole hour.
pub fn point_at_time(tab: BrowserTab, minute: Int) {
  width = tab.bounding_box(css(".plots")).width
  tab.point_at(css(".plots"), width * F64(minute) / F64(minute_of(17, "24:00")), 60.0)
}

pub fn try_uncovering(tab: BrowserTab, minute: Int) {
  point_at_time(tab, minute)
  tab.pointer_down()
  tab.pointer_up()
}

// This doesn't use the page's own formatting, so that a slip there can't hide.
pub fn in_degrees(tenths: Int) -> Text { "{(F64(tenths) / 10.0).to_fixed(1)} °C" }

pub fn at_time(minute: Int) -> Text {
  "Day {minute / 1440 + 1}, {(minute / 60 % 24).zero_pad(2)}:{(minute % 60).zero_pad(2)}"
}

// The diary's cells, newest row first.
pub fn diary_of(tab: BrowserTab) -> List<Text> {
  tab.click("Diary")
  tab.texts(css(".logbook td"))
}

// Each is as in "Day 4, 08:00: 40 L/min, 24 °C".
pub fn steps_of(tab: BrowserTab) -> List<Text> {
  cells = tab.texts(css(".water-plan td:not(:last-child)"))
  cells.chunks(3).map(row => "{row[0]}: {row[1]}, {row[2]}")
}

// As in "40 at 24".
pub fn sliders_of(tab: BrowserTab) -> Text {
  "{tab.value("Water flow")} at {tab.value("Water temperature")}"
}

pub fn earliest_of(tab: BrowserTab) -> Text {
  wait_for_search(tab)
  tab.texts(css(".earliest b"))[0]
}

pub fn expect_readings(tab: BrowserTab, degrees: [Str]) {
  expect tab.texts(css(".sensor b")) == degrees.map(number => "{number} °C")
}

pub fn expect_same_readings(tab: BrowserTab, pour: Pour) {
  expect tab.texts(css(".sensor")) == Sensor.all.map(sensor => {
    "{sensor.label} {pour.sample().at(sensor).map(tenths => in_degrees(tenths)) else "No signal"}"
  })
}

// `is_failing` is of both the line and its caption.
pub fn expect_trial(tab: BrowserTab, caption: Str, is_failing: Bool) {
  expect tab.texts(css(".caption .trial")) == ["If uncovered on {caption}"]
  expect tab.count(css(".trial.fails")) == if is_failing { 2 } else { 0 }
}
