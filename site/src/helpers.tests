// The steps and readings that the tests of the page share.
import test_tabs { BrowserTab, css, open_blank_tab, open_tab, role }
import ./rules/calendar
import ./rules/packaging { Letter }

// These were worked out by hand from the example's year and estimates.
pub const example_costs: List<Text> = [
  "18", "28", "186", "48", "12", "40", "1,224", "23", "6", "17", "594", "59",
]

// Opens the example with sharing on.
pub fn open_shared() -> BrowserTab {
  tab = open_tab("/")
  tab.click("Share updates")
  tab
}

// Opens the example with sharing on, and ticks B's "Best" last of all. That picks a hold of 0,
// unless there's another `budget` for Waiting.
pub fn open_ticked(budget: Int? = none, has_c: Bool = true) -> BrowserTab {
  tab = open_shared()
  if not has_c { remove_option(tab, :c) }
  if budget is some(days) { set_waiting_budget(tab, days) }
  tab.click("Best hold for B")
  tab
}

pub fn open_touch_screen(width: Int, height: Int) -> BrowserTab {
  tab = open_blank_tab()
  tab.add_touch_screen()
  tab.resize(width, height)
  tab.visit("/")
  tab
}

pub fn choose_file(tab: BrowserTab, text: Str) {
  tab.add_file("study.json", "application/json", text.bytes)
  tab.type(css("input[type=file]"), "study.json")
}

// Exports the study, and opens the file in a browser that has nothing saved.
pub fn export_to_another_browser(home: BrowserTab) -> BrowserTab {
  home.click("Export")
  away = open_tab("/", browser: "phone")
  choose_file(away, home.downloads()[0].text())
  away
}

pub fn enter(tab: BrowserTab, field: Str, text: Str) {
  tab.type(field, text)
  tab.press("enter")
}

pub fn set_hold(tab: BrowserTab, letter: Letter, days: Int) {
  enter(tab, "Hold of {letter.label}, in days", "{days}")
}

pub fn set_waiting_budget(tab: BrowserTab, days: Int) {
  enter(tab, "Waiting budget, in days", "{days}")
}

pub fn copy_option(tab: BrowserTab, letter: Letter) {
  tab.click("More for option {letter.label}")
  tab.click(role(:menuitem, "Copy, to try a variation"))
}

pub fn remove_option(tab: BrowserTab, letter: Letter) {
  tab.click("More for option {letter.label}")
  tab.click(role(:menuitem, "Remove"))
}

// `source` is "bundled", "runtime" or "system".
pub fn move_library(tab: BrowserTab, library: Str, letter: Letter, source: Str) {
  tab.click("Move {library} in option {letter.label}")
  tab.click(css(".to-{source}"))
}

// Opens the form for a new event.
pub fn begin_event(tab: BrowserTab, kind: Str) {
  tab.click("Add an event")
  tab.click(role(:menuitem, kind))
}

// Saves the event whose form is open.
pub fn save_on(tab: BrowserTab, month: Str, date: Int) {
  tab.type("Month", month)
  tab.type("Day", "{date}")
  tab.click("Save")
}

pub fn add_fix(tab: BrowserTab, library: Str, month: Str, date: Int, is_critical: Bool = false) {
  begin_event(tab, "Urgent fix")
  tab.type("Library to fix", library)
  if is_critical { tab.click(role(:checkbox, "Critical")) }
  save_on(tab, month, date)
}

pub fn toggle_critical(tab: BrowserTab, marker: Str) {
  tab.click(marker)
  tab.click(role(:checkbox, "Critical"))
  tab.click("Save")
}

pub fn sketch(tab: BrowserTab, releases: Str, fixes: Str, upgrades: Str) {
  tab.click(css("button", text: "Sketch a year"))
  tab.type("How many releases?", releases)
  tab.type("How many urgent fixes?", fixes)
  tab.type("How many system upgrades?", upgrades)
  tab.click("Replace the year")
}

// Drags the event of this kind from one day of the year to another, and doesn't drop it.
pub fn drag_event(tab: BrowserTab, kind: Str, from: Int, to: Int) {
  tab.resize(1440, 1600)
  day_width = tab.bounding_box(css("#months")).width / 365.0
  tab.point_at(css(".lane-{kind} .track"), F64(from) * day_width, 18.0)
  tab.pointer_down()
  tab.point_at(css(".lane-{kind} .track"), F64(to) * day_width, 18.0)
}

// An option's builds, hours, megabytes and days.
pub fn costs(tab: BrowserTab, letter: Letter) -> Text {
  tab.texts(css(".option-{letter.name} .cost b")).join(" ")
}

pub fn scores(tab: BrowserTab) -> List<Text> { tab.texts(css(".score b")) }

// The verdict's warning, if it has one.
pub fn warning(tab: BrowserTab) -> List<Text> { tab.texts(css(".verdict .repick p")) }

pub fn hold_of(tab: BrowserTab, letter: Letter) -> Text {
  tab.value("Hold of {letter.label}, in days")
}

pub fn hold_and_score(tab: BrowserTab, letter: Letter) -> Text {
  score = tab.texts(css(".option-{letter.name} .score b"))[0]
  is_out = tab.count(css(".option-{letter.name} .rejected")) > 0
  "{hold_of(tab, letter)}: {score}{if is_out { ", ruled out" } else { "" }}"
}

// These two read an option's lane of the timeline.
pub fn dated_marks(tab: BrowserTab, letter: Letter) -> List<Text> {
  dated(tab, ".option-{letter.name} .rebuild", 0.5)
}

pub fn dated_waits(tab: BrowserTab, letter: Letter) -> List<Text> {
  dated(tab, ".option-{letter.name} .wait", 0.0)
}

// The date at `part` of the way across each match, and any number on it, in the order of the year.
fn dated(tab: BrowserTab, selector: Str, part: F64) -> List<Text> {
  year = tab.bounding_box(css("#months"))
  numbers = tab.texts(css(selector))
  var found = List<(Int, Text)>()
  for at, box in tab.bounding_boxes(css(selector)) {
    day = ((box.x + box.width * part - year.x) * 365.0 / year.width).round().to_int() else -1
    date: Text = if day == 365 { "Year's end" } else { calendar.label(day) }
    found.push((day, if numbers[at].is_empty() { date } else { "{date}: {numbers[at]}" }))
  }

  found.sorted().map(it => it.1)
}
