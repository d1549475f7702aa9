import test_tabs { BrowserTab, css, open_tab, wait }
import ../helpers { begin_event, drag_event }

with test_tabs

// Picks up the fix that comes while she's away, and drags it that many days later.
fn carry_august_fix(days: Int) -> BrowserTab {
  tab = open_tab("/")
  drag_event(tab, "fix", 213, 213 + days)
  tab
}

test "dragging a fix clear of the time away shortens the wait" {
  tab = carry_august_fix(14)
  expect tab.texts(css(".marker .date")) == ["Aug 16"]
  expect tab.texts(css(".option-b .wait")).join(" ") == "2 2 2 2 2 2 2 2"
  tab.pointer_up()
  expect tab.texts(css(".cost.waiting b")) == ["48", "16", "59"]

  // The drop isn't a click, but the next click is.
  expect tab.count(css("dialog")) == 0
  tab.click("Fix to TLS, Aug 16")
  expect tab.count(css("dialog")) == 1
}

test "Escape puts a dragged event back" {
  tab = carry_august_fix(14)
  tab.press("escape")
  tab.pointer_up()
  expect tab.is_visible("Fix to TLS, Aug 2") and tab.is_disabled("Undo")
}

test "an event stops at the end of the year, and its wait is counted in full but drawn to the edge" {
  tab = carry_august_fix(154)
  tab.pointer_up()
  expect tab.is_visible("Fix to TLS, Dec 31")
  expect tab.texts(css(".cost.waiting b")) == ["48", "16", "59"]
  year = tab.bounding_box(css("#months"))
  for bar in tab.bounding_boxes(css(".track .wait")) {
    expect bar.x + bar.width < year.x + year.width + 0.5
  }
}

test "an event that's undone while it's being dragged stays undone" {
  set_time_limit(120s)
  tab = open_tab("/")
  tab.resize(1440, 1600)
  tab.click("Add a library")
  begin_event(tab, "Urgent fix")
  tab.type("Library to fix", "Library 7")
  tab.click("Save")

  tab.point_at("Fix to Library 7, Jul 1", 12.0, 12.0)
  tab.pointer_down()
  tab.point_at(css(".lane-fix .track"), 100.0, 18.0)
  for _ in 0..2 { tab.press("ctrl+z") }
  tab.pointer_up()
  expect tab.texts(css(".heading small")) == ["4", "8", "2", "1"] and tab.is_disabled("Undo")
}

test "a dragged event lands under the pointer, however the year has moved meanwhile" {
  set_time_limit(120s)
  (width, scrolled) = each((500, 250.0), (500, 900.0), (700, 40.0), (1000, 0.0))
  tab = open_tab("/")
  tab.resize(500, 2400)
  tab.point_at("Release, Feb 9", 12.0, 12.0)
  tab.pointer_down()
  tab.point_at("Fix to Image decoder, Mar 12", 12.0, 12.0)
  tab.resize(width, 2400)
  tab.scroll_by(css("#chapter-2 .scroller"), scrolled, 0.0)
  wait(1s)
  tab.point_at("System upgrade, Oct 14", 12.0, 12.0)
  tab.pointer_up()
  expect tab.name_of(css(".marker.release:first-child")) == "Release, Oct 14"
}
