import test_tabs { BrowserTab, css, open_tab, wait }
import ../helpers { costs, open_touch_screen }

with test_tabs

// Picks up TLS in B's drawing, and drags it over the target.
fn carry_tls_to(target: Str) -> BrowserTab {
  tab = open_tab("/")
  tab.resize(1440, 1100)
  tab.point_at(css(".option-b .part-4 .grip"), 40.0, 20.0)
  tab.pointer_down()
  tab.point_at(css(".option-b .zone.runtime"), 20.0, 20.0)
  tab.point_at(target, 20.0, 20.0)
  tab
}

test "a library can be dragged out of the package" {
  tab = carry_tls_to(css(".option-b .zone.system"))
  expect tab.count(css(".option-b .zone.system.target")) == 1
  tab.pointer_up()
  expect costs(tab, :b) == "11 37.5 1,077 24"
}

test "Escape ends a drag, and nothing moves" {
  tab = carry_tls_to(css(".option-b .zone.system"))
  tab.press("escape")
  tab.pointer_up()
  expect tab.count(css(".zone.target")) == 0 and tab.is_disabled("Undo")
}

test "a library that's dropped on another option goes back" {
  tab = carry_tls_to(css(".option-c .zone.system"))
  tab.pointer_up()
  expect tab.count(css(".dragging")) == 0 and tab.is_disabled("Undo")
}

test "a finger lifts a library by resting on it, and an interrupted touch moves nothing" {
  tab = open_touch_screen(1440, 1100)
  for is_interrupted in [true, false] {
    tab.finger_down(css(".option-b .part-4 .grip"), 40.0, 20.0)
    wait(1s)
    tab.finger_move(css(".option-b .zone.system"), 20.0, 20.0)
    if is_interrupted { tab.cancel_touch() } else { tab.finger_up() }
    wait(1s)
    expect tab.count(css(".option-b .part-4.system")) == if is_interrupted { 0 } else { 1 }
  }
}

test "a dragged library lands under the pointer, though the page has scrolled meanwhile" {
  tab = carry_tls_to(css(".option-b .zone.bundled"))
  tab.scroll_by(css("html"), 0.0, 300.0)
  wait(1s)
  expect tab.bounding_box(css("#plate-b")).y < 0.0
  tab.point_at(css(".option-b .zone.system"), 20.0, 20.0)
  tab.pointer_up()
  expect tab.count(css(".option-b .part-4.system")) == 1
}
