import test_tabs { css, open_tab }
import ../helpers { enter, hold_and_score, open_shared, open_ticked, set_hold }

with test_tabs

test "an option can be renamed, and given a sandbox" {
  tab = open_tab("/")
  tab.click("Sandbox")
  tab.click("C is sandboxed")
  tab.click("B is sandboxed")
  enter(tab, "Name of option B", "One big file")
  expect tab.is_visible("One big file wins")
}

test "ticking the box clears a hold that was refused" {
  set_time_limit(120s)
  tab = open_shared()
  set_hold(tab, :b, 91)
  tab.click("Best hold for B")
  expect hold_and_score(tab, :b) == "0: 57.9"
}

test "every column of the options' table is in sight, at any width" {
  set_time_limit(120s)
  tab = open_tab("/")
  for width in [360, 820, 836, 880, 1140, 1220, 1240, 1280] {
    tab.resize(width, 800)
    (room, used) = (tab.bounding_box(css(".options")), tab.bounding_box(css(".options table")))
    last = tab.bounding_box("A is sandboxed")
    expect used.width <= room.width and last.x + last.width <= room.x + room.width
  }
}

test "the box and its label are beside the hold and uncut, at any width" {
  set_time_limit(120s)
  tab = open_ticked()
  for width in [320, 360, 820, 836, 880, 1140, 1220, 1280] {
    tab.resize(width, 800)
    expect not tab.overflows_horizontally(css("html"))
    expect not tab.overflows_horizontally(css(".options"))
    expect not tab.overflows_horizontally(css(".options td"))
    (field, box) = (tab.bounding_box("Hold of B, in days"), tab.bounding_box("Best hold for B"))
    expect box.x > field.x + field.width and field.y <= box.y <= field.y + field.height
  }
}

test "on a phone, a card leaves room for each field's label" {
  set_time_limit(120s)
  tab = open_tab("/")
  tab.resize(360, 800)
  expect tab.bounding_box("Hold of B, in days").x > tab.bounding_box(css(".options")).x + 80.0
}
