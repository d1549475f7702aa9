// When the page picks a hold, and which. views/repick.tests has the offer to pick again.
import test_tabs { BrowserTab, css }
import ./helpers {
  copy_option, costs, drag_event, enter, export_to_another_browser, hold_and_score, hold_of,
  open_shared, open_ticked, remove_option, scores, set_hold, set_waiting_budget, sketch,
  toggle_critical,
}

with test_tabs

fn is_locked(tab: BrowserTab, letter: Str) -> Bool {
  tab.attribute("Hold of {letter}, in days", "readonly") is not none
}

test "ticking the box picks a hold, and the two are one step to undo" {
  set_time_limit(120s)
  tab = open_shared()
  sketch(tab, "12", "20", "2")
  expect hold_and_score(tab, :b) == "0: 148.6"

  tab.click("Best hold for B")
  expect hold_and_score(tab, :b) == "4: 145.8"
    and costs(tab, :b) == "28 100 2,856 67"
    and is_locked(tab, "B")
  tab.click("Undo")
  expect hold_and_score(tab, :b) == "0: 148.6" and not tab.is_checked("Best hold for B")
  tab.click("Redo")
  tab.reload()
  expect hold_and_score(tab, :b) == "4: 145.8" and tab.is_checked("Best hold for B")
}

test "the hold follows a budget, and is the shortest of those that score the same" {
  set_time_limit(120s)
  tab = open_ticked()
  expect hold_and_score(tab, :b) == "0: 57.9"
  set_waiting_budget(tab, 200)
  expect hold_and_score(tab, :b) == "13: 48.6"
  set_waiting_budget(tab, 365)
  expect hold_and_score(tab, :b) == "19: 43.6" and costs(tab, :b) == "9 35.5 918 73"
  tab.click("Undo")
  expect tab.value("Waiting budget, in days") == "200" and hold_and_score(tab, :b) == "13: 48.6"
}

test "the hold follows the year" {
  set_time_limit(120s)
  tab = open_ticked()
  tab.click("Release, Aug 24")
  tab.type("Day", "15")
  tab.click("Save")
  expect hold_and_score(tab, :b) == "4: 57.2" and costs(tab, :b) == "11 38.5 1,122 27"
  toggle_critical(tab, "Fix to TLS, Aug 2")
  expect hold_and_score(tab, :b) == "0: 57.9"
}

test "a limit on waits shortens the hold, unless no hold would help" {
  set_time_limit(120s)
  tab = open_ticked(budget: 365)
  tab.click("No wait over")
  for (days, expected) in [(22, "19: 43.6"), (21, "0: 47.7"), (7, "19: 43.6, ruled out")] {
    enter(tab, "No wait over, in days", "{days}")
    expect hold_and_score(tab, :b) == expected
  }
}

test "a limit on labor lengthens the hold, though that scores worse" {
  set_time_limit(120s)
  tab = open_ticked()
  tab.click("Labor up to")
  for (hours, expected) in [(39, "13: 62.0"), (36, "19: 76.1")] {
    enter(tab, "Labor up to, in hours", "{hours}")
    expect hold_and_score(tab, :b) == expected
  }
}

test "a score that's offered for a move has the hold that the move picks" {
  set_time_limit(120s)
  tab = open_ticked(budget: 150)
  expect hold_and_score(tab, :b) == "13: 50.5"
  tab.click("Move UI toolkit in option B")
  offers = tab.texts(css(".move-score"))
  expect (offers[0], offers[2]) == ("50.5 points", "51.0 points")
  tab.click(css(".to-system"))
  expect hold_and_score(tab, :b) == "0: 51.0" and costs(tab, :b) == "13 48.5 832 25"
}

// With the release on Aug 15, a hold of 4 is picked, and the release carries the fix of Aug 2.
test "the timeline shows the hold that dropping an event would pick" {
  set_time_limit(120s)
  tab = open_ticked()
  drag_event(tab, "release", 235, 226)
  waits = tab.texts(css(".option-b .wait"))
  expect waits == ["2", "2", "2", "2", "13", "2", "2", "2"] and hold_and_score(tab, :b) == "0: 57.9"
  tab.pointer_up()
  expect tab.texts(css(".option-b .wait")) == waits and hold_and_score(tab, :b) == "4: 57.2"
}

test "a copy keeps the tick, and unticking keeps the number and lets her type" {
  set_time_limit(120s)
  tab = open_ticked(budget: 365)
  copy_option(tab, :b)
  expect tab.is_checked("Best hold for D") and hold_and_score(tab, :d) == "19: 43.6"
  tab.click("Best hold for D")
  expect hold_and_score(tab, :d) == "19: 43.6" and not is_locked(tab, "D")
  set_waiting_budget(tab, 200)
  expect hold_and_score(tab, :b) == "13: 48.6" and hold_and_score(tab, :d) == "19: 48.9"
  set_hold(tab, :d, 14)
  expect hold_and_score(tab, :d) == "14: 48.6"
}

test "with sharing off nothing is picked, and the tick is kept, marked and exported" {
  set_time_limit(120s)
  home = open_ticked(budget: 365)
  note = "“Best” has no effect while “Share updates” is off."
  expect not home.is_visible(note)
  home.click("Share updates")
  set_waiting_budget(home, 200)
  expect hold_of(home, :b) == "19" and home.is_checked("Best hold for B")
  expect home.is_visible(note) and not is_locked(home, "B")

  away = export_to_another_browser(home)
  away.click("Share updates")
  expect away.is_checked("Best hold for B") and hold_and_score(away, :b) == "13: 48.6"
}

test "a new name picks nothing, and a new budget still does" {
  set_time_limit(120s)
  tab = open_ticked(has_c: false)
  tab.type("Waiting weight", "0")
  for (field, name) in [("Name of TLS", "OpenSSL"), ("Name of option B", "Static")] {
    enter(tab, field, name)
    expect hold_of(tab, :b) == "0" and costs(tab, :b) == "12 40 1,224 23"
    expect scores(tab) == ["43.3", "67.1"]
  }

  set_waiting_budget(tab, 200)
  expect hold_of(tab, :b) == "86" and costs(tab, :b) == "5 29.5 510 344"
  expect scores(tab) == ["43.3", "38.0"] and tab.is_visible("Static wins")
}

test "after a weight has moved, other options' edits, a reload and a file leave the hold alone" {
  set_time_limit(120s)
  home = open_ticked()
  home.type("Waiting weight", "0")
  set_hold(home, :c, 5)
  copy_option(home, :b)
  remove_option(home, :a)
  home.reload()

  away = export_to_another_browser(home)
  for tab in [home, away] {
    expect hold_and_score(tab, :b) == "0: 67.1" and hold_and_score(tab, :d) == "0: 67.1"
    expect tab.has_text(css(".overdue p"), "best for B and D.")
  }
}
