// The cases of the ticket that added "Best", as she'd go through them.
import json
import test_tabs { BrowserTab, css, open_tab }
import ../example
import ../helpers {
  copy_option, costs, drag_event, enter, export_to_another_browser, hold_of, open_shared,
  open_ticked, remove_option, set_hold, set_waiting_budget, sketch, toggle_critical,
}

with test_tabs

// An option's hold and score.
fn standing(tab: BrowserTab, letter: Letter = :b) -> Text {
  score = tab.texts(css(".option-{letter.name} .score b"))[0]
  is_out = tab.count(css(".option-{letter.name} .rejected")) > 0
  "{hold_of(tab, letter)}: {score}{if is_out { ", ruled out" } else { "" }}"
}

fn is_locked(tab: BrowserTab, letter: Str) -> Bool {
  tab.attribute("Hold of {letter}, in days", "readonly") is not none
}

test "ticking the box picks a hold, and the two are one step to undo" {
  set_time_limit(120s)
  tab = open_shared()
  sketch(tab, "12", "20", "2")
  expect standing(tab) == "0: 148.6"

  tab.click("Best hold for B")
  expect standing(tab) == "4: 145.8" and costs(tab, :b) == "28 100 2,856 67" and is_locked(tab, "B")
  tab.click("Undo")
  expect standing(tab) == "0: 148.6" and not tab.is_checked("Best hold for B")
  tab.click("Redo")
  tab.reload()
  expect standing(tab) == "4: 145.8" and tab.is_checked("Best hold for B")
}

test "the hold follows a budget, and is the shortest of those that score the same" {
  set_time_limit(120s)
  tab = open_ticked()
  expect standing(tab) == "0: 57.9"
  set_waiting_budget(tab, 200)
  expect standing(tab) == "13: 48.6"
  set_waiting_budget(tab, 365)
  expect standing(tab) == "19: 43.6" and costs(tab, :b) == "9 35.5 918 73"
  tab.click("Undo")
  expect tab.value("Waiting budget, in days") == "200" and standing(tab) == "13: 48.6"
}

test "the hold follows the year" {
  set_time_limit(120s)
  tab = open_ticked()
  tab.click("Release, Aug 24")
  tab.type("Day", "15")
  tab.click("Save")
  expect standing(tab) == "4: 57.2" and costs(tab, :b) == "11 38.5 1,122 27"
  toggle_critical(tab, "Fix to TLS, Aug 2")
  expect standing(tab) == "0: 57.9"
}

test "a limit on waits shortens the hold, unless no hold would help" {
  set_time_limit(120s)
  tab = open_ticked(budget: 365)
  tab.click("No wait over")
  for (days, expected) in [(22, "19: 43.6"), (21, "0: 47.7"), (7, "19: 43.6, ruled out")] {
    enter(tab, "No wait over, in days", "{days}")
    expect standing(tab) == expected
  }
}

test "a limit on labor lengthens the hold, though that scores worse" {
  set_time_limit(120s)
  tab = open_ticked()
  tab.click("Labor up to")
  for (hours, expected) in [(39, "13: 62.0"), (36, "19: 76.1")] {
    enter(tab, "Labor up to, in hours", "{hours}")
    expect standing(tab) == expected
  }
}

test "a score that's offered for a move has the hold that the move picks" {
  set_time_limit(120s)
  tab = open_ticked(budget: 150)
  expect standing(tab) == "13: 50.5"
  tab.click("Move UI toolkit in option B")
  offers = tab.texts(css(".forecast"))
  expect (offers[0], offers[2]) == ("50.5 points", "51.0 points")
  tab.click(css(".to-system"))
  expect standing(tab) == "0: 51.0" and costs(tab, :b) == "13 48.5 832 25"
}

// With the release on Aug 15, a hold of 4 is picked, and the release carries the fix of Aug 2.
test "the timeline shows the hold that dropping an event would pick" {
  set_time_limit(120s)
  tab = open_ticked()
  drag_event(tab, "release", 235, 226)
  waits = tab.texts(css(".option-b .wait"))
  expect waits == ["2", "2", "2", "2", "13", "2", "2", "2"] and standing(tab) == "0: 57.9"
  tab.pointer_up()
  expect tab.texts(css(".option-b .wait")) == waits and standing(tab) == "4: 57.2"
}

test "a copy keeps the tick, and unticking keeps the number and lets her type" {
  set_time_limit(120s)
  tab = open_ticked(budget: 365)
  copy_option(tab, :b)
  expect tab.is_checked("Best hold for D") and standing(tab, letter: :d) == "19: 43.6"
  tab.click("Best hold for D")
  expect standing(tab, letter: :d) == "19: 43.6" and not is_locked(tab, "D")
  set_waiting_budget(tab, 200)
  expect standing(tab) == "13: 48.6" and standing(tab, letter: :d) == "19: 48.9"
  set_hold(tab, :d, 14)
  expect standing(tab, letter: :d) == "14: 48.6"
}

test "with sharing off nothing is picked, and the tick is kept, marked and exported" {
  set_time_limit(120s)
  home = open_ticked(budget: 365)
  note = "“Best” has no effect while “Share updates” is off."
  expect not home.is_visible(note)
  home.click("Share updates")
  set_waiting_budget(home, 200)
  expect hold_of(home, :b) == "19" and home.is_checked("Best hold for B")
  expect home.is_visible(note) and not is_locked(home, "B")

  away = export_to_another_browser(home)
  away.click("Share updates")
  expect away.is_checked("Best hold for B") and standing(away) == "13: 48.6"
}

test "a weight leaves a picked hold and its costs alone, and she can have it picked again" {
  set_time_limit(120s)
  tab = open_ticked()
  before = tab.texts(css(".cost b"))
  tab.type("Waiting weight", "30")
  expect tab.count(css(".overdue p")) == 0
  tab.type("Waiting weight", "0")
  expect standing(tab) == "0: 67.1" and tab.texts(css(".cost b")) == before
  expect tab.texts(css(".overdue p"))
    == ["At these weights, another hold is best for B. Moving a weight never changes a hold."]

  // The fix of May 28 is ready 86 days before the next release.
  tab.click("Pick again")
  expect hold_of(tab, :b) == "86" and tab.count(css(".overdue p")) == 0
  tab.click("Undo")
  expect standing(tab) == "0: 67.1" and tab.value("Waiting weight") == "0"
  set_waiting_budget(tab, 61)
  expect hold_of(tab, :b) == "86" and tab.count(css(".overdue p")) == 0
}

test "after a weight has moved, other options' edits, a reload and a file leave the hold alone" {
  set_time_limit(120s)
  home = open_ticked()
  home.type("Waiting weight", "0")
  set_hold(home, :c, 5)
  copy_option(home, :b)
  remove_option(home, :a)
  home.reload()

  away = export_to_another_browser(home)
  for tab in [home, away] {
    expect standing(tab) == "0: 67.1" and standing(tab, letter: :d) == "0: 67.1"
    expect tab.has_text(css(".overdue p"), "best for B and D.")
  }
}

test "ticking the box clears a hold that was refused" {
  set_time_limit(120s)
  tab = open_shared()
  set_hold(tab, :b, 91)
  tab.click("Best hold for B")
  expect standing(tab) == "0: 57.9"
}

test "an edit builds on another tab's, though that picked a hold that this tab hasn't heard of" {
  set_time_limit(120s)
  tab = open_ticked()
  var theirs = example.first_study()
  theirs.scenario.shares_updates = true
  theirs.budgets.waiting = 365
  theirs.option(:b).wants_best_hold = true
  theirs.option(:b).hold = 19
  tab.store(:local, "study", json.encode(theirs), is_heard: false)
  tab.click("Offline install")
  expect tab.is_checked("Offline install") and standing(tab) == "19: 43.6"
}

test "the box and its label are beside the hold and uncut, at any width" {
  set_time_limit(120s)
  tab = open_ticked()
  for width in [320, 360, 820, 836, 880, 1140, 1220, 1280] {
    tab.resize(width, 800)
    expect not tab.overflows_horizontally(css("html"))
    expect not tab.overflows_horizontally(css(".options"))
    expect not tab.overflows_horizontally(css(".options td"))
    (field, box) = (tab.bounding_box("Hold of B, in days"), tab.bounding_box("Best hold for B"))
    expect box.x > field.x + field.width and field.y <= box.y <= field.y + field.height
  }
}

test "on a phone, a card leaves room for each field's label" {
  set_time_limit(120s)
  tab = open_tab("/")
  tab.resize(360, 800)
  expect tab.bounding_box("Hold of B, in days").x > tab.bounding_box(css(".options")).x + 80.0
}
