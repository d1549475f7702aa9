import json
import test_tabs { css, open_tab, role }
import ./helpers { drag_event, hold_and_score, open_ticked }
import ./rules/sketching

with test_tabs

test "changes outlast a reload" {
  tab = open_tab("/")
  tab.type("Waiting weight", "90")
  tab.reload()
  expect tab.value("Waiting weight") == "90"
  expect tab.is_visible("Bundle everything wins")
}

test "Undo goes back just 200 changes" {
  set_time_limit(5m)
  tab = open_tab("/")

  // These are "Sandbox" and "Undo", which would be slow to find by their labels so many times.
  for _ in 0..201 { tab.click(css(".requirements > label:last-of-type input")) }
  for _ in 0..200 { tab.click(css(".masthead .tools button:first-child")) }
  expect tab.is_disabled("Undo") and tab.is_checked("Sandbox")
}

test "two tabs share the study, and neither can undo the other's work" {
  (first, second) = (open_tab("/"), open_tab("/"))
  first.type("Labor weight", "1")
  second.type("Waiting weight", "2")
  expect first.value("Waiting weight") == "2" and second.value("Labor weight") == "1"
  expect first.is_disabled("Undo")
}

test "a change builds on a save that this tab hasn't heard of" {
  tab = open_tab("/")
  var theirs = example.first_study()
  theirs.weights.labor = 3
  tab.store(:local, "study", json.encode(theirs), is_heard: false)
  tab.type("Waiting weight", "2")
  expect tab.value("Labor weight") == "3" and tab.value("Waiting weight") == "2"
}

test "Undo doesn't erase a save that this tab hasn't heard of" {
  tab = open_tab("/")
  tab.type("Waiting weight", "2")
  var theirs = example.first_study()
  theirs.weights.labor = 3
  tab.store(:local, "study", json.encode(theirs), is_heard: false)
  tab.click("Undo")
  expect tab.stored(:local, "study") == json.encode(theirs)
}

test "an edit builds on another tab's, though that picked a hold that this tab hasn't heard of" {
  set_time_limit(120s)
  tab = open_ticked()
  var theirs = example.first_study()
  theirs.scenario.shares_updates = true
  theirs.budgets.waiting = 365
  theirs.option(:b).wants_best_hold = true
  theirs.option(:b).hold = 19
  tab.store(:local, "study", json.encode(theirs), is_heard: false)
  tab.click("Offline install")
  expect tab.is_checked("Offline install") and hold_and_score(tab, :b) == "19: 43.6"
}

test "the page goes on working when nothing can be saved" {
  tab = open_tab("/")
  tab.set_storage_full(true)
  tab.type("Labor weight", "1")
  tab.type("Waiting weight", "2")
  expect tab.value("Labor weight") == "1" and tab.value("Waiting weight") == "2"
}

type Gesture = save | remove | drag

// What may become of the example's last event, a fix on December 10, while she's at work on it.
type Fate = spared | moved | altered | removed | replaced | sketched_over | without_library

fn example_after(fate: Fate) -> Study {
  var theirs = example.first_study()
  match fate {
    :spared => theirs.scenario.events[0].day = 0
    :moved => theirs.scenario.events[14].day = 300
    :altered => theirs.scenario.events[14].what = :fix(1)
    :removed | :replaced => theirs.scenario.events.truncate(14)
    :sketched_over => sketching.sketch(edit theirs.scenario, 4, 8, 2)
    :without_library => theirs.remove_library(2)
  }

  if fate == :replaced { theirs.scenario.add_event(100, :release) }
  theirs
}

test "a form or a drag changes the event that she saw, or else nothing" {
  set_time_limit(5m)
  gesture = each(Gesture.all)
  fate = each(Fate.all)
  tab = open_tab("/")
  if gesture == :drag {
    drag_event(tab, "fix", 343, 40)
  } else {
    tab.press_in("Fix to Media codecs, Dec 10", "enter")
    tab.type("Month", "Feb")
  }

  var expected = example_after(fate)
  tab.store(:local, "study", json.encode(expected))
  match gesture {
    :save => tab.click("Save")
    :remove => tab.click("Remove")
    :drag => tab.pointer_up()
  }

  if fate == :spared {
    edit events = expected.scenario.events
    if gesture == :remove { events.truncate(14) } else { events[14].day = 40 }
  }

  expect tab.stored(:local, "study") == json.encode(expected)
}

test "no control acts on a library or an option that went before this tab heard" {
  set_time_limit(5m)
  clicks: List<Text> = each(
    ["The runtime has Database"],
    ["Remove Database"],
    ["Move Database in option B", css(".to-runtime")],
    ["A is sandboxed"],
    ["Move TLS in option A", css(".to-runtime")],
    ["More for option A", role(:menuitem, "Remove")],
  )

  // Whatever is added next gets the same id or letter.
  is_replaced = each(false, true)
  var theirs = example.first_study()
  if clicks[0].contains("Database") {
    theirs.remove_library(6)
    if is_replaced { theirs.add_library() }
  } else {
    theirs.remove_option(:a)
    if is_replaced { theirs.add_option(copy theirs.options[0]) }
  }

  tab = open_tab("/")
  tab.store(:local, "study", json.encode(theirs), is_heard: false)
  for target in clicks { tab.click(target) }
  expect tab.stored(:local, "study") == json.encode(theirs)
  expect tab.texts(css(".toast")).map(it => it.starts_with("Nothing was changed.")) == [true]
}

test "each half of a limit keeps what another tab has just done to the other half" {
  var theirs = example.first_study()
  is_ticked_here = each(true, false)
  edit limit = theirs.requirements.wait_days
  if is_ticked_here { limit.most = 9 } else { limit.is_on = true }

  tab = open_tab("/")
  tab.store(:local, "study", json.encode(theirs), is_heard: false)
  if is_ticked_here { tab.click("No wait over") } else { tab.type("No wait over, in days", "9") }
  tab.press("tab")
  expect tab.is_checked("No wait over") and tab.value("No wait over, in days") == "9"
}
