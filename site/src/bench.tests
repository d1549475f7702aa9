import json
import test_tabs { BrowserTab, css, open_blank_tab, open_tab, role }
import ./helpers { choose_file, drag_event }
import ./rules/salvage { Salvage }
import ./rules/sketching

with test_tabs

test "changes outlast a reload" {
  tab = open_tab("/")
  tab.type("Waiting weight", "90")
  tab.reload()
  expect tab.value("Waiting weight") == "90"
  expect tab.is_visible("Bundle everything wins")
}

test "one drag of a slider is one step to undo" {
  tab = open_tab("/")
  tab.resize(1440, 900)
  track = tab.bounding_box("Labor weight")
  tab.point_at("Labor weight", track.width * 0.5, 10.0)
  tab.pointer_down()
  for part in [0.6, 0.8, 0.995] { tab.point_at("Labor weight", track.width * part, 10.0) }
  tab.pointer_up()
  tab.type("Labor weight", "70")

  tab.click("Undo")
  expect tab.value("Labor weight") == "100"
  tab.press("ctrl+z")
  expect tab.value("Labor weight") == "40" and tab.is_disabled("Undo")
  tab.click("Redo")
  expect tab.value("Labor weight") == "100"
}

// Moves the Labor slider several times without letting go. `part` is where a pointer lands on it.
fn sweep_labor(tab: BrowserTab, means: Str, part: F64) {
  slider = "Labor weight"
  if means != "mouse" and means != "finger" {
    tab.focus(slider)
    tab.key_down(means)
    tab.key_repeat(means)
    return tab.key_up(means)
  }

  x = tab.bounding_box(slider).width * part
  if means == "mouse" {
    tab.point_at(slider, x, 10.0)
    tab.pointer_down()
    tab.point_at(slider, x + 20.0, 10.0)

    // A mouse often strays off the slider before it lets go.
    tab.point_at("Download weight", x + 40.0, 10.0)
    tab.pointer_up()
  } else {
    tab.finger_down(slider, x, 10.0)
    for further in [20.0, 40.0] { tab.finger_move(slider, x + further, 10.0) }
    tab.finger_up()
  }
}

test "each sweep of a slider is one step to undo, whatever it's made with" {
  set_time_limit(120s)
  means = each("mouse", "finger", "right", "left", "up", "pagedown")
  tab = open_blank_tab()
  if means == "finger" { tab.add_touch_screen() }
  tab.resize(1440, 900)
  tab.visit("/")

  sweep_labor(tab, means, 0.5)
  between = tab.value("Labor weight")
  sweep_labor(tab, means, 0.8)
  expect between != "40" and tab.value("Labor weight") != between

  tab.press("ctrl+z")
  expect tab.value("Labor weight") == between
  tab.press("ctrl+z")
  expect tab.value("Labor weight") == "40" and tab.is_disabled("Undo")
}

test "two tabs share the study, and neither can undo the other's work" {
  (first, second) = (open_tab("/"), open_tab("/"))
  first.type("Labor weight", "1")
  second.type("Waiting weight", "2")
  expect first.value("Waiting weight") == "2" and second.value("Labor weight") == "1"
  expect first.is_disabled("Undo")
}

test "a change builds on a save that this tab hasn't heard of" {
  tab = open_tab("/")
  var theirs = example.first_study()
  theirs.weights.labor = 3
  tab.store(:local, "study", json.encode(theirs), is_heard: false)
  tab.type("Waiting weight", "2")
  expect tab.value("Labor weight") == "3" and tab.value("Waiting weight") == "2"
}

test "Undo doesn't erase a save that this tab hasn't heard of" {
  tab = open_tab("/")
  tab.type("Waiting weight", "2")
  var theirs = example.first_study()
  theirs.weights.labor = 3
  tab.store(:local, "study", json.encode(theirs), is_heard: false)
  tab.click("Undo")
  expect tab.stored(:local, "study") == json.encode(theirs)
}

test "a damaged save gives the example, and says so" {
  tab = open_tab("/")
  tab.store(:local, "study", "[1, 2")
  tab.reload()
  expect tab.texts(css(".alert p"))
    == ["A study that was saved earlier couldn't be read. Its text has been kept just as it was."]
  expect tab.is_visible("Shared runtime wins")
}

test "the page goes on working when nothing can be saved" {
  tab = open_tab("/")
  tab.set_storage_full(true)
  tab.type("Labor weight", "1")
  tab.type("Waiting weight", "2")
  expect tab.value("Labor weight") == "1" and tab.value("Waiting weight") == "2"
}

type Gesture = save | remove | drag

// What may become of the example's last event, a fix on December 10, while she's at work on it.
type Fate = spared | moved | altered | removed | replaced | sketched_over | without_library

fn example_after(fate: Fate) -> Study {
  var theirs = example.first_study()
  match fate {
    :spared => theirs.scenario.events[0].day = 0
    :moved => theirs.scenario.events[14].day = 300
    :altered => theirs.scenario.events[14].what = :fix(1)
    :removed | :replaced => theirs.scenario.events.truncate(14)
    :sketched_over => sketching.sketch(edit theirs.scenario, 4, 8, 2)
    :without_library => theirs.remove_library(2)
  }

  if fate == :replaced { theirs.scenario.add_event(100, :release) }
  theirs
}

test "a form or a drag changes the event that she saw, or else nothing" {
  set_time_limit(5m)
  gesture = each(Gesture.all)
  fate = each(Fate.all)
  tab = open_tab("/")
  if gesture == :drag {
    drag_event(tab, "fix", 343, 40)
  } else {
    tab.press_in("Fix to Media codecs, Dec 10", "enter")
    tab.type("Month", "Feb")
  }

  var expected = example_after(fate)
  tab.store(:local, "study", json.encode(expected))
  match gesture {
    :save => tab.click("Save")
    :remove => tab.click("Remove")
    :drag => tab.pointer_up()
  }

  if fate == :spared {
    edit events = expected.scenario.events
    if gesture == :remove { events.truncate(14) } else { events[14].day = 40 }
  }

  expect tab.stored(:local, "study") == json.encode(expected)
}

test "no control acts on a library or an option that went before this tab heard" {
  set_time_limit(5m)
  clicks: List<Text> = each(
    ["The runtime has Database"],
    ["Remove Database"],
    ["Move Database in option B", css(".to-runtime")],
    ["A is sandboxed"],
    ["Move TLS in option A", css(".to-runtime")],
    ["More for option A", role(:menuitem, "Remove")],
  )

  // Whatever is added next gets the same id or letter.
  is_replaced = each(false, true)
  var theirs = example.first_study()
  if clicks[0].contains("Database") {
    theirs.remove_library(6)
    if is_replaced { theirs.add_library() }
  } else {
    theirs.remove_option(:a)
    if is_replaced { theirs.add_option(copy theirs.options[0]) }
  }

  tab = open_tab("/")
  tab.store(:local, "study", json.encode(theirs), is_heard: false)
  for target in clicks { tab.click(target) }
  expect tab.stored(:local, "study") == json.encode(theirs)
  expect tab.texts(css(".toast")).map(it => it.starts_with("Nothing was changed.")) == [true]
}

test "each half of a limit keeps what another tab has just done to the other half" {
  var theirs = example.first_study()
  is_ticked_here = each(true, false)
  edit limit = theirs.requirements.wait_days
  if is_ticked_here { limit.most = 9 } else { limit.is_on = true }

  tab = open_tab("/")
  tab.store(:local, "study", json.encode(theirs), is_heard: false)
  if is_ticked_here { tab.click("No wait over") } else { tab.type("No wait over, in days", "9") }
  tab.press("tab")
  expect tab.is_checked("No wait over") and tab.value("No wait over, in days") == "9"
}

test "the warning about a damaged save outlasts an edit and a reload" {
  tab = open_blank_tab()
  tab.store(:local, "study", "[1, 2")
  tab.visit("/")
  tab.type("Labor weight", "30")
  tab.reload()
  expect tab.value("Labor weight") == "30" and offered_text(tab) == "[1, 2"
  tab.click("Dismiss this warning")
  tab.reload()
  expect tab.value("Labor weight") == "30" and offered_text(tab) is none
}

// The text that the warning's button downloads, or none if there's no warning.
fn offered_text(tab: BrowserTab) -> Text? {
  if tab.count(css(".alert")) == 0 { return none }
  before = tab.downloads().size
  tab.click("Download the saved text")
  tab.downloads()[before].text()
}

type Doing = sliding | ticking | undoing | resetting | opening | reloading | saving_elsewhere

fn carry_on(tab: BrowserTab, doing: Doing) {
  good = json.encode(example.first_study().with_weight(:labor, 3))
  match doing {
    :sliding => tab.press_in("Labor weight", "left")
    :ticking => tab.click("Sandbox")
    :undoing => for target in ["Sandbox", "Undo"] { tab.click(target) }
    :resetting => for target in ["Add a library", "Reset", "Replace", "Reset"] { tab.click(target) }
    :opening => {
      choose_file(tab, good)
      if tab.count(css("dialog")) > 0 { tab.click("Replace") }
    }
    :reloading => tab.reload()
    :saving_elsewhere => tab.store(:local, "study", good)
  }
}

test "whatever she does, the latest unreadable save is offered exactly, until it's dismissed" {
  set_time_limit(5m)
  doing = each(Doing.all)
  var unsound_study = example.first_study()
  unsound_study.scenario.libraries.clear()

  tab = open_tab("/")
  for damaged in [Text(" \"Bibliothèque\"\r\n"), "", json.encode(unsound_study)] {
    tab.store(:local, "study", damaged)
    carry_on(tab, doing)
    expect offered_text(tab) == damaged
    tab.reload()
    expect offered_text(tab) == damaged
  }

  // She dismisses this one while it's still the save, and later it's saved again.
  for _ in 0..2 {
    tab.store(:local, "study", "[1, 2")
    expect offered_text(tab) == "[1, 2"
    tab.click("Dismiss this warning")
    carry_on(tab, doing)
    expect offered_text(tab) is none
    tab.click("Offline install")
    tab.reload()
    expect offered_text(tab) is none
  }
}

test "an unreadable save that this tab hadn't heard of isn't lost to an edit or a dismissal" {
  tab = open_tab("/")
  tab.store(:local, "study", "first")
  tab.store(:local, "study", "second", is_heard: false)
  tab.click(each("Sandbox", "Dismiss this warning"))
  tab.reload()
  expect offered_text(tab) == "second"
}

test "a dismissal spares a later warning that another tab has saved" {
  tab = open_tab("/")
  tab.store(:local, "study", "first")
  tab.click("Sandbox")
  tab.store(:local, "salvage", json.encode(Salvage { offered: "second" }), is_heard: false)
  tab.click("Dismiss this warning")
  expect offered_text(tab) == "second"
}

test "two tabs share a warning, and dismissing it leaves the save alone" {
  first = open_tab("/")
  first.store(:local, "study", "[1, 2")
  second = open_tab("/")
  expect offered_text(first) == "[1, 2"
  second.click("Dismiss this warning")
  expect offered_text(first) is none and first.stored(:local, "study") == "[1, 2"
}

test "an unreadable save is offered even when nothing more can be saved" {
  tab = open_blank_tab()
  tab.store(:local, "study", "[1, 2")
  tab.set_storage_full(true)
  tab.visit("/")
  tab.click("Sandbox")
  expect offered_text(tab) == "[1, 2"
  tab.reload()
  expect offered_text(tab) == "[1, 2"
}

test "the last copy that an earlier version of the page set aside is offered, once" {
  tab = open_blank_tab()
  tab.store(:local, "study.unread", "1")
  for number in 2..=10 { tab.store(:local, "study.unread.{number}", "{number}") }
  tab.visit("/")
  expect offered_text(tab) == "10"
  tab.click("Dismiss this warning")
  tab.reload()
  expect offered_text(tab) is none
}
