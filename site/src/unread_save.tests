import json
import test_tabs { BrowserTab, css, open_blank_tab, open_tab }
import ./example
import ./helpers { choose_file }

with test_tabs

// The text that the warning's button downloads, or none if there's no warning.
fn offered_text(tab: BrowserTab) -> Text? {
  if tab.count(css(".alert")) == 0 { return none }
  before = tab.downloads().size
  tab.click("Download the saved text")
  tab.downloads()[before].text()
}

test "a damaged save gives the example, and says so" {
  tab = open_tab("/")
  tab.store(:local, "study", "[1, 2")
  tab.reload()
  expect tab.texts(css(".alert p"))
    == ["A study that was saved earlier couldn't be read. Its text has been kept just as it was."]
  expect tab.is_visible("Shared runtime wins")
}

test "the warning about a damaged save outlasts an edit and a reload" {
  tab = open_blank_tab()
  tab.store(:local, "study", "[1, 2")
  tab.visit("/")
  tab.type("Labor weight", "30")
  tab.reload()
  expect tab.value("Labor weight") == "30" and offered_text(tab) == "[1, 2"
  tab.click("Dismiss this warning")
  tab.reload()
  expect tab.value("Labor weight") == "30" and offered_text(tab) is none
}

type Doing = sliding | ticking | undoing | resetting | opening | reloading | saving_elsewhere

fn carry_on(tab: BrowserTab, doing: Doing) {
  good = json.encode(example.first_study().with_weight(:labor, 3))
  match doing {
    :sliding => tab.press_in("Labor weight", "left")
    :ticking => tab.click("Sandbox")
    :undoing => for target in ["Sandbox", "Undo"] { tab.click(target) }
    :resetting => for target in ["Add a library", "Reset", "Replace", "Reset"] { tab.click(target) }
    :opening => {
      choose_file(tab, good)
      if tab.count(css("dialog")) > 0 { tab.click("Replace") }
    }
    :reloading => tab.reload()
    :saving_elsewhere => tab.store(:local, "study", good)
  }
}

test "whatever she does, the latest unreadable save is offered exactly, until it's dismissed" {
  set_time_limit(5m)
  doing = each(Doing.all)
  var unsound_study = example.first_study()
  unsound_study.scenario.libraries.clear()

  tab = open_tab("/")
  for damaged in [Text(" \"Bibliothèque\"\r\n"), "", json.encode(unsound_study)] {
    tab.store(:local, "study", damaged)
    carry_on(tab, doing)
    expect offered_text(tab) == damaged
    tab.reload()
    expect offered_text(tab) == damaged
  }

  // She dismisses this one while it's still the save, and later it's saved again.
  for _ in 0..2 {
    tab.store(:local, "study", "[1, 2")
    expect offered_text(tab) == "[1, 2"
    tab.click("Dismiss this warning")
    carry_on(tab, doing)
    expect offered_text(tab) is none
    tab.click("Offline install")
    tab.reload()
    expect offered_text(tab) is none
  }
}

test "an unreadable save that this tab hadn't heard of isn't lost to an edit or a dismissal" {
  tab = open_tab("/")
  tab.store(:local, "study", "first")
  tab.store(:local, "study", "second", is_heard: false)
  tab.click(each("Sandbox", "Dismiss this warning"))
  tab.reload()
  expect offered_text(tab) == "second"
}

test "a dismissal spares a later warning that another tab has saved" {
  tab = open_tab("/")
  tab.store(:local, "study", "first")
  tab.click("Sandbox")
  tab.store(:local, "salvage", json.encode(Salvage { offered: "second" }), is_heard: false)
  tab.click("Dismiss this warning")
  expect offered_text(tab) == "second"
}

test "two tabs share a warning, and dismissing it leaves the save alone" {
  first = open_tab("/")
  first.store(:local, "study", "[1, 2")
  second = open_tab("/")
  expect offered_text(first) == "[1, 2"
  second.click("Dismiss this warning")
  expect offered_text(first) is none and first.stored(:local, "study") == "[1, 2"
}

test "an unreadable save is offered even when nothing more can be saved" {
  tab = open_blank_tab()
  tab.store(:local, "study", "[1, 2")
  tab.set_storage_full(true)
  tab.visit("/")
  tab.click("Sandbox")
  expect offered_text(tab) == "[1, 2"
  tab.reload()
  expect offered_text(tab) == "[1, 2"
}

test "the last copy that an earlier version of the page set aside is offered, once" {
  tab = open_blank_tab()
  tab.store(:local, "study.unread", "1")
  for number in 2..=10 { tab.store(:local, "study.unread.{number}", "{number}") }
  tab.visit("/")
  expect offered_text(tab) == "10"
  tab.click("Dismiss this warning")
  tab.reload()
  expect offered_text(tab) is none
}
