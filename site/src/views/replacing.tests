import test_tabs { BrowserTab, css, open_tab, wait }
import ../helpers { choose_file }
import ../rules/scoring { Weight }

with test_tabs

test "Reset brings back the example, and one Undo reverses it even if it's pressed twice" {
  tab = open_tab("/")
  tab.click("Offline install")
  tab.click("Reset")
  tab.click("Replace")
  tab.click("Reset")
  expect not tab.is_checked("Offline install")
  tab.click("Undo")
  expect tab.is_checked("Offline install")
}

test "a stray click on Reset, and then a reload, loses nothing" {
  tab = open_tab("/")
  tab.type("Labor weight", "30")
  tab.click("Reset")
  tab.reload()
  expect tab.value("Labor weight") == "30"
}

fn with_labor(labor: Weight) -> Study { example.first_study().with_weight(:labor, labor) }

// Clicks Reset or opens a file, and returns the study that's coming in.
fn begin_replacing(tab: BrowserTab, is_reset: Bool) -> Study {
  if is_reset {
    tab.click("Reset")
    return example.first_study()
  }

  choose_file(tab, json.encode(with_labor(77)))
  with_labor(77)
}

// There's one of these for each field of a study.
type Work = year | option | requirement | budget | weight

fn after(given: Study, work: Work) -> Study {
  var next = copy given
  match work {
    :year => next.scenario.events[0].day += 1
    :option => next.options[0].name = "Mine"
    :requirement => next.requirements.wait_days.most += 1
    :budget => next.budgets.labor += 1
    :weight => next.weights.waiting += 1
  }

  next
}

test "no work of hers is replaced unless she agrees, even if this tab hadn't heard of it" {
  set_time_limit(5m)
  hers = after(example.first_study(), each(Work.all))
  is_reset = each(true, false)
  is_heard = each(true, false)
  tab = open_tab("/")
  tab.store(:local, "study", json.encode(hers), is_heard: is_heard)

  for answer in ["escape", "enter", "Cancel", "Replace", "Export, then replace"] {
    incoming = begin_replacing(tab, is_reset)
    expect tab.stored(:local, "study") == json.encode(hers)
    expect tab.is_focused("Cancel")
    if answer is "escape" | "enter" { tab.press(answer) } else { tab.click(answer) }
    expect tab.count(css("dialog")) == 0

    exported: List<Text> = if answer == "Export, then replace" { [json.encode(hers)] } else { [] }
    expect tab.downloads().map(it => it.text()) == exported
    if answer is "Replace" | "Export, then replace" {
      expect tab.stored(:local, "study") == json.encode(incoming)
      tab.click("Undo")
    }

    expect tab.stored(:local, "study") == json.encode(hers) and tab.is_disabled("Undo")
  }
}

test "her consent doesn't cover work that another tab does while she's being asked" {
  set_time_limit(5m)
  theirs = after(with_labor(30), each(Work.all))
  is_reset = each(true, false)
  is_heard = each(true, false)
  tab = open_tab("/")

  for answer in ["Replace", "Export, then replace"] {
    tab.store(:local, "study", json.encode(with_labor(30)))
    _ = begin_replacing(tab, is_reset)
    tab.store(:local, "study", json.encode(theirs), is_heard: is_heard)
    tab.click(answer)
    expect tab.stored(:local, "study") == json.encode(theirs) and tab.downloads().is_empty()
    expect tab.texts(css(".toast")).map(it => it.starts_with("Nothing was changed.")) == [true]
    wait(1m)
  }
}

test "Reset asks once there's work to lose, and can export it first" {
  tab = open_tab("/")
  tab.click("Reset")
  expect tab.count(css("dialog")) == 0
  tab.type("Labor weight", "30")
  tab.click("Reset")
  expect tab.is_visible("Replace your study with the example?")
  tab.click("Cancel")
  expect tab.value("Labor weight") == "30"
  tab.reload()
  expect tab.value("Labor weight") == "30"

  tab.click("Reset")
  tab.click("Export, then replace")
  expect tab.downloads().map(it => it.text()) == [json.encode(with_labor(30))]
  expect tab.value("Labor weight") == "40"
  tab.click("Undo")
  expect tab.value("Labor weight") == "30"
}

test "Open asks only about a good file, and gives way to another tab" {
  tab = open_tab("/")
  tab.click("Export")
  tab.type("Labor weight", "30")
  choose_file(tab, "[1, 2")
  expect tab.screen().contains("That file isn't a study") and tab.count(css("dialog")) == 0

  choose_file(tab, tab.downloads()[0].text())
  expect tab.is_visible("Replace your study with this file?")
  if each(true, false) {
    open_tab("/").type("Labor weight", "3")
  } else {
    tab.store(:local, "study", json.encode(with_labor(3)), is_heard: false)
  }

  tab.click("Replace")
  expect tab.screen().contains("Another tab changed the study while the question was open.")
  expect tab.stored(:local, "study") == json.encode(with_labor(3))
  expect tab.value("Labor weight") == "3"
}

test "Open doesn't ask if the study is the example, or is the one in the file" {
  tab = open_tab("/")
  for _ in 0..2 {
    choose_file(tab, json.encode(with_labor(30)))
    expect tab.count(css("dialog")) == 0 and tab.value("Labor weight") == "30"
  }
}

test "Cancel leaves Undo and Redo as they were, and their keys do nothing meanwhile" {
  tab = open_tab("/")
  tab.type("Labor weight", "30")
  tab.click("Sandbox")
  tab.click("Undo")
  tab.click("Reset")
  tab.press("ctrl+z")
  tab.click("Cancel")
  expect tab.value("Labor weight") == "30" and tab.is_enabled("Undo")
  tab.click("Redo")
  expect tab.is_checked("Sandbox")
}

test "nothing is replaced if another tab saves what this one can't read while it's asking" {
  tab = open_tab("/")
  tab.type("Labor weight", "30")
  tab.click("Reset")
  tab.store(:local, "study", "[1, 2", is_heard: each(true, false))
  tab.click("Replace")
  expect tab.stored(:local, "study") == "[1, 2" and tab.value("Labor weight") == "30"
  expect tab.screen().contains("Another tab changed the study")
}
