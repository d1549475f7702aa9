import test_tabs { BrowserTab, css, open_tab, role }

with test_tabs

fn pick(tab: BrowserTab, letter: Str, item: Str) {
  tab.click("More for option {letter}")
  tab.click(role(:menuitem, item))
}

fn standings(tab: BrowserTab) -> Text {
  tab.texts(css(".standing :is(.letter, .points)")).join(" ")
}

test "the others keep their scores and their order as options come and go" {
  tab = open_tab("/")
  pick(tab, "B", "Copy, to try a variation")
  expect tab.texts(css(".option-d h3")) == ["Bundle everything (D)"]
  tab.click("Move TLS in option D")
  tab.click(css(".to-system"))
  expect standings(tab) == "C 52.5 D 54.5 A 55.0 B 57.9"
  pick(tab, "C", "Remove")
  expect standings(tab) == "D 54.5 A 55.0 B 57.9"
  tab.click("Undo")
  expect standings(tab) == "C 52.5 D 54.5 A 55.0 B 57.9"
}

test "copies of the winner tie with it, and six options is the most" {
  tab = open_tab("/")
  pick(tab, "C", "Copy, to try a variation")
  expect tab.is_visible("Shared runtime and Shared runtime (D) score the same.")
  for _ in 0..2 { pick(tab, "A", "Copy, to try a variation") }
  expect tab.texts(css(".place")) == ["3rd", "6th", "Tied first", "Tied first", "3rd", "3rd"]
  expect tab.is_disabled("Six options is the most")
}

test "the bench can be emptied and started again" {
  tab = open_tab("/")
  for letter in ["A", "B", "C"] { pick(tab, letter, "Remove") }
  expect tab.is_visible("Nothing to compare")
  tab.click("Add an option")
  tab.click(role(:menuitem, "Shared runtime"))
  expect standings(tab) == "A 52.5"
}

test "a card closes for good if another tab removes its option" {
  (first, second) = (open_tab("/"), open_tab("/"))
  first.click(css(".option-a .score"))
  expect first.count(css(".job-card")) == 1
  pick(second, "A", "Remove")
  pick(second, "B", "Copy, to try a variation")
  expect first.count(css(".job-card")) == 0
}
