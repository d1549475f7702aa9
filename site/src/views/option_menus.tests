import test_tabs { BrowserTab, css, open_tab, role }
import ../helpers { copy_option, move_library, remove_option }
import ../rules/packaging { Letter }

with test_tabs

fn standings(tab: BrowserTab) -> Text {
  tab.texts(css(".standing :is(.letter, .points)")).join(" ")
}

test "the others keep their scores and their order as options come and go" {
  tab = open_tab("/")
  copy_option(tab, :b)
  expect tab.texts(css(".option-d h3")) == ["Bundle everything (D)"]
  move_library(tab, "TLS", :d, "system")
  expect standings(tab) == "C 52.5 D 54.5 A 55.0 B 57.9"
  remove_option(tab, :c)
  expect standings(tab) == "D 54.5 A 55.0 B 57.9"
  tab.click("Undo")
  expect standings(tab) == "C 52.5 D 54.5 A 55.0 B 57.9"
}

test "copies of the winner tie with it, and six options is the most" {
  tab = open_tab("/")
  copy_option(tab, :c)
  expect tab.is_visible("Shared runtime and Shared runtime (D) score the same.")
  for _ in 0..2 { copy_option(tab, :a) }
  expect tab.texts(css(".place")) == ["3rd", "6th", "Tied first", "Tied first", "3rd", "3rd"]
  expect tab.is_disabled("Six options is the most")
}

test "the bench can be emptied and started again" {
  tab = open_tab("/")
  for letter in [Letter.a, :b, :c] { remove_option(tab, letter) }
  expect tab.is_visible("Nothing to compare")
  tab.click("Add an option")
  tab.click(role(:menuitem, "Shared runtime"))
  expect standings(tab) == "A 52.5"
}

test "a card closes for good if another tab removes its option" {
  (first, second) = (open_tab("/"), open_tab("/"))
  first.click(css(".option-a .score"))
  expect first.count(css(".job-card")) == 1
  remove_option(second, :a)
  copy_option(second, :b)
  expect first.count(css(".job-card")) == 0
}
