import json
import test_tabs { css, open_tab, role }
import ../example
import ../helpers { enter }

with test_tabs

test "a library's name, size and porting reach the drawings, the year and the costs" {
  tab = open_tab("/")
  tab.type("Size of TLS, in MB", "15")
  tab.type("Porting to a new TLS, in hours", "4.5")
  enter(tab, "Name of TLS", "Crypto")
  expect tab.is_visible("Move Crypto in option A") and tab.is_visible("Fix to Crypto, Jan 19")
  expect tab.texts(css(".cost.download b")) == ["206", "1,344", "614"]
  expect tab.texts(css(".cost.labor b")) == ["29.5", "40", "17"]
}

test "a blank name is refused" {
  tab = open_tab("/")
  tab.type("Name of TLS", "  ")
  tab.press("tab")
  expect tab.value("Name of TLS") == "TLS"
}

test "an option that relies on a library that isn't there is ruled out" {
  tab = open_tab("/")
  tab.type("TLS on the system", "Not available")
  tab.click("The runtime has Database")
  expect tab.texts(css(".reasons li")) == [
    "It won't run: the system doesn't have TLS.",
    "It won't run: the shared runtime doesn't have Database.",
  ]
}

test "a removed library takes its fixes with it, and a new one starts out bundled" {
  tab = open_tab("/")
  tab.click("Remove TLS")
  tab.click("Remove Database")
  expect tab.texts(css(".marker.fix")).join(" ") == "4 2 3 4 2"
  expect tab.texts(css(".cost.waiting b")) == ["33", "10", "35"]
  tab.click("Add a library")
  expect tab.is_focused("Name of Library 6")
  expect tab.count(css(".part-5.bundled")) == 3
}

test "a fix can't be saved once another tab has removed its library" {
  (first, second) = (open_tab("/"), open_tab("/"))
  first.click("Fix to TLS, Jan 19")
  second.click("Remove TLS")
  first.click(role(:button, "Save"))
  expect first.screen().contains("Nothing was changed.")
  expect first.count(css(".marker.fix")) == 6
}

test "a library can't be moved once another tab has removed it" {
  tab = open_tab("/")
  var theirs = example.first_study()
  theirs.remove_library(6)
  tab.click("Move Database in option B")
  tab.store(:local, "study", json.encode(theirs), is_heard: false)
  tab.click(css(".to-runtime"))
  expect tab.screen().contains("Nothing was changed.")

  tab.click("Add a library")
  expect tab.count(css(".part-6.bundled")) == 3
}

test "editing a library that another tab has replaced leaves the new one alone" {
  tab = open_tab("/")
  var theirs = example.first_study()
  theirs.remove_library(6)
  theirs.add_library()
  tab.store(:local, "study", json.encode(theirs), is_heard: false)
  tab.click("Remove Database")
  expect tab.is_visible("Remove Library 6")
  expect tab.screen().contains("Nothing was changed.")
}
