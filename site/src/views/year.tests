import test_tabs { BrowserTab, css, open_tab }

with test_tabs

fn sketch(tab: BrowserTab, releases: Str, fixes: Str, upgrades: Str) {
  tab.click(css("button", text: "Sketch a year"))
  tab.type("How many releases?", releases)
  tab.type("How many urgent fixes?", fixes)
  tab.type("How many system upgrades?", upgrades)
  tab.click("Replace the year")
}

test "a sketched year replaces the old one for every option" {
  tab = open_tab("/")
  sketch(tab, "12", "3", "0")
  expect tab.texts(css(".heading small")) == ["12", "3", "0", "1"]
  expect tab.texts(css(".cost.rebuilds b")) == ["36", "15", "13"]
}

test "a year in which nothing happens is a tie" {
  tab = open_tab("/")
  sketch(tab, "0", "0", "0")
  expect tab.texts(css(".score b")) == ["0.0", "0.0", "0.0"]
  expect tab.is_visible("It's a tie")
}

test "a sketch that's half filled changes nothing" {
  tab = open_tab("/")
  sketch(tab, "12", "", "0")
  expect tab.is_disabled("Undo")
}
