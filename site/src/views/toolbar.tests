import test_tabs { css, open_tab }

with test_tabs

test "an exported study opens in another browser" {
  home = open_tab("/")
  home.click("Offline install")
  home.click("Export")

  away = open_tab("/", browser: "phone")
  away.add_file("study.json", "application/json", home.downloads()[0].body)
  away.type(css("input[type=file]"), "study.json")
  expect away.is_checked("Offline install") and away.is_visible("Bundle everything wins")
}

test "a file that isn't a study is refused" {
  tab = open_tab("/")
  tab.add_file("other.json", "application/json", "[1, 2]".bytes)
  tab.type(css("input[type=file]"), "other.json")
  expect tab.screen().contains("That file isn't a study") and tab.is_disabled("Undo")
}

test "Reset brings back the example, and one Undo reverses it even if it's pressed twice" {
  tab = open_tab("/")
  tab.click("Offline install")
  tab.click("Reset")
  tab.click("Reset")
  expect not tab.is_checked("Offline install")
  tab.click("Undo")
  expect tab.is_checked("Offline install")
}

test "a file's source for a library that doesn't exist isn't handed to the next library" {
  var given = example.first_study()
  given.option(:a).move(7, :runtime)
  tab = open_tab("/")
  tab.add_file("study.json", "application/json", json.encode(given).bytes)
  tab.type(css("input[type=file]"), "study.json")
  expect tab.screen().contains("The file is open.")

  tab.click("Add a library")
  expect tab.count(css(".part-7.bundled")) == 3
  expect tab.count(css(".reasons")) == 0
}

test "a stray click on Reset, and then a reload, loses nothing" {
  tab = open_tab("/")
  tab.type("Labor weight", "30")
  tab.click("Reset")
  tab.reload()
  expect tab.value("Labor weight") == "30"
}
