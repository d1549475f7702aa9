// Exporting a study, and which files can be opened. views/replacing.tests has what Open asks first.
import json
import test_tabs { css, open_tab }
import ./example
import ./helpers { choose_file, export_to_another_browser, scores }

with test_tabs

test "an exported study opens in another browser" {
  home = open_tab("/")
  home.click("Offline install")

  away = export_to_another_browser(home)
  expect away.is_checked("Offline install") and away.is_visible("Bundle everything wins")
}

test "a file that isn't a study is refused" {
  tab = open_tab("/")
  choose_file(tab, "[1, 2]")
  expect tab.screen().contains("That file isn't a study") and tab.is_disabled("Undo")
}

test "a file of 1,000,000 bytes opens, and one that's a byte longer is refused" {
  set_time_limit(120s)
  tab = open_tab("/")
  for target in ["Sandbox", "Export", "Undo"] { tab.click(target) }
  exported = tab.downloads()[0].text()

  choose_file(tab, exported.pad_end(1_000_001))
  expect tab.screen().contains("That file isn't a study from this page. Nothing was changed.")
  expect not tab.is_checked("Sandbox")
  choose_file(tab, exported.pad_end(1_000_000))
  expect tab.is_checked("Sandbox")
}

test "a file's source for a library that doesn't exist isn't handed to the next library" {
  var given = example.first_study()
  given.option(:a).move(7, :runtime)
  tab = open_tab("/")
  choose_file(tab, json.encode(given))
  expect tab.screen().contains("The file is open.")

  tab.click("Add a library")
  expect tab.count(css(".part-7.bundled")) == 3
  expect tab.count(css(".reasons")) == 0
}

// The page exported this before it had sharing, holds or critical fixes.
const before_sharing: [u8] = embed "golden/example_before_sharing.json"

// And this before it could pick a hold.
const before_best: [u8] = embed "golden/example_before_best.json"

test "the example from an earlier version opens as the example, from a save or a file" {
  set_time_limit(120s)
  older_example = each(before_sharing, before_best)
  tab = open_tab("/")
  if each(true, false) {
    tab.store(:local, "study", older_example.utf8_lossy())
    tab.reload()
  } else {
    tab.type("Labor weight", "30")
    choose_file(tab, older_example.utf8_lossy())
    tab.click("Replace")
  }

  expect tab.count(css(".alert")) == 0 and scores(tab) == ["55.0", "57.9", "52.5"]
  expect not tab.is_checked("Share updates")
  expect not ["A", "B", "C"].any(letter => tab.is_checked("Best hold for {letter}"))
  tab.click("Reset")
  expect tab.count(css("dialog")) == 0 and tab.screen().contains("This is the example.")
}
