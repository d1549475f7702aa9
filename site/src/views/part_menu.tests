import test_tabs { css, open_tab }
import ../helpers { costs, move_library, scores }

with test_tabs

test "the menu gives the score for each move, and makes the one that's picked" {
  tab = open_tab("/")
  tab.click("Move TLS in option B")
  expect tab.texts(css(".move-score")) == ["57.9 points", "63.8 points", "54.5 points"]
  tab.click(css(".to-system"))

  // Two fixes leave her hands, and April's upgrade now needs a port.
  expect costs(tab, :b) == "11 37.5 1,077 24"
  expect scores(tab) == ["55.0", "54.5", "52.5"]
  expect tab.count(css(".option-b .part-4.system")) == 1
  expect tab.is_visible("97 MB, fixed by you")
}

test "the menu warns of a place that doesn't have the library" {
  tab = open_tab("/")
  tab.click("Move PDF renderer in option C")
  expect tab.texts(css(".to-runtime .move-score")) == ["ruled out"]
}

test "picking the place where a library is already changes nothing" {
  tab = open_tab("/")
  move_library(tab, "TLS", :b, "bundled")
  expect tab.is_disabled("Undo")
}
