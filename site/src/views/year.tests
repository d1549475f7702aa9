import test_tabs { css, open_tab }
import ../helpers { scores, sketch }

with test_tabs

test "a sketched year replaces the old one for every option" {
  tab = open_tab("/")
  sketch(tab, "12", "3", "0")
  expect tab.texts(css(".heading small")) == ["12", "3", "0", "1"]
  expect tab.texts(css(".cost.rebuilds b")) == ["36", "15", "13"]
}

test "a year in which nothing happens is a tie" {
  tab = open_tab("/")
  sketch(tab, "0", "0", "0")
  expect scores(tab) == ["0.0", "0.0", "0.0"]
  expect tab.is_visible("It's a tie")
}

test "a sketch that's half filled changes nothing" {
  tab = open_tab("/")
  sketch(tab, "12", "", "0")
  expect tab.is_disabled("Undo")
}
