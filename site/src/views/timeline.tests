import test_tabs { css, open_tab }

with test_tabs

test "the chart shows each event, and each option's rebuilds and waits" {
  tab = open_tab("/")
  expect tab.texts(css(".heading small")) == ["4", "8", "2", "1"]
  expect tab.texts(css(".marker.fix")).join(" ") == "4 5 2 3 4 5 6 2"
  expect tab.texts(css(".option-a .wait")).join(" ") == "5 5 4 5 5 5 5 4 5 5"
  expect tab.texts(css(".option-b .wait")).join(" ") == "2 2 2 2 9 2 2 2"
  expect tab.texts(css(".option-c .wait")).join(" ") == "8 8 8 3 8 8 8 8"
  expect ["a", "b", "c"].map(it => tab.count(css(".option-{it} .rebuild"))) == [6, 12, 6]
}

test "a marker and its wait are drawn at their date, and to scale" {
  tab = open_tab("/")
  year = tab.bounding_box(css("#months"))
  day_width = year.width / 365.0
  august_2 = year.x + 213.0 * day_width
  marker = tab.bounding_box("Fix to TLS, Aug 2")
  bar = tab.bounding_box(css(".option-b .wait", text: "9"))
  expect (marker.x + marker.width / 2.0 - august_2).abs() < 0.5
  expect (bar.x - august_2).abs() < 0.5 and (bar.width - 9.0 * day_width).abs() < 0.5
}
