import test_tabs { css, open_tab, wait }

with test_tabs

test "the first visit draws the three usual options" {
  tab = open_tab("/")
  expect tab.texts(css(".plate h3")) == ["System libraries", "Bundle everything", "Shared runtime"]
  expect ["a", "b", "c"].map(it => tab.count(css(".option-{it} .library.bundled"))) == [0, 6, 1]
  expect tab.count(css(".option-a .library.system")) == 6
  expect tab.count(css(".option-c .library.runtime")) == 5
  expect tab.texts(css(".option-b .housing small"))[..2] == ["102 MB, fixed by you", "Not fitted"]
}

test "the page fits a phone, a tablet and a laptop" {
  tab = open_tab("/")
  for width in [360, 800, 1200] {
    tab.resize(width, 800)
    expect not tab.overflows_horizontally(css("html"))
    expect Set.of(tab.bounding_boxes(css(".plate")).map(box => box.y.to_fixed(0))).size == 1
  }
}

test "the contents lead to a chapter" {
  tab = open_tab("/")
  tab.click("2 Year")
  wait(1s)
  expect 0.0 <= tab.bounding_box(css("#chapter-2")).y < 100.0
}
