import test_tabs { css, open_tab }

with test_tabs

test "the first visit draws the three usual options" {
  tab = open_tab("/")
  expect tab.texts(css(".plate h3")) == ["System libraries", "Bundle everything", "Shared runtime"]
  expect ["a", "b", "c"].map(it => tab.count(css(".option-{it} .library.bundled"))) == [0, 6, 1]
  expect tab.count(css(".option-a .library.system")) == 6
  expect tab.count(css(".option-c .library.runtime")) == 5
  expect tab.texts(css(".option-b .housing small"))[..2] == ["102 MB, fixed by you", "Not fitted"]
}
