import test_tabs { css, open_tab }

with test_tabs

test "the method tells of the days to publish, and of time away at the year's end" {
  rules = open_tab("/").texts(css("#chapter-4 dd"))
  expect rules[1].contains("the days to publish") and rules[2].contains("the days to publish")
  expect rules[5].ends_with("Time away past December 31 doesn't cover January.")
}

test "the method gives the rules for sharing" {
  rules = open_tab("/").texts(css("#chapter-4 h3 + dl dd"))
  topics = [
    "ready on its own day",
    "first release",
    "isn't critical",
    "earliest day",
    "charged once",
    "Days held",
    "lowest exact score",
    "tick the box",
    "the verdict says so",
  ]
  for at, topic in topics { expect rules[at].contains(topic) }
}
