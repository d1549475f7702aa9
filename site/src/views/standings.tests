import test_tabs { css, open_tab }
import ../helpers { example_costs, scores }

with test_tabs

test "the example's costs, scores and places" {
  tab = open_tab("/")
  expect tab.texts(css(".cost b")) == example_costs
  expect scores(tab) == ["55.0", "57.9", "52.5"]
  expect tab.texts(css(".place")) == ["2nd", "3rd", "Winner"]
  expect tab.texts(css(".verdict > *"))
    == ["Shared runtime wins", "It leads System libraries by 2.5 points."]
  expect tab.texts(css(".standing .letter")) == ["C", "A", "B"]
  expect tab.texts(css(".standing .points")) == ["52.5", "55.0", "57.9"]

  // Waiting is 31.5 of C's points, and the longest bar stands for 57.9.
  expect (tab.attribute(css(".option-c .bar .waiting"), "style") else "").contains("54.3%")
}

test "with every weight at zero, the page asks for one" {
  tab = open_tab("/")
  for measure in Measure.all { tab.type("{measure.label} weight", "0") }
  expect tab.texts(css(".verdict > *")) == ["It's a tie", "Every weight is zero. Raise one."]
  expect tab.texts(css(".place")) == ["Tied first", "Tied first", "Tied first"]
}

// B's points are 50, 66⅔, 81.6 and 38⅓, and C's are 25, 28⅓, 39.6 and 98⅓. Both come to 56.375.
test "options whose exact scores are equal tie, though their points have endless decimals" {
  tab = open_tab("/")
  tab.type("Labor weight", "30")
  tab.type("Waiting weight", "45")
  expect tab.texts(css(".verdict > *"))
    == ["It's a tie", "Bundle everything and Shared runtime score the same."]
  expect tab.texts(css(".place")) == ["3rd", "Tied first", "Tied first"]
  expect tab.texts(css(".weight-waiting li"))
    == ["Down 1, at 44: Shared runtime wins", "Up 1, at 46: Bundle everything wins"]
}
