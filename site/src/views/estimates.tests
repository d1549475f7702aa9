import test_tabs { css, open_tab, role }
import ../helpers { enter }

with test_tabs

// A field, what's typed in it, the figures that it should change, and their new values for A, B and
// C.
const samples: List<(Text, Text, Text, Text)> = [
  ("Refreshing a bundled library, in hours", "1", ".cost.labor", "28 52 19"),
  ("Taking in an urgent fix, in hours", "2.5", ".cost.labor", "28 52 18.5"),
  ("Trying an upgraded system, in hours", "0", ".cost.labor", "26 38 15"),
  ("Moving to a new runtime, in hours", "10", ".cost.labor", "28 40 21"),
  ("Getting an urgent rebuild out, in days", "3", ".cost.waiting", "50 31 60"),
  ("The application alone, in MB", "28", ".cost.download", "246 1,344 630"),
  ("The whole shared runtime, in MB", "120", ".cost.download", "186 1,224 294"),
  ("The system ships a fix after, in days", "1", ".cost.waiting", "16 23 59"),
  ("The runtime ships a fix after, in days", "1", ".cost.waiting", "48 23 10"),
  ("Each update of B, in builds", "2", ".cost.rebuilds", "18 24 6"),
  ("Each build of A, in hours", "1", ".cost.labor", "37 40 17"),
  ("Publishing C, in days", "5", ".cost.waiting", "48 23 63"),
  ("Download of B, in % of it", "25", ".cost.download", "186 306 594"),
  // Each of B's 12 updates is 1.02 MB, which is rounded up to 1.1.
  ("Download of B, in % of it", "1", ".cost.download", "186 13.2 594"),
  ("Waiting budget, in days", "30", ".score", "80.6 70.2 83.9"),
]

test "each estimate changes what it should" {
  set_time_limit(120s)
  tab = open_tab("/")
  for (field, typed, figures, expected) in samples {
    enter(tab, field, typed)
    expect (field, tab.texts(css("{figures} b")).join(" ")) == (field, expected)
    tab.click("Undo")
  }
}

test "an estimate that's out of range is refused" {
  set_time_limit(120s)
  tab = open_tab("/")
  for (field, _, _, _) in samples {
    tab.type(field, "-1")
    tab.press("tab")
    expect tab.is_disabled("Undo") and tab.value(field) != "-1"
  }
}

test "every number has its unit beside it, at any width" {
  set_time_limit(120s)
  tab = open_tab("/")
  for width in [1280, 800, 360, 1600] {
    tab.resize(width, 800)
    units = tab.bounding_boxes(css(".number-field span"))
    for at, number in tab.bounding_boxes(css(".number-field input")) {
      expect units[at].x >= number.x + number.width
    }
  }
}

test "a quarter of an hour is refused, and she's told what hours can be" {
  tab = open_tab("/")
  tab.type("Each build of A, in hours", "0.25")
  tab.press(each("enter", "tab"))
  expect tab.texts(role(:alert))
    == ["Each build of A, in hours: Hours go from 0 to 999, in tenths. Dismiss"]
  expect tab.is_disabled("Undo")
}

test "each kind of field that refuses a number gives the range that it really takes" {
  set_time_limit(5m)
  tab = open_tab("/")
  others: List<Text> = [
    "Size of TLS, in MB",
    "Porting to a new TLS, in hours",
    "Labor budget, in hours",
    "Labor up to, in hours",
    "Hold of B, in days",
  ]

  for field in Set.of(samples.map(sample => sample.0) + others) {
    tab.type(field, "0.25")
    tab.press("tab")
    said = tab.texts(role(:alert)).join("")
    expect said.starts_with(field) and said.contains(" from ")
    ends = said.replace(",", "").replace(".", "").words().list().filter_map(word => word.to_int())
    (low, high) = (ends[0], ends[1])
    tab.click("Dismiss")

    for (typed, is_allowed) in [
      (Text("{low - 1}"), false),
      ("{low}", true),
      ("{high}", true),
      ("{high + 1}", false),
      ("{low}.1", said.contains("in tenths")),
    ] {
      tab.type(field, typed)
      tab.press("tab")
      expect (field, typed, tab.count(role(:alert)) == 0) == (field, typed, is_allowed)
      if not is_allowed { tab.click("Dismiss") }
    }
  }
}
