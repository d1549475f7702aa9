// What sharing updates, a hold and a critical mark do to the costs, the cards and the timeline.
import test_tabs { BrowserTab, css, open_tab, role }
import ../helpers {
  add_fix, copy_option, costs, dated_marks, export_to_another_browser, hold_of, open_shared,
  save_on, scores, set_hold, toggle_critical,
}
import ../rules/packaging { Letter }

with test_tabs

// Reads the rows of a card that are on these dates, each as its event and its four costs.
fn rows_on(tab: BrowserTab, letter: Letter, dates: [Text]) -> List<Text> {
  tab.click(css(".option-{letter.name} .score"))
  cells = tab.texts(css(".job-card tbody td"))
  tab.click("Close")
  var rows = List<Text>()
  for row in cells.chunks(7) {
    if dates.has(row[0]) { rows.push(row[1..6].join(" | ")) }
  }

  rows
}

test "a move to a new runtime ships with the next release" {
  set_time_limit(120s)
  tab = open_shared()
  expect [Letter.a, :b, :c].map(it => costs(tab, it))
    == ["18 28 186 48", "12 40 1,224 23", "5 16 576 59"]
  expect scores(tab)[2] == "51.0" and tab.is_visible("Shared runtime wins")
  expect tab.texts(css(".weight-labor li")) == ["Down 22, at 18: Bundle everything wins"]
  expect rows_on(tab, :c, ["Jan 19", "Jun 24", "Oct 14", "Nov 23"]) == [
    "Fix to TLS | – | – | 5 MB | 8 days",
    "Fix to PDF renderer Ships Jun 26 | 1 build | 2 hours | 18 MB | 3 days",
    "System upgrade Ships Nov 23, paid for by Release, Nov 23 | – | 7 hours | 420 MB | –",
    "Release Ships Nov 23, and carries 1 other | 1 build | 1.5 hours | 18 MB | –",
  ]

  tab.click("Undo")
  expect scores(tab)[2] == "52.5" and not tab.is_checked("Share updates")
}

test "fixes that are ready on one day share an update, which changes the winner" {
  set_time_limit(120s)
  tab = open_shared()
  add_fix(tab, "Image decoder", "Jan", 19)
  add_fix(tab, "Database", "Jul", 28)
  expect costs(tab, :b) == "12 42 1,224 39"
  expect scores(tab)[1..] == ["67.5", "59.6"] and tab.is_visible("Shared runtime wins")
  expect rows_on(tab, :b, ["Jan 19", "Jul 28", "Aug 2"]) == [
    "Fix to TLS Ships Jan 21, and carries 1 other | 1 build | 2.5 hours | 102 MB | 2 days",
    "Fix to Image decoder Ships Jan 21, paid for by Fix to TLS, Jan 19 | – | 1 hour | – | 2 days",
    "Fix to Database Ships Aug 11, and carries 1 other | 1 build | 2.5 hours | 102 MB | 14 days",
    "Fix to TLS Ships Aug 11, paid for by Fix to Database, Jul 28 | – | 1 hour | – | 9 days",
  ]

  expect dated_marks(tab, :b).join(", ")
    == "Jan 21: 2, Feb 9, Mar 14, May 11, May 30, Jun 26, Aug 11: 2, Aug 24, Sep 16, Nov 5, Nov 23, Dec 12"

  tab.click("Share updates")
  expect costs(tab, :b) == "14 45 1,428 39"
  expect dated_marks(tab, :b)[..4] == ["Jan 19", "Jan 19", "Feb 9", "Mar 12"]
  expect scores(tab)[0] == "60.4" and tab.is_visible("System libraries wins")
}

test "a hold that reaches the next release saves an update, and counts toward the longest wait" {
  set_time_limit(120s)
  tab = open_shared()
  set_hold(tab, :b, 12)
  expect costs(tab, :b) == "12 40 1,224 23"
  set_hold(tab, :b, 13)
  expect costs(tab, :b) == "11 38.5 1,122 36" and scores(tab) == ["55.0", "62.0", "51.0"]
  tab.click(css(".option-b .cost.waiting"))
  expect tab.is_visible("7 days while you're away + 2 days for you to rebuild + 13 days held")
  expect tab.is_visible("Ships Aug 24, paid for by Release, Aug 24")
  tab.click("Close")

  tab.type("No wait over, in days", "21")
  tab.click("No wait over")
  expect tab.texts(css(".option-b .reasons li"))
    == ["Fix to TLS, Aug 2: users wait 22 days, and the limit is 21."]
  toggle_critical(tab, "Fix to TLS, Aug 2")
  expect tab.count(css(".option-b .reasons")) == 0 and scores(tab)[1] == "57.9"
  tab.click("Undo")
  expect scores(tab)[1] == "62.0"
}

test "a critical fix takes a held one along" {
  set_time_limit(120s)
  tab = open_shared()
  set_hold(tab, :b, 13)
  add_fix(tab, "Database", "Aug", 15, is_critical: true)
  expect costs(tab, :b) == "12 41 1,224 31"
  expect tab.name_of(css(".marker:has(.critical)")) == "Critical fix to Database, Aug 15"
  expect rows_on(tab, :b, ["Aug 2", "Aug 15"]) == [
    "Fix to TLS Ships Aug 17, and carries 1 other | 1 build | 2.5 hours | 102 MB | 15 days",
    "Critical fix to Database Ships Aug 17, paid for by Fix to TLS, Aug 2 | – | 1 hour | – | 2 days",
  ]

  toggle_critical(tab, "Critical fix to Database, Aug 15")
  expect costs(tab, :b) == "11 39.5 1,122 45" and tab.count(css(".critical")) == 0
}

test "a release carries an upgrade that's ready by its day, and none that isn't" {
  set_time_limit(120s)
  tab = open_shared()
  tab.click("Release, Nov 23")
  save_on(tab, "Oct", 16)
  expect costs(tab, :a) == "15 26.5 168 48"
  expect rows_on(tab, :a, ["Oct 14"])
    == ["System upgrade Ships Oct 16, paid for by Release, Oct 16 | – | 6 hours | – | 4 days"]

  tab.click("Release, Oct 16")
  save_on(tab, "Oct", 15)
  expect costs(tab, :a) == "18 28 186 48" and costs(tab, :c) == "6 17 594 59"
  expect rows_on(tab, :c, ["Oct 14"])
    == ["System upgrade Ships Oct 16 | 1 build | 8 hours | 438 MB | –"]
}

test "a move isn't held if its upgrade breaks a library, as the offered score foretells" {
  set_time_limit(120s)
  tab = open_shared()
  set_hold(tab, :c, 38)
  tab.click("Move Media codecs in option C")
  expect tab.texts(css(".move-score"))[1..] == ["51.0 points", "53.5 points"]
  tab.click(css(".to-system"))
  expect costs(tab, :c) == "6 22 594 56" and scores(tab)[2] == "53.5"
  expect rows_on(tab, :c, ["Oct 14"])
    == ["System upgrade Ships Oct 16 | 1 build | 13 hours | 438 MB | 3 days"]
}

test "the longest hold gathers fixes at the releases, and the last update ships next year" {
  set_time_limit(120s)
  tab = open_shared()
  set_hold(tab, :b, 90)
  for _ in 0..2 { add_fix(tab, "TLS", "Dec", 31) }
  expect costs(tab, :b) == "6 33 612 348"
  expect rows_on(tab, :b, ["Aug 24", "Dec 31"]) == [
    "Release Ships Aug 24, and carries 3 others | 1 build | 4.5 hours | 102 MB | –",
    "Fix to TLS Ships Jan 2 of the next year, and carries 1 other | 1 build | 2.5 hours | 102 MB | 2 days",
    "Fix to TLS Ships Jan 2 of the next year, paid for by Fix to TLS, Dec 31 | – | 1 hour | – | 2 days",
  ]

  expect dated_marks(tab, :b)
    == ["Feb 9: 2", "May 11: 2", "Aug 24: 4", "Nov 23: 3", "Dec 12", "Year's end: 2"]

  set_hold(tab, :b, 91)
  expect tab.texts(role(:alert))
    == ["Hold of B, in days: Enter a whole number from 0 to 90. Dismiss"]
  expect costs(tab, :b) == "6 33 612 348"
}

test "time away past the year's end delays a fix into the next year, and doesn't cover January" {
  set_time_limit(120s)
  tab = open_tab("/")
  tab.click("Away for 14 days, Jul 26")
  tab.type(css("dialog input"), "60")
  save_on(tab, "Dec", 27)
  add_fix(tab, "TLS", "Dec", 28)
  expect costs(tab, :b) == "13 42.5 1,326 77"
  expect rows_on(tab, :b, ["Jan 19", "Dec 28"]) == [
    "Fix to TLS | 1 build | 2.5 hours | 102 MB | 2 days",
    "Fix to TLS | 1 build | 2.5 hours | 102 MB | 61 days",
  ]

  tab.click("Share updates")
  expect costs(tab, :b) == "13 42.5 1,326 77"
  expect rows_on(tab, :b, ["Dec 28"])
    == ["Fix to TLS Ships Feb 27 of the next year | 1 build | 2.5 hours | 102 MB | 61 days"]
}

test "with sharing off the other settings do nothing, and say so, and are exported" {
  set_time_limit(120s)
  home = open_shared()
  set_hold(home, :b, 13)
  toggle_critical(home, "Fix to TLS, Jan 19")
  expect home.count(css(".no-effect")) == 0
  home.click("Share updates")
  expect scores(home) == ["55.0", "57.9", "52.5"]
  expect home.is_visible("A hold has no effect while “Share updates” is off.")
  expect home.has_text(css(".legend"), "Critical (no effect)")
  for opener in [css(".option-b .score"), "Critical fix to TLS, Jan 19"] {
    home.click(opener)
    expect home.is_visible("A critical mark has no effect while “Share updates” is off.")
    home.press("escape")
  }

  away = export_to_another_browser(home)
  away.click("Share updates")
  away.reload()
  expect scores(away)[1] == "62.0" and away.is_visible("Critical fix to TLS, Jan 19")
}

test "a copy keeps its model's hold, and a hold is one step to undo" {
  set_time_limit(120s)
  tab = open_shared()
  set_hold(tab, :b, 13)
  copy_option(tab, :b)
  expect hold_of(tab, :d) == "13" and scores(tab)[3] == "62.0"
  for _ in 0..2 { tab.click("Undo") }
  expect hold_of(tab, :b) == "0" and scores(tab) == ["55.0", "57.9", "51.0"]
}

test "a fix stays critical as it's dragged or edited, and a sketched one isn't" {
  set_time_limit(120s)
  tab = open_shared()
  tab.resize(1440, 1600)
  toggle_critical(tab, "Fix to TLS, Jan 19")
  tab.point_at("Critical fix to TLS, Jan 19", 12.0, 12.0)
  tab.pointer_down()
  tab.point_at("Release, Feb 9", 12.0, 12.0)
  expect tab.is_visible("Critical fix to TLS, Feb 9")
  tab.pointer_up()
  tab.click("Critical fix to TLS, Feb 9")
  save_on(tab, "Feb", 10)
  expect tab.is_visible("Critical fix to TLS, Feb 10")

  tab.click("Sketch a year")
  tab.click("Replace the year")
  expect tab.count(css(".critical")) == 0 and tab.is_checked("Share updates")
}
