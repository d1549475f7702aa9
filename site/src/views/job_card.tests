import json
import test_tabs { BrowserTab, css, open_tab, role }
import ../example
import ../helpers { enter, open_shared, scores }
import ../rules/scenario { Event, Happening, Upgrade }

with test_tabs

fn column(tab: BrowserTab, number: Int) -> List<Text> {
  tab.texts(css(".job-card tbody td:nth-child({number})")).filter(text => not text.is_empty())
}

test "a score opens to its four parts and to every event" {
  tab = open_tab("/")
  tab.click(css(".option-c .score"))
  expect tab.texts(css(".share"))
    == ["4.0 points", "9.1 points", "7.9 points", "31.5 points", "52.5 points"]
  expect tab.texts(css(".steps"))[2] == "594 MB of a budget of 1,500, with 25/125 of the weight"

  // October's upgrade renews the runtime.
  expect [1, 2, 3, 4, 5, 6, 7].map(number => column(tab, number)[11])
    == ["Oct 14", "System upgrade", "1 build", "8 hours", "438 MB", "–", "10.77"]

  // Each of the 15 events is rounded to a hundredth.
  points = column(tab, 7).filter_map(text => text.to_float())
  expect points.size == 15 and (points.sum() - 52.4533).abs() <= 15.0 * 0.005
}

test "a cost opens to the working for each event" {
  tab = open_tab("/")
  tab.click(css(".option-b .cost.waiting"))
  expect column(tab, 4).filter(it => it != "–")
    == ["2 days", "2 days", "2 days", "2 days", "9 days", "2 days", "2 days", "2 days"]
  expect tab.is_visible("7 days while you're away + 2 days for you to rebuild")

  tab.click("Close")
  tab.click(css(".option-a .standing"))
  tab.click(role(:tab, "Labor"))
  expect column(tab, 3)[1]
    == "1 hour to try the new system + 9 hours to port to the new UI toolkit + 3 hours to port to the new TLS + 3 × 0.5 hours to build"
  expect column(tab, 4)[3] == "14.5 hours"
}

test "every option's card lists the same year" {
  tab = open_tab("/")
  var years = Set<List<Text>>()
  for letter in ["a", "b", "c"] {
    tab.click(css(".option-{letter} .score"))
    expect column(tab, 1).size == 15
    years.add(column(tab, 1) + column(tab, 2))
    tab.press("escape")
  }

  expect years.size == 1
}

test "the working says what's downloaded, and who is being waited for" {
  tab = open_tab("/")
  tab.click(css(".option-c .cost.download"))
  expect column(tab, 3)[0] == "5 MB for the library alone"
  expect tab.is_visible("420 MB for the new runtime + 60% of the 30 MB package")
  tab.click(role(:tab, "Waiting"))
  expect column(tab, 3)[2..4] == [
    "8 days for the shared runtime to ship the fix",
    "2 days for you to rebuild + 1 day to publish",
  ]
}

// Five events, with what each costs the example's option C and the points that it adds, by hand.
const round: List<(Happening, List<Text>)> = [
  (:release, ["Release", "1 build", "1.5 hours", "18 MB", "–", "1.71"]),
  (:fix(4), ["Fix to TLS", "–", "–", "5 MB", "8 days", "4.33"]),
  (:fix(3), ["Fix to PDF renderer", "1 build", "2 hours", "18 MB", "3 days", "3.57"]),
  (:away(1), ["Away for 1 day", "–", "–", "–", "–", "0.00"]),
  (
    :upgrade(Upgrade { changed: [], renews_runtime: true }),
    ["System upgrade", "1 build", "8 hours", "438 MB", "–", "10.77"],
  ),
]

// The round repeats, with an event every third day. They're saved latest first, with gaps in their
// ids.
fn open_long_card(events: Int) -> BrowserTab {
  var given = example.first_study()
  given.scenario.events = List
    .filled_by(events, turn => Event {
      id: 1000 - 7 * turn,
      day: 3 * turn,
      what: round[turn % 5].0,
    })
    .reversed()
  tab = open_tab("/")
  tab.store(:local, "study", json.encode(given))
  tab.click(css(".option-c .score"))
  tab
}

// Turns the pages as she would, until there are no more.
fn cells_on_every_page(tab: BrowserTab) -> List<Text> {
  var cells = List<Text>()
  for page in 1..=5 {
    cells += tab.texts(css(".job-card tbody td:not(.wrap)"))
    if not tab.is_visible("Page {page + 1}") { break }
    tab.click("Next page")
  }

  cells
}

test "a score opens to every event of a long year, in order of date" {
  set_time_limit(120s)

  // A page holds 25, and a year 120.
  events = each(25, 26, 120)
  tab = open_long_card(events)
  expected = List.filled_by(events, turn => [calendar.label(3 * turn)] + round[turn % 5].1)
  expect cells_on_every_page(tab) == expected.flat_map(row => row)
}

test "each cost of a full year opens to all the events that add up to it" {
  set_time_limit(120s)
  tab = open_long_card(120)
  expect tab.texts(css(".job-card .total .share")) == ["489.3 points"]
  for at, total in ["72 builds", "276 hours", "11,496 MB", "264 days"] {
    tab.click(role(:tab, Measure.all[at].label))
    expect tab.texts(css(".job-card .steps b")) == [total]
    expected = List.filled_by(120, turn => [
      calendar.label(3 * turn),
      round[turn % 5].1[0],
      round[turn % 5].1[at + 1],
    ])
    expect cells_on_every_page(tab) == expected.flat_map(row => row)
  }
}

test "a card on its last page shows what's left when another tab shortens the year" {
  set_time_limit(120s)
  tab = open_long_card(120)
  tab.click("Page 5")
  tab.store(:local, "study", json.encode(example.first_study()))
  expect column(tab, 1).size == 15
}

test "a card shows the whole name of a library that's fixed" {
  var given = example.first_study()
  given.scenario.library(3).name = "gstreamer-plugins-good"
  tab = open_tab("/")
  tab.store(:local, "study", json.encode(given))
  tab.click(css(".option-c .score"))
  expect not tab.overflows_horizontally(css(".job-card td", text: "Fix to gstreamer-plugins-good"))
}

test "points have thousands separators wherever they're shown" {
  tab = open_tab("/")
  enter(tab, "Download budget, in MB", "10")
  expect scores(tab) == ["424.5", "2,489.6", "1,232.5"]
  expect tab.texts(css(".standing .points")) == ["424.5", "1,232.5", "2,489.6"]
  for (letter, total) in [("a", "424.5"), ("b", "2,489.6"), ("c", "1,232.5")] {
    tab.click(css(".option-{letter} .score"))
    expect tab.texts(css(".total .share")) == ["{total} points"]
    tab.click("Close")
  }

  // Now each megabyte is 20 points. C downloads 594, of which October's upgrade is 438.
  enter(tab, "Download budget, in MB", "1")
  expect tab.is_visible("It leads Shared runtime by 8,152.0 points.")
  tab.click("Move TLS in option C")
  expect tab.texts(css(".to-runtime .move-score")) == ["11,924.5 points"]
  tab.press("escape")
  tab.click(css(".option-c .score"))
  expect tab.texts(css(".share"))[2] == "11,880.0 points" and column(tab, 7)[11] == "8,764.93"
}

test "on a phone, a card's events line up however long their notes on shipping are" {
  set_time_limit(120s)
  tab = open_shared()
  tab.resize(360, 800)
  tab.click(css(".option-c .score"))
  for topic in ["Score", "Download"] {
    tab.click(role(:tab, topic))
    notes = tab.bounding_boxes(css(".shipping"))
    expect notes.size == 6 and notes.all(it => it.x == notes[0].x and it.width > 140.0)
  }
}
