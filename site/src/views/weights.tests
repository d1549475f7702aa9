import json
import random
import test_tabs { BoundingBox, BrowserTab, css, open_tab }
import ../example
import ../helpers { enter, example_costs }

with test_tabs

test "each weight says how far it is from changing the winner" {
  tab = open_tab("/")
  expect tab.texts(css(".weight li")) == [
    "Down 7, at 13: System libraries wins",
    "Down 18, at 22: System libraries wins",
    "Down 17, at 8: Bundle everything wins",
    "Up 12, at 37: System libraries wins",
    "Up 12, at 52: Bundle everything wins",
  ]
  expect tab.texts(css(".weight-download .band")) == ["B", "C", "A"]
  expect (tab.attribute(css(".weight-download .option-c"), "style") else "").contains("28")
}

test "the winner changes just where the page said, and the costs stay put" {
  tab = open_tab("/")
  tab.type("Waiting weight", "51")
  expect tab.is_visible("Shared runtime wins")
  tab.type("Waiting weight", "52")
  expect tab.is_visible("Bundle everything wins")
  expect tab.texts(css(".weight-waiting li")) == ["Down 1, at 51: Shared runtime wins"]
  expect tab.texts(css(".cost b")) == example_costs
}

// The example's costs, each multiplied by 3,000 over its budget, which leaves whole numbers.
const example_points = [
  [18 * 125, 28 * 50, 186 * 2, 48 * 50],
  [12 * 125, 40 * 50, 1224 * 2, 23 * 50],
  [6 * 125, 17 * 50, 594 * 2, 59 * 50],
]

// The class that colors a setting of these weights. It's worked out without the page's rules.
fn expected_color(weights: [Int]) -> Text {
  scores = example_points.map(points => [0, 1, 2, 3].sum(at => points[at] * weights[at]))
  best = [0, 1, 2].filter(at => scores[at] == scores.min())
  if best is [only] { "option-{["a", "b", "c"][only]}" } else { "undecided" }
}

// The class of the band that's drawn at each of a slider's 101 settings.
fn colors_along(tab: BrowserTab, measure: Measure) -> List<Text> {
  track = tab.bounding_box(css(".weight-{measure.name} .bands"))
  var colors = List.filled(101, Text(""))
  for color in ["option-a", "option-b", "option-c", "undecided"] {
    bands = css(".weight-{measure.name} .band.{color}")
    if tab.count(bands) == 0 { continue }
    for band in tab.bounding_boxes(bands) {
      for setting in 0..=100 {
        middle = track.x + track.width * (F64(setting) + 0.5) / 101.0
        if band.x <= middle < band.x + band.width { colors[setting] += color }
      }
    }
  }

  colors
}

test "every setting of every track has its winner's color" {
  set_time_limit(120s)
  tab = open_tab("/")

  // The second has ties inside the tracks, and the third has one at an end.
  for weights in [[20, 40, 25, 40], [20, 30, 25, 45], [0, 0, 100, 0]] {
    for at, measure in Measure.all { tab.type("{measure.label} weight", "{weights[at]}") }
    for at, measure in Measure.all {
      var slid = copy weights
      for setting, color in colors_along(tab, measure) {
        slid[at] = setting
        expect (slid, color) == (slid, expected_color(slid))
      }
    }
  }
}

test "a slider saves its own weight, and nothing else" {
  set_time_limit(120s)
  tab = open_tab("/")
  tab.click("Labor up to")
  var expected = example.first_study()
  expected.requirements.labor_hours.is_on = true

  for (label, setting) in [
    ("Rebuilds", 100), ("Labor", 0), ("Download", 100), ("Waiting", 0),
    ("Rebuilds", 0), ("Labor", 100), ("Download", 0), ("Waiting", 100),
    ("Rebuilds", 7), ("Labor", 33), ("Download", 61), ("Waiting", 89),
  ] {
    tab.type("{label} weight", "{setting}")
    match label {
      "Rebuilds" => expected.weights.rebuilds = setting
      "Labor" => expected.weights.labor = setting
      "Download" => expected.weights.download = setting
      else => expected.weights.waiting = setting
    }

    expect tab.stored(:local, "study") == json.encode(expected)
    expect tab.texts(css(".cost b")) == example_costs
  }
}

fn open_with_weights(weights: [Int]) -> BrowserTab {
  tab = open_tab("/")
  for at, measure in Measure.all { tab.type("{measure.label} weight", "{weights[at]}") }
  tab
}

test "a tipping point past 100 is found, and marked as off the scale" {
  tab = open_with_weights([48, 96, 60, 96])
  expect tab.texts(css(".weight-waiting li"))
    == ["Up 28, at 124 (off the scale): Bundle everything wins"]
  expect tab.texts(css(".weight-download li"))
    == ["Down 40, at 20: Bundle everything wins", "Up 29, at 89: System libraries wins"]
}

// The names of the example's winners among `allowed`, worked out without the page's rules.
fn plain_winners(weights: [Int], allowed: [Int]) -> List<Text> {
  names: List<Text> = ["System libraries", "Bundle everything", "Shared runtime"]
  scores = example_points.map(points => [0, 1, 2, 3].sum(at => points[at] * weights[at]))
  lowest = allowed.map(option => scores[option]).min()
  allowed.filter(option => scores[option] == lowest).map(option => names[option])
}

// What should be written under one slider, found by trying every weight in turn.
fn plain_tipping_points(weights: [Int], at: Int, allowed: [Int]) -> List<Text> {
  present = plain_winners(weights, allowed)
  var lines = List<Text>()
  for (direction, step) in [("Down", -1), ("Up", 1)] {
    var tried: List<Int> = copy weights
    while 0 <= tried[at] <= 1000 and plain_winners(tried, allowed) == present { tried[at] += step }
    if not (0 <= tried[at] <= 1000) { continue }

    distance = (tried[at] - weights[at]).abs().with_commas()
    mark = if tried[at] > 100 { " (off the scale)" } else { "" }
    winners = plain_winners(tried, allowed)
    outcome = "{wording.listed(winners)} {if winners.size == 1 { "wins" } else { "tie" }}"
    lines.push("{direction} {distance}, at {tried[at].with_commas()}{mark}: {outcome}")
  }

  if lines.is_empty() { ["No weight from 0 to 1,000 changes the result."] } else { lines }
}

test "at any weights, each slider gives the nearest changes from 0 to 1,000, or there are none" {
  set_time_limit(5m)
  tab = open_tab("/")
  var rng = random.new(1)
  for round in 0..40 {
    var given = example.first_study()
    weights = List.filled_by(4, _ => [0, 100, rng.below(101), rng.below(101)][rng.below(4)])
    for at, measure in Measure.all { given.weights.set(measure, weights[at]) }

    // This rules out B, which would otherwise win once Waiting weighs enough.
    is_limited = round % 4 == 3
    given.requirements.labor_hours.is_on = is_limited
    allowed: List<Int> = if is_limited { [0, 2] } else { [0, 1, 2] }

    tab.store(:local, "study", json.encode(given))
    for at, measure in Measure.all {
      expect (weights, tab.texts(css(".weight-{measure.name} li")))
        == (weights, plain_tipping_points(weights, at, allowed))
    }
  }
}

const no_change: Text = "No weight from 0 to 1,000 changes the result."

test "sliders at 100 look further up, but never to an option that's ruled out" {
  tab = open_with_weights([100, 100, 100, 100])
  expect Measure.all.map(it => tab.texts(css(".weight-{it.name} li"))) == [
    ["Down 46, at 54: System libraries wins"],
    [no_change],
    ["Up 84, at 184 (off the scale): System libraries wins"],
    ["Up 76, at 176 (off the scale): Bundle everything wins"],
  ]

  tab.click("Sandbox")
  expect tab.texts(css(".weight li")) == List.filled(4, no_change)
}

test "the search includes a tie at 1,000, and stops there" {
  tab = open_with_weights([0, 0, 0, 100])
  for (budget, expected) in [
    ("24", Text("Up 240, at 240 (off the scale): Bundle everything and Shared runtime tie")),
    ("10", "Up 100, at 100: Bundle everything and Shared runtime tie"),
    ("100", "Up 1,000, at 1,000 (off the scale): Bundle everything and Shared runtime tie"),
    ("101", no_change),
  ] {
    enter(tab, "Rebuilds budget, in builds", budget)
    expect tab.texts(css(".weight-rebuilds li")) == [expected]
  }
}

test "no handle covers a band's letter, wherever it is" {
  set_time_limit(5m)
  tab = open_tab("/")
  tab.resize(each(1280, 320), 800)
  for setting in [25] + List.filled_by(51, half => half * 2) {
    tab.type("Download weight", "{setting}")

    // A test can't measure the handle, which slider.css makes 12 pixels wide.
    track = tab.bounding_box("Download weight")
    x = track.x + (track.width - 12.0) * F64(setting) / 100.0
    handle = BoundingBox { ..track, x, width: 12.0 }
    letters = css(".weight-download .band span")
    expect (setting, tab.bounding_boxes(letters).count(it => it.overlaps(handle))) == (setting, 0)

    // B's band ends at 8, and is too short to share with the handle.
    shown = tab.texts(letters).join("")
    expect shown == "BCA" or (setting <= 8 and shown == "CA")
  }
}
