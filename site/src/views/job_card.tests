import test_tabs { BrowserTab, css, open_tab, role }

with test_tabs

fn column(tab: BrowserTab, number: Int) -> List<Text> {
  tab.texts(css(".job-card tbody td:nth-child({number})")).filter(text => not text.is_empty())
}

test "a score opens to its four parts and to every event" {
  tab = open_tab("/")
  tab.click(css(".option-c .score"))
  expect tab.texts(css(".share"))
    == ["4.0 points", "9.1 points", "7.9 points", "31.5 points", "52.5 points"]
  expect tab.texts(css(".steps"))[2] == "594 MB of a budget of 1,500, with 25/125 of the weight"

  // October's upgrade renews the runtime.
  expect [1, 2, 3, 4, 5, 6, 7].map(number => column(tab, number)[11])
    == ["Oct 14", "System upgrade", "1 build", "8 hours", "438 MB", "–", "10.77"]

  // Each of the 15 events is rounded to a hundredth.
  points = column(tab, 7).filter_map(text => text.to_float())
  expect points.size == 15 and (points.sum() - 52.4533).abs() <= 15.0 * 0.005
}

test "a cost opens to the working for each event" {
  tab = open_tab("/")
  tab.click(css(".option-b .cost.waiting"))
  expect column(tab, 4).filter(it => it != "–")
    == ["2 days", "2 days", "2 days", "2 days", "9 days", "2 days", "2 days", "2 days"]
  expect tab.is_visible("7 days while you're away + 2 days for you to rebuild")

  tab.click("Close")
  tab.click(css(".option-a .standing"))
  tab.click(role(:tab, "Labor"))
  expect column(tab, 3)[1]
    == "1 hour to try the new system + 9 hours to port to the new UI toolkit + 3 hours to port to the new TLS + 3 × 0.5 hours to build"
  expect column(tab, 4)[3] == "14.5 hours"
}

test "every option's card lists the same year" {
  tab = open_tab("/")
  var years = Set<List<Text>>()
  for letter in ["a", "b", "c"] {
    tab.click(css(".option-{letter} .score"))
    expect column(tab, 1).size == 15
    years.add(column(tab, 1) + column(tab, 2))
    tab.press("escape")
  }

  expect years.size == 1
}

test "the working says what's downloaded, and who is being waited for" {
  tab = open_tab("/")
  tab.click(css(".option-c .cost.download"))
  expect column(tab, 3)[0] == "5 MB for the library alone"
  expect tab.is_visible("420 MB for the new runtime + 60% of the 30 MB package")
  tab.click(role(:tab, "Waiting"))
  expect column(tab, 3)[2..4] == [
    "8 days for the shared runtime to ship the fix",
    "2 days for you to rebuild + 1 day to publish",
  ]
}
