// Who's said to win once a weight has left a ticked hold behind.
import test_tabs { BrowserTab, css, open_tab, role }

with test_tabs

fn enter(tab: BrowserTab, field: Str, text: Str) {
  tab.type(field, text)
  tab.press("enter")
}

// Opens the example with sharing on and B's box ticked, which picks a hold of 0.
fn open_ticked(keeps_c: Bool = false) -> BrowserTab {
  tab = open_tab("/")
  if not keeps_c {
    tab.click("More for option C")
    tab.click(role(:menuitem, "Remove"))
  }

  tab.click("Share updates")
  tab.click("Best hold for B")
  tab
}

// B's hold and costs, and then every score.
fn figures(tab: BrowserTab) -> Text {
  costs = tab.texts(css(".option-b .cost b")).join(" ")
  "{tab.value("Hold of B, in days")} | {costs} | {tab.texts(css(".score b")).join(" ")}"
}

test "a new name picks nothing, and a new budget still does" {
  set_time_limit(120s)
  tab = open_ticked()
  tab.type("Waiting weight", "0")
  for (field, name) in [("Name of TLS", "OpenSSL"), ("Name of option B", "Static")] {
    enter(tab, field, name)
    expect figures(tab) == "0 | 12 40 1,224 23 | 43.3 67.1"
  }

  enter(tab, "Waiting budget, in days", "200")
  expect figures(tab) == "86 | 5 29.5 510 344 | 43.3 38.0" and tab.is_visible("Static wins")
}
