import test_tabs { BrowserTab, css, open_tab }

with test_tabs

fn top_of(tab: BrowserTab, tint: Int) -> Text {
  tab.attribute(css(".exploded .plate[data-tint='{tint}'] .top"), "points") else ""
}

test "the stack shows every hole, and marks those that are missing or out" {
  tab = open_tab("/")
  tab.click("Stack")
  expect tab.count(css(".exploded .plate")) == 7
  expect tab.count(css(".exploded .hole")) == 8 + 3 + 3 + 3 + 16 + 3 + 8
  expect tab.count(css(".flaw")) == 4 and tab.count(css(".flaw.missing")) == 1
  tab.click("Drill the hole")
  tab.click("Move the plate 3 mm")
  expect tab.count(css(".flaw")) == 0
}

test "the near plates are lifted above the gusset, and the far ones dropped below it" {
  tab = open_tab("/")
  tab.click("Stack")
  tab.type("Turn", "0")
  tab.type("Spread", "100")

  // Each has a corner 75 mm below the work point, which is drawn at 37.5 before it's lifted.
  expect top_of(tab, 0).starts_with("-340.0,27.1 ")
  expect top_of(tab, 4).starts_with("-450.0,-69.9 ")
  expect top_of(tab, 5).starts_with("-450.0,124.1 ")
}
