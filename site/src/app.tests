import test_tabs { css, open_tab }

with test_tabs

test "the first visit shows a joint that's held, and says why" {
  tab = open_tab("/")
  expect tab.is_visible("Held by 3 issues")
  expect tab.texts(css(".issue h3"))
    == ["Wrench can't reach", "Holes don't line up", "Hole missing"]
  expect tab.texts(css(".issue .marks")) == ["B4–B5", "B11–B13", "B17"]
}

test "the plan has every bolt, and marks just the faulty ones" {
  tab = open_tab("/")
  expect tab.count(css(".plan .bolt")) == 17
  expect tab.attribute(css("[data-bolt='4'] .socket"), "r") == "27"
  expect tab.texts(css(".plan .bolt.faulty")) == ["4", "5", "11", "12", "13", "17"]
}

test "the plan draws a plate and its holes where they were entered" {
  tab = open_tab("/")
  vertical = css(".plan .steel[data-tint='3'] .flat")
  expect tab.attribute(vertical, "points") == "40.0,-125.0 40.0,-425.0 -40.0,-425.0 -40.0,-125.0"
  top_hole = css(".plan .holes[data-plate='3'] circle:last-child")
  expect ["cx", "cy", "r"].map(name => tab.attribute(top_hole, name) else "") == ["6", "-280", "9"]
  tab.click(css(".plan .steel[data-tint='3'] .leg"))
  expect tab.texts(css(".dimensions text")) == ["300", "80"]
}

test "everything that has a tip can take the focus, on every screen" {
  tab = open_tab("/")
  tab.click("Edit Vertical V1")
  for screen in ["Plan", "Stack", "Shop tables", "Release sheet", "Job"] {
    tab.click(screen)
    expect tab.count(css("[data-tip]")) > 0
    expect tab.texts(css("[data-tip]:not(button, input, [tabindex='0'])")) == []
  }
}

test "every screen fits a phone" {
  tab = open_tab("/")
  tab.resize(360, 740)
  for screen in ["Stack", "Shop tables", "Release sheet", "Job"] {
    tab.click(screen)
    expect not tab.overflows_horizontally(css("html"))
  }
}

test "the page survives someone who presses anything" {
  set_time_limit(120s)
  open_tab("/").run_random_steps(150)
}
