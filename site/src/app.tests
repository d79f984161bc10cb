import test_tabs { css, open_tab }
import ./helpers { rows, stamps }

with test_tabs

test "the first visit shows a joint that's held, and says why" {
  tab = open_tab("/")
  expect tab.is_visible("Held by 3 issues")
  expect tab.texts(css(".issue h3"))
    == ["Wrench can't reach", "Holes don't line up", "Hole missing"]
  expect tab.texts(css(".issue .marks")) == ["B4–B5", "B11–B13", "B17"]
}

test "the README's example goes from the opening joint to a signed sheet and its bag list" {
  tab = open_tab("/")
  for remedy in ["Turn the bolts round", "Move the plate 3 mm", "Drill the hole"] {
    tab.click(remedy)
  }

  expect tab.is_visible("Every check passes")
  tab.click("Go to release")
  tab.type("Checked by", "Ines")
  tab.click("Release as Rev 1")
  expect stamps(tab) == ["Released", "Released"] and tab.is_visible("Print both sheets")
  lines = [
    ("Bolt M16 × 45, grade 8.8", 3, "B15–B17", 1),
    ("Nut M16, grade 8", 3, "", 1),
    ("Washer M16", 3, "", 1),
    ("Bolt M20 × 50, grade 8.8", 3, "B12–B14", 1),
    ("Bolt M20 × 55, grade 8.8", 3, "B9–B11", 1),
    ("Bolt M20 × 65, grade 8.8", 8, "B1–B8", 1),
    ("Nut M20, grade 8", 14, "", 3),
    ("Washer M20", 14, "", 3),
  ]
  expect rows(tab, "For the joint")
    == lines.map(((item, count, holes, _)) => "{count} | {item} | {holes}")
  expect rows(tab, "Spares, bagged separately")
    == lines.map(((item, _, _, spares)) => "{spares} | {item}")
  tab.click("Bag list as CSV")
  expect tab.downloads()[0].name == "bag list N4 rev 1.csv"
}

test "the plan has every bolt, and marks just the faulty ones" {
  tab = open_tab("/")
  expect tab.count(css(".plan .bolt")) == 17
  expect tab.attribute(css("[data-bolt='4'] .socket"), "r") == "27"
  expect tab.texts(css(".plan .bolt.faulty")) == ["4", "5", "11", "12", "13", "17"]
}

test "the plan draws a plate and its holes where they were entered" {
  tab = open_tab("/")
  vertical = css(".plan .steel[data-tint='3'] .flat")
  expect tab.attribute(vertical, "points") == "40.0,-125.0 40.0,-425.0 -40.0,-425.0 -40.0,-125.0"
  top_hole = css(".plan .holes[data-plate='3'] circle:last-child")
  expect ["cx", "cy", "r"].map(name => tab.attribute(top_hole, name) else "") == ["6", "-280", "9"]
  tab.click(css(".plan .steel[data-tint='3'] .leg"))
  expect tab.texts(css(".dimensions text")) == ["300", "80"]
}

test "everything that has a tip can take the focus, on every screen" {
  tab = open_tab("/")
  tab.click("Edit Vertical V1")
  for screen in ["Plan", "Stack", "Shop tables", "Release sheet", "Job"] {
    tab.click(screen)
    expect tab.count(css("[data-tip]")) > 0
    expect tab.texts(css("[data-tip]:not(button, input, [tabindex='0'])")) == []
  }
}

test "every screen fits a phone" {
  tab = open_tab("/")
  tab.resize(360, 740)
  for screen in ["Stack", "Shop tables", "Release sheet", "Job"] {
    tab.click(screen)
    expect not tab.overflows_horizontally(css("html"))
  }
}

test "the page survives someone who presses anything" {
  set_time_limit(120s)
  open_tab("/").run_random_steps(150)
}
