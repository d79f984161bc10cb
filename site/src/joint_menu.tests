import test_tabs { BrowserTab, css, open_tab }
import ./helpers {
  enter, issues, open_cleared, pick, release, rows, set_mark, show_joint_fields, stamps,
}

with test_tabs

fn mark(tab: BrowserTab) -> Text { tab.texts(css(".joint-menu b")).join("") }

test "a joint can be built from nothing, and released" {
  tab = open_tab("/")
  pick(tab, "New joint")
  expect mark(tab) == "J1" and issues(tab) == ["No bolts yet"]
  tab.click("Release sheet")
  expect tab.texts(css(".tally")).first() == "0 bolts for 0 holes"
  tab.click("Joint")
  tab.click("Add a plate")
  tab.click("Add a pattern")
  tab.click("Drill the holes")
  release(tab, 1)
  expect rows(tab, "Bolt schedule")
    == ["B1–B2 | 2 | M20 × 50 | Plate 1 (10) + Gusset (12) | 22 | 0 | 1 | Near side"]
}

test "the splice is cleared by a packer" {
  tab = open_tab("/")
  pick(tab, "Example: chord splice")
  tab.click("Add a 5 mm packer")
  tab.click("Release sheet")
  through = "Near cover (12) + Right chord (20) + Packer (5) + Far cover (12)"
  expect rows(tab, "Bolt schedule")[1]
    == "B7–B12 | 6 | M24 × 90 | {through} | 49 | 1 | 1 | Near side"
  expect rows(tab, "For the joint") == [
    "12 | Bolt M24 × 90, grade 10.9 | B1–B12",
    "12 | Nut M24, grade 10 | ",
    "24 | Washer M24 | ",
  ]
  expect rows(tab, "Spares, bagged separately")[1..] == ["1 | Nut M24, grade 10", "2 | Washer M24"]
}

test "a copy isn't released, and Undo doesn't carry from one joint to another" {
  tab = open_cleared()
  release(tab, 1)
  pick(tab, "Copy this joint")
  expect mark(tab) == "N4-1" and tab.is_visible("Go to release") and tab.is_disabled("Undo")
  enter(tab, "Thickness", "20")
  pick(tab, "Joint N4")
  expect tab.value("Thickness") == "12" and tab.is_visible("See Rev 1") and tab.is_disabled("Undo")
  pick(tab, "Joint N4-1")
  tab.reload()
  expect tab.value("Thickness") == "20"
}

test "a joint is only deleted after a yes, and the last leaves a blank one" {
  tab = open_tab("/")
  pick(tab, "Delete this joint…")
  tab.click("Cancel")
  expect mark(tab) == "N4"
  pick(tab, "Delete this joint…")
  tab.click("Delete")
  expect mark(tab) == "J1" and issues(tab) == ["No bolts yet"]
}

test "a tab whose joint is deleted in another goes to one that's left" {
  first = open_tab("/")
  pick(first, "New joint")
  second = open_tab("/")
  pick(second, "Delete this joint…")
  second.click("Delete")
  expect mark(first) == "N4"
  pick(second, "Example: chord splice")
  expect mark(first) == "N4"
}

test "a joint has to have a mark" {
  tab = open_tab("/")
  show_joint_fields(tab)
  for blank in [" ", "\u{a0}"] {
    enter(tab, "Joint mark", blank)
    expect tab.value("Joint mark") == "N4"
  }

  enter(tab, "Joint mark", "N5")
  expect mark(tab) == "N5"
}

test "joints that share a mark are both held, until one is given another" {
  tab = open_cleared()
  release(tab, 1)
  pick(tab, "Copy this joint")
  set_mark(tab, "n4")
  for joint in ["Joint n4", "Joint N4"] {
    pick(tab, joint)
    expect issues(tab) == ["Mark is shared"]
    expect stamps(tab) == ["Held", "Held"]
    expect tab.texts(css(".release aside button")) == ["Go to the issues"]
    tab.click("Joint")
  }

  pick(tab, "Joint n4")
  set_mark(tab, "N5")
  expect tab.is_visible("Go to release")
  pick(tab, "Joint N4")
  expect tab.is_visible("See Rev 1")
}

test "a mark that the page makes up isn't one that's in use in other capitals" {
  tab = open_tab("/")
  set_mark(tab, "j1")
  pick(tab, "New joint")
  expect mark(tab) == "J2" and issues(tab) == ["No bolts yet"]
}

test "a joint is held as soon as another tab gives its mark to a second one" {
  first = open_cleared()
  release(first, 1)
  second = open_tab("/")
  pick(second, "New joint")
  set_mark(second, "N4")
  expect stamps(first) == ["Held", "Held"]
  second.click("Undo")
  expect stamps(first) == ["Released", "Released"]
}
