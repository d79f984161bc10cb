import test_tabs { css, open_tab }
import ../helpers { enter, issues, open_cleared }

with test_tabs

test "a hole that's left out of the last layer holds the joint" {
  tab = open_cleared()
  tab.click("Edit Chord far")
  tab.click("Row 4, line 2")
  expect tab.texts(css(".issue p")) == ["Chord far is in the way, and isn't drilled here."]
  expect tab.texts(css(".plan .bolt.faulty")) == ["8"]
  tab.click("Row 4, line 2")
  expect issues(tab).is_empty()
}

test "each of a pattern's fields moves its holes" {
  tab = open_tab("/")
  tab.click("Edit Chord near")
  for (label, text) in [("Bolt size", "M24"), ("Rows", "2"), ("Lines", "3")] {
    tab.type(label, text)
  }

  entries = [
    ("Turned", "90"), ("Row pitch", "50"), ("Line gauge", "80"), ("From the end", "100"),
    ("Left of centre", "-20"),
  ]
  for (label, text) in entries { enter(tab, label, text) }
  expect tab.count(css(".plan .holes[data-plate='4'] circle")) == 6
  last = css(".plan .holes[data-plate='4'] circle:last-child")
  expect ["cx", "cy", "r"].map(name => tab.attribute(last, name) else "") == ["-270", "-30", "13"]
}

test "a pattern that's removed from the gusset can be drilled again to match" {
  tab = open_cleared()
  tab.click("3×1 M16")
  expect tab.count(css(".plan .ring")) == 3
  tab.click("Remove pattern")
  expect issues(tab) == ["Hole missing"]
  tab.click("Drill to match")
  expect issues(tab).is_empty() and not tab.is_visible("Drill to match")
  tab.click("3×1 M16")
  expect ["From the end", "Left of centre", "Turned"].map(label => tab.value(label))
    == ["346", "30", "90"]
}

test "a new pattern is the one that's shown, and a plate may have none" {
  tab = open_tab("/")
  tab.click("Edit Diagonal D2")
  tab.click("Add a pattern")
  expect tab.value("Rows") == "2"
  tab.click("Remove pattern")
  expect tab.value("Rows") == "3"
  tab.click("Remove pattern")
  expect tab.is_visible("This plate has no holes yet.")
}
