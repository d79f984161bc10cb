import test_tabs { BrowserTab, css, open_tab }
import ../helpers { enter, issues, open_cleared, pick, release, stamps }

with test_tabs

fn set_entry(tab: BrowserTab, field: Str, text: Str) {
  tab.click("Shop tables")
  enter(tab, field, text)
  tab.click("Joint")
}

test "the joint is checked against the tables as they're changed" {
  tab = open_cleared()
  set_entry(tab, "Edge distance, M20", "33")
  expect issues(tab).is_empty()
  set_entry(tab, "Edge distance, M20", "33.1")
  expect tab.texts(css(".issue p")) == [
    "The hole is 33 mm from the edge of Chord near. The least allowed is 33.1.",
    "The hole is 33 mm from the edge of Chord far. The least allowed is 33.1.",
  ]
  tab.click("Undo")
  expect tab.is_visible("That changed the shop's tables.")
  set_entry(tab, "Socket diameter, M16", "77")
  expect tab.texts(css(".issue p")) == [
    "Vertical V1's leg is 38 mm from the bolt's axis. The wrench needs 38.5 mm clear all round.",
  ]
}

test "a length that's out of stock isn't chosen" {
  tab = open_cleared()
  set_entry(tab, "M20 lengths in stock", "70 55 50")
  expect tab.texts(css(".bolt-panel h2")) == ["Bolt B1 M20 × 70"]
  set_entry(tab, "M20 lengths in stock", "")
  expect issues(tab) == ["No stock length", "No stock length", "No stock length"]
}

test "a mistyped entry is put back, and the tables are saved and can be reset" {
  tab = open_cleared()
  tab.click("Shop tables")
  expect tab.is_disabled("Reset to typical")
  enter(tab, "M12 lengths in stock", "40, 4S")
  enter(tab, "Spares", "101")
  expect tab.value("M12 lengths in stock") == "35, 40, 45, 50, 55, 60, 70, 80, 100"
  expect tab.value("Spares") == "5"
  enter(tab, "Hole tolerance", "0.5")
  tab.type("Packing washers", "1")
  tab.reload()
  tab.click("Shop tables")
  expect (tab.value("Hole tolerance"), tab.value("Packing washers")) == ("0.5", "1")
  tab.click("Reset to typical")
  tab.click("Reset")
  expect tab.value("Hole tolerance") == "1"
}

fn spares_and_stamp(tab: BrowserTab) -> List<Text> {
  stamp = stamps(tab)[1]
  tab.click("Shop tables")
  [tab.value("Spares"), stamp]
}

test "a reset asks first, says how many stamps it would cost, and can be undone" {
  tab = open_cleared()
  set_entry(tab, "Spares", "10")
  release(tab, 1)
  tab.click("Shop tables")
  tab.click("Reset to typical")
  expect tab.is_visible("1 released joint would lose its stamp.")
  tab.click("Cancel")
  expect spares_and_stamp(tab) == ["10", "Released"]
  tab.click("Reset to typical")
  tab.click("Reset")
  expect spares_and_stamp(tab) == ["5", "Unsigned"]
  tab.click("Undo")
  expect spares_and_stamp(tab) == ["10", "Released"]
}

test "a reset asks again if another tab releases a joint before the answer" {
  first = open_cleared()
  set_entry(first, "Spares", "10")
  release(first, 1)
  first.click("Shop tables")
  first.click("Reset to typical")
  second = open_tab("/")
  pick(second, "Copy this joint")
  release(second, 1)
  first.click("Reset")
  expect first.is_visible("2 released joints would lose their stamps.")
  first.click("Cancel")
  expect spares_and_stamp(first) == ["10", "Released"]
}
