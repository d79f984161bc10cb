import json
import test_tabs { css, open_tab }
import ./helpers { enter, issues, open_cleared, pick }
import ./rules/drawer { Drawer, first_drawer, read_drawer }

with test_tabs

test "the remedies clear the example, and that's saved" {
  tab = open_cleared()
  expect tab.is_visible("Every check passes")
  tab.reload()
  expect tab.texts(css(".checks .bolts .figure"))
    == ["M16 × 45", "M20 × 50", "M20 × 55", "M20 × 65"]
  expect tab.has_text(css(".checks .bolts li:last-child"), "8 bolts")
}

test "a change can be undone and redone, by the buttons or the keys" {
  tab = open_tab("/")
  expect tab.is_disabled("Undo") and tab.is_disabled("Redo")
  tab.click("Drill the hole")
  expect issues(tab).size == 2
  tab.click("Undo")
  expect issues(tab).size == 3 and tab.is_disabled("Undo")
  tab.press("ctrl+shift+z")
  expect issues(tab).size == 2
  tab.press("ctrl+z")
  expect issues(tab).size == 3
}

test "however a joint is left, Undo goes back over each change to the tables, and over nothing else" {
  way_out =
    each("Joint N4", "New joint", "Copy this joint", "Example: chord splice", "Delete this joint…")
  tab = open_tab("/")
  pick(tab, "New joint")
  for figure in ["20", "30"] {
    tab.click("Shop tables")
    enter(tab, "Spares", figure)
    tab.click("Joint")
    enter(tab, "Thickness", figure)
  }

  pick(tab, way_out)
  if tab.is_visible("Delete") { tab.click("Delete") }
  thickness = tab.value("Thickness")
  tab.click("Shop tables")
  var undone = List<Text>()
  while not tab.is_disabled("Undo") {
    tab.click("Undo")
    undone.push(tab.value("Spares"))
  }

  tab.click("Joint")
  expect undone == ["20", "5"] and tab.value("Thickness") == thickness
}

test "going to another joint ends Redo, and leaves nothing to undo of a name that was undone" {
  tab = open_tab("/")
  tab.click("Job")
  enter(tab, "Job name", "Depot roof")
  pick(tab, "New joint")
  tab.click("Undo")
  expect tab.is_visible("That changed the job's name.") and not tab.is_disabled("Redo")
  pick(tab, "Joint N4")
  expect tab.is_disabled("Undo") and tab.is_disabled("Redo")
  tab.click("Job")
  expect tab.value("Job name") == ""
}

test "an edit in a tab that's behind keeps the name and the count that another tab has saved" {
  tab = open_tab("/")
  var theirs = Drawer { ..first_drawer(), name: "Depot roof" }
  theirs.set_count(1, 12)
  tab.store(:local, "drawer", json.encode(theirs), is_heard: false)
  tab.click("Drill the hole")
  saved = read_drawer(tab.stored(:local, "drawer") else "") else panic("it can be read")
  expect saved.name == "Depot roof" and saved.folders[0].count == 12
  expect issues(tab).size == 2
}

test "a double click applies one remedy, and not the one that takes its place" {
  tab = open_tab("/")
  tab.double_click("Turn the bolts round")
  expect issues(tab) == ["Holes don't line up", "Hole missing"]
}

test "two tabs keep each other's changes, and neither can undo the other's" {
  (first, second) = (open_tab("/"), open_tab("/"))
  first.click("Drill the hole")
  second.click("Move the plate 3 mm")
  expect issues(first) == ["Wrench can't reach"] and issues(second) == ["Wrench can't reach"]
  expect first.is_disabled("Undo")
}

test "a save that can't be read is reported" {
  tab = open_tab("/")
  tab.store(:local, "drawer", `{"folders": []}`)
  tab.reload()
  expect tab.is_visible(
    "The joints saved in this browser couldn't be read, so this is the example."
  )
}
