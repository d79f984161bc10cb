import json
import test_tabs { BrowserTab, css, open_tab }
import ../helpers {
  enter, open_both, open_saved, open_text, open_twelve, pick, register, release, rows, set_count,
}
import ../rules/samples { drawer_of }

with test_tabs

const node = "Roof truss T2, bottom chord node"

fn statuses(tab: BrowserTab) -> List<Text> {
  tab.click("Job")
  tab.texts(css("#register td b"))
}

fn counts(tab: BrowserTab) -> List<Text> {
  register(tab).map(row => Text(row.split_text(" | ").list()[2]))
}

test "a job starts with no name, and its joint counts 1" {
  tab = open_tab("/")
  expect register(tab) == ["N4 | {node} | 1 | 17 | Held"] and tab.value("Job name") == ""
  enter(tab, "Job name", " Depot roof ")
  tab.reload()
  tab.click("Job")
  expect tab.value("Job name") == "Depot roof"
    and tab.texts(css("#register .mark")) == ["Depot roof"]
}

test "a count keeps the stamp, and the joint's own papers stay for one joint" {
  tab = open_twelve()
  tab.reload()
  expect register(tab) == ["N4 | {node} | 12 | 17 | Released Rev 1 · Ines"]
  shown = tab.texts(css("#register td small"))
  tab.click("Release sheet")
  expect tab.texts(css("#bag-list .stamp span")) == shown
  expect tab.texts(css(".tally")).first() == "17 bolts for 17 holes"
  expect rows(tab, "Spares, bagged separately")[6..] == ["3 | Nut M20, grade 8", "3 | Washer M20"]
}

test "a count is a whole number from 0 to 999" {
  tab = open_twelve()
  for refused in ["1000", "-1", "2.5", "", "1e2"] {
    set_count(tab, "N4", refused)
    expect counts(tab) == ["12"]
  }

  expect tab.has_text(css(".toasts"), "A count is a whole number from 0 to 999.")
  for taken in ["0", "999"] {
    set_count(tab, "N4", taken)
    expect counts(tab) == [taken]
  }
}

test "a joint that's new, copied or from its own file counts 1" {
  tab = open_twelve()
  pick(tab, "Save this joint as a file")
  for item in ["Copy this joint", "New joint"] { pick(tab, item) }
  file = tab.downloads()[0].text()
  open_text(tab, file)
  open_text(tab, file.replace(`"N4"`, `"N5"`))
  expect counts(tab) == ["1", "12", "1", "1"]
  expect statuses(tab) == ["Held", "Released", "Unsigned", "Released"]
}

test "the rows go by mark, and each opens its own joint" {
  tab = open_saved(json.encode(drawer_of(["N10", "S1", "n2", "", "N4"])))
  expect register(tab).map(row => Text(row.cut_text(" | ").0))
    == ["No mark", "n2", "N4", "N10", "S1"]
  for mark in ["S1", "n2"] {
    tab.click("Job")
    tab.click("Open {mark}")
    expect tab.texts(css(".joint-menu b")) == [mark] and tab.is_visible("Every check passes")
  }
}

test "Undo takes back each count and the name, after joints have been opened, added and deleted" {
  tab = open_twelve()
  enter(tab, "Job name", "Depot roof")
  pick(tab, "New joint")
  set_count(tab, "J1", "7")
  pick(tab, "Example: chord splice")
  set_count(tab, "S1", "4")
  set_count(tab, "N4", "13")
  tab.click("Open J1")
  pick(tab, "Delete this joint…")
  tab.click("Delete")
  tab.click("Job")
  var undone = List<Text>()
  while not tab.is_disabled("Undo") {
    tab.click("Undo")
    undone.push("{counts(tab).join(" ")} {tab.value("Job name")}")
  }

  expect undone == ["12 4 Depot roof", "12 1 Depot roof", "12 1 ", "1 1 "]
  expect statuses(tab) == ["Released", "Held"]
  tab.click("Joint")
  tab.click("Redo")
  expect tab.is_visible("That changed a joint's count.") and counts(tab) == ["12", "1"]
}

test "two tabs keep each other's counts" {
  first = open_twelve()
  pick(first, "Example: chord splice")
  second = open_tab("/")
  set_count(second, "N4", "20")
  first.click("Add a 5 mm packer")
  set_count(first, "S1", "4")
  expect counts(first) == ["20", "4"] and counts(second) == ["20", "4"]
  expect second.is_disabled("Undo")
}

test "a change to the tables unstamps just the joints that it reaches, until it's put back" {
  set_time_limit(120s)
  m20 = "45, 50, 55, 60, 65, 70, 80, 90, 100, 120, 140"
  (released, changed) = ("Released", "Changed since Rev 1")
  tab = open_both(m20)
  for (field, figure, expected) in [
    ("M30 lengths in stock", "80, 90, 100, 110, 120, 140, 160, 180", [released, released]),
    ("M20 lengths in stock", "{m20}, 75", [released, released]),
    ("End distance, M20", "40", [released, released]),
    ("M20 lengths in stock", m20.replace("65, ", ""), [changed, released]),
    ("Hole clearance, M16", "3", [changed, released]),
    ("End distance, M24", "51", [released, "Held"]),
    ("Spares", "10", [changed, changed]),
    ("Hole tolerance", "0.5", [changed, changed]),
  ] {
    tab.click("Shop tables")
    before = tab.value(field)
    enter(tab, field, figure)
    expect statuses(tab).join(", ") == expected.join(", ")
    tab.click("Shop tables")
    enter(tab, field, before)
    expect register(tab).count(row => row.ends_with("Released Rev 1 · Ines")) == 2
  }
}
