import test_tabs { css, open_tab }
import ./helpers {
  enter, issues, joints, open_cleared, open_text, other_desk, pick, release, set_description,
  set_mark, stamps,
}

with test_tabs

fn saved_release() -> Text {
  tab = open_cleared()
  release(tab, 1)
  pick(tab, "Save this joint as a file")
  expect tab.downloads()[0].name == "joint N4.json"
  tab.downloads()[0].text()
}

test "a joint's file brings its release to another desk" {
  other = other_desk()
  open_text(other, saved_release())
  expect other.is_visible("See Rev 1")
}

test "a file that was changed after its release is checked like any other joint" {
  other = other_desk()
  open_text(other, saved_release().replace(`"along":45.0`, `"along":49.0`))
  expect stamps(other) == ["Held", "Held"]
}

test "a file whose signatures were taken out isn't released" {
  (start, rest) = saved_release().cut_text(`"signatures":[`)
  (_, end) = (rest else panic("the file has its signatures")).cut(']')
  other = other_desk()
  open_text(other, "{start}\"signatures\":[]{end else ""}")
  expect stamps(other) == ["Unsigned", "Unsigned"]
  expect other.is_visible("Release as Rev 1") and not other.is_visible("Bag list as CSV")
}

test "a file whose signature has no name isn't released, and can be signed" {
  other = other_desk()
  open_text(other, saved_release().replace(`"by":"Ines"`, `"by":" "`))
  expect stamps(other) == ["Unsigned", "Unsigned"]
  expect other.texts(css(".release aside > p")) == ["Every check passes."]
  release(other, 2)
  expect stamps(other) == ["Released", "Released"]
}

test "a file whose joint has no mark is held until it's given one" {
  other = other_desk()
  open_text(other, saved_release().replace(`"mark":"N4"`, `"mark":""`))
  expect issues(other) == ["No mark"]
  set_mark(other, "N5")
  expect other.is_visible("Go to release")
}

test "a file that isn't a usable joint changes nothing" {
  text = saved_release()
  other = open_tab("/", browser: "other")
  for spoiled in [
    "",
    "[1]",
    text.replace(`"id":5`, `"id":4`),
    text.replace(`"thickness":8.0`, `"thickness":-8`),
  ] {
    open_text(other, spoiled)
    expect other.is_visible("Held by 3 issues")
  }

  expect other.has_text(
    css(".toasts"),
    "That file isn't a job, a joint or a set of tables from this page.",
  )
}

test "the shop's tables go to another desk, where they can be undone" {
  tab = open_tab("/")
  tab.click("Shop tables")
  enter(tab, "Spares", "12")
  tab.click("Save as a file")
  other = open_tab("/", browser: "other")
  open_text(other, tab.downloads()[0].text())
  expect other.is_visible("No released joint would lose its stamp.")
  other.click("Replace")
  expect other.value("Spares") == "12"
  other.click("Undo")
  expect other.value("Spares") == "5"
}

test "a file of tables changes nothing if it's cancelled, and needs no question if it's the same" {
  tab = open_cleared()
  release(tab, 1)
  tab.click("Shop tables")
  tab.click("Save as a file")
  tab.click("Joint")
  (same, saved) = (tab.downloads()[0].text(), tab.stored(:local, "drawer"))
  open_text(tab, same.replace(`"spare_percent":5`, `"spare_percent":6`))
  expect tab.is_visible("1 released joint would lose its stamp.")
  tab.click("Cancel")
  expect tab.is_visible("See Rev 1") and tab.stored(:local, "drawer") == saved
  open_text(tab, same)
  expect not tab.is_visible("Cancel") and tab.stored(:local, "drawer") == saved
  expect tab.is_visible("The tables in that file are the same as the shop's.")
}

test "the bag list's file keeps the spares apart" {
  tab = open_cleared()
  tab.click("Release sheet")
  expect not tab.is_visible("Bag list as CSV")
  release(tab, 1)
  tab.click("Bag list as CSV")
  file = tab.downloads()[0]
  expect file.name == "bag list N4 rev 1.csv"
  lines = file.text().replace(`"`, "").lines().map(line => Text(line.trim()))
  expect lines.size == 17
  expect lines.has("N4,1,Joint,8,Bolt M20 × 65, grade 8.8,B1–B8")
  expect lines.has("N4,1,Spares,1,Bolt M20 × 65, grade 8.8,")
}

test "tables that a file replaced can be brought back after a joint is opened" {
  tab = open_tab("/")
  tab.click("Shop tables")
  tab.click("Save as a file")
  pick(tab, "Save this joint as a file")
  other = open_tab("/", browser: "other")
  other.click("Shop tables")
  enter(other, "Spares", "12")
  open_text(other, tab.downloads()[0].text())
  other.click("Replace")
  open_text(other, tab.downloads()[1].text())
  other.click("Shop tables")
  expect other.value("Spares") == "5" and not other.is_disabled("Undo")
  other.click("Undo")
  expect other.value("Spares") == "12"
}

test "a file that's the same as a joint here adds nothing, and an older one holds them both" {
  tab = open_cleared()
  release(tab, 1)
  pick(tab, "Save this joint as a file")
  file = tab.downloads()[0].text()
  open_text(tab, file)
  expect tab.is_visible("See Rev 1") and joints(tab) == ["Joint N4"]

  set_description(tab, "Node 4")
  release(tab, 2)
  open_text(tab, file)
  expect joints(tab) == ["Joint N4", "Joint N4"]
  expect tab.texts(css(".issue p")) == [
    "Another joint has the mark N4. This one is at Rev 1, and the other is at Rev 2. Rename or delete all but one.",
  ]

  pick(tab, "Delete this joint…")
  tab.click("Delete")
  expect tab.is_visible("See Rev 2") and joints(tab) == ["Joint N4"]
}
