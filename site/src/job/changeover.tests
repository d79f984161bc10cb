import test_tabs { BrowserTab, css, open_tab }
import ../helpers {
  enter, open_mixed, open_text, open_twelve, pick, register, rows, scope, set_count,
}

with test_tabs

fn spares(tab: BrowserTab) -> Text {
  tab.click("Shop tables")
  tab.value("Spares")
}

fn everything(tab: BrowserTab) -> List<Text> {
  register(tab)
    + [tab.value("Job name"), scope(tab)]
    + rows(tab, "For erection")
    + rows(tab, "Spares")
}

fn depot_roof() -> (BrowserTab, Text) {
  tab = open_mixed()
  enter(tab, "Job name", "Depot roof")
  tab.click("Save the job as a file")
  expect tab.downloads()[0].name == "job Depot roof.json"
  (tab, tab.downloads()[0].text())
}

fn desk_at_ten_percent() -> BrowserTab {
  tab = open_tab("/", browser: "other")
  tab.click("Shop tables")
  enter(tab, "Spares", "10")
  tab
}

test "a job's file replaces the job and the tables at another desk, but only after a yes" {
  (first, file) = depot_roof()
  other = desk_at_ten_percent()
  saved = other.stored(:local, "drawer")
  open_text(other, file)
  expect other.is_visible(
    "1 joint will go, with any releases. The file's tables will replace the shop's. This can't be undone."
  )
  other.click("Cancel")
  expect other.stored(:local, "drawer") == saved and not other.is_disabled("Undo")

  open_text(other, file)
  other.click("Open")
  expect other.value("Job name") == "Depot roof" and other.is_disabled("Undo")
  for _ in 0..2 {
    expect everything(other) == everything(first) and spares(other) == "5"
    expect scope(other) == "Complete order | 5 × L1, Rev 1; 3 × L2, Rev 1; 12 × N4, Rev 1 | "
    other.reload()
  }
}

test "a damaged job's file changes nothing, and needs no question" {
  (_, file) = depot_roof()
  other = desk_at_ten_percent()
  saved = other.stored(:local, "drawer")
  for spoiled in [
    file.first_bytes(file.size / 2),
    file.replace(`"count":12`, `"count":1000`),
    file.replace(`"count":12`, `"cou_t":12`),
    file.replace(`"id":5`, `"id":4`),
    file.replace(`"spare_percent":5`, `"spare_percent":500`),
    file.replace(`"joints":[`, `"joints":[],"others":[`),
  ] {
    expect spoiled != file
    open_text(other, spoiled)
    expect not other.is_visible("Cancel") and other.stored(:local, "drawer") == saved
  }

  expect other.has_text(css(".toasts"), "That file isn't a job, a joint or a set of tables")
}

test "a joint in a job's file is checked afresh, against that file's tables" {
  (tab, file) = depot_roof()
  open_text(tab, file.replace(`"along":45.0`, `"along":49.0`))
  tab.click("Open")
  expect scope(tab) == "Part order | 5 × L1, Rev 1; 3 × L2, Rev 1 | 12 × N4, Held"
}

test "a joint's own file keeps its stamp at a desk whose tables give it the same bolts" {
  tab = open_twelve()
  pick(tab, "Save this joint as a file")
  other = open_tab("/", browser: "other")
  pick(other, "Delete this joint…")
  other.click("Delete")
  other.click("Shop tables")
  (stock, status) =
    each(("50, 55, 65", "Released Rev 1 · Ines"), ("50, 55, 70", "Changed since Rev 1"))
  enter(other, "M20 lengths in stock", stock)
  open_text(other, tab.downloads()[0].text())
  expect register(other)[1].ends_with("| 1 | 17 | {status}")
}

test "a new job has one blank joint and no name, and keeps the tables" {
  (tab, _) = depot_roof()
  tab.click("Shop tables")
  enter(tab, "Spares", "10")
  tab.click("Job")
  saved = tab.stored(:local, "drawer")
  tab.click("New job")
  expect tab.is_visible(
    "3 joints will go, with any releases. The shop's tables will stay. This can't be undone."
  )
  tab.click("Cancel")
  expect tab.stored(:local, "drawer") == saved
  tab.click("New job")
  tab.click("Start")
  expect register(tab) == ["J1 |  | 1 | 0 | Held"] and tab.value("Job name") == ""
  expect tab.is_disabled("Undo") and spares(tab) == "10"
}

test "New job asks again if another tab adds a joint before the answer" {
  first = open_twelve()
  first.click("New job")
  second = open_tab("/")
  pick(second, "Copy this joint")
  set_count(second, "N4-1", "7")
  first.click("Start")
  expect first.has_text(css("dialog"), "2 joints will go") and register(second).size == 2
  first.click("Start")
  expect register(second) == ["J1 |  | 1 | 0 | Held"] and second.is_disabled("Undo")
}

test "a yes that was meant for the last job's joint doesn't delete one of the next job's" {
  (first, file) = depot_roof()
  pick(first, "Delete this joint…")
  second = open_tab("/")
  open_text(second, file)
  second.click("Open")
  first.click("Delete")
  expect register(first).size == 3
}
