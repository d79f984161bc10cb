// Steps and questions that the page tests share.
import json
import test_tabs { BrowserTab, css, open_blank_tab, open_tab }
import ./rules/drawer { Drawer, Folder, first_drawer }
import ./rules/joint { WellFormed }

pub fn issues(tab: BrowserTab) -> List<Text> { tab.texts(css(".issue h3")) }

// The example joint, with its three mistakes put right.
pub fn open_cleared() -> BrowserTab {
  tab = open_tab("/")
  for remedy in ["Turn the bolts round", "Move the plate 3 mm", "Drill the hole"] {
    tab.click(remedy)
  }

  tab
}

// A page that has just this joint.
pub fn open_joint(joint: WellFormed) -> BrowserTab {
  open_saved(json.encode(Drawer { ..first_drawer(), folders: [Folder { id: 1, joint }] }))
}

pub fn open_saved(drawer: Str) -> BrowserTab {
  tab = open_blank_tab()
  tab.store(:local, "drawer", drawer)
  tab.visit("/")
  tab
}

pub fn enter(tab: BrowserTab, field: Str, text: Str) {
  tab.type(field, text)
  tab.press("enter")
}

pub fn set_mark(tab: BrowserTab, mark: Str) {
  if not tab.is_visible("Joint mark") { tab.click("Mark, bolt grade and washers") }
  enter(tab, "Joint mark", mark)
}

pub fn release(tab: BrowserTab, revision: Int) {
  tab.click("Release sheet")
  tab.type("Checked by", "Ines")
  tab.click("Release as Rev {revision}")
}

// The rows of one of the papers' tables, with bars between their cells.
pub fn rows(tab: BrowserTab, table: Str) -> List<Text> {
  section = "section[aria-label='{table}']"
  cells = tab.texts(css("{section} tbody :is(th, td)"))
  cells.chunks(tab.count(css("{section} thead th"))).map(row => row.join(" | "))
}

pub fn pick(tab: BrowserTab, item: Str) {
  tab.click("Joints")
  tab.click(item)
}

pub fn open_text(tab: BrowserTab, text: Str) {
  tab.add_file("file.json", "application/json", text.bytes)
  tab.type(css("input[type=file]"), "file.json")
}

// The register's rows, with a released joint's date left off.
pub fn register(tab: BrowserTab) -> List<Text> {
  tab.click("Job")
  rows(tab, "Register").map(row => {
    cells = row.split_text(" | ").list()
    count = tab.value("Count of {cells[0]}")
    "{cells[0]} | {cells[1]} | {count} | {cells[3]} | {cells[4].cut_text(" · 20").0}"
  })
}

pub fn set_count(tab: BrowserTab, mark: Str, count: Str) {
  tab.click("Job")
  enter(tab, "Count of {mark}", count)
}

// N4 is released, and there are twelve of it.
pub fn open_twelve() -> BrowserTab {
  tab = open_cleared()
  release(tab, 1)
  set_count(tab, "N4", "12")
  tab
}

// N4 and S1 are both released, once the tables have been given these M20 lengths.
pub fn open_both(m20_stock: Str) -> BrowserTab {
  tab = open_cleared()
  tab.click("Shop tables")
  enter(tab, "M20 lengths in stock", m20_stock)
  release(tab, 1)
  pick(tab, "Example: chord splice")
  tab.click("Add a 5 mm packer")
  release(tab, 1)
  tab
}
