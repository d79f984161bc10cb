// Steps and questions that the page tests share.
import json
import test_tabs { BrowserTab, css, open_blank_tab, open_tab }
import ./rules/drawer { Drawer, Folder, first_drawer }
import ./rules/joint { WellFormed }

pub fn issues(tab: BrowserTab) -> List<Text> { tab.texts(css(".issue h3")) }

// The example joint, with its three mistakes put right.
pub fn open_cleared() -> BrowserTab {
  tab = open_tab("/")
  for remedy in ["Turn the bolts round", "Move the plate 3 mm", "Drill the hole"] {
    tab.click(remedy)
  }

  tab
}

// A page that has just this joint.
pub fn open_joint(joint: WellFormed) -> BrowserTab {
  open_saved(json.encode(Drawer { ..first_drawer(), folders: [Folder { id: 1, joint }] }))
}

pub fn open_saved(drawer: Str) -> BrowserTab {
  tab = open_blank_tab()
  tab.store(:local, "drawer", drawer)
  tab.visit("/")
  tab
}

pub fn enter(tab: BrowserTab, field: Str, text: Str) {
  tab.type(field, text)
  tab.press("enter")
}

pub fn set_mark(tab: BrowserTab, mark: Str) {
  if not tab.is_visible("Joint mark") { tab.click("Mark, bolt grade and washers") }
  enter(tab, "Joint mark", mark)
}

pub fn release(tab: BrowserTab, revision: Int) {
  tab.click("Release sheet")
  tab.type("Checked by", "Ines")
  tab.click("Release as Rev {revision}")
}

// The rows of one of the papers' tables, with bars between their cells.
pub fn rows(tab: BrowserTab, table: Str) -> List<Text> {
  section = "section[aria-label='{table}']"
  cells = tab.texts(css("{section} tbody :is(th, td)"))
  cells.chunks(tab.count(css("{section} thead th"))).map(row => row.join(" | "))
}

pub fn pick(tab: BrowserTab, item: Str) {
  tab.click("Joints")
  tab.click(item)
}

pub fn open_text(tab: BrowserTab, text: Str) {
  tab.add_file("file.json", "application/json", text.bytes)
  tab.type(css("input[type=file]"), "file.json")
}
