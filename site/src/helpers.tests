// Steps and questions that the page tests share.
import json
import test_tabs { BrowserTab, css, open_blank_tab, open_tab }
import ./rules/drawer { Drawer, Folder, first_drawer, read_drawer }
import ./rules/joint { Grade, Joint, Name, WellFormed }
import ./rules/release { Checked, Releases, Signature }
import ./rules/samples { signature, wide_lap }

pub fn issues(tab: BrowserTab) -> List<Text> { tab.texts(css(".issue h3")) }

// What the release sheet and the bag list are stamped with.
pub fn stamps(tab: BrowserTab) -> List<Text> {
  tab.click("Release sheet")
  tab.texts(css(".stamp strong"))
}

// The example joint, with its three mistakes put right.
pub fn open_cleared() -> BrowserTab {
  tab = open_tab("/")
  for remedy in ["Turn the bolts round", "Move the plate 3 mm", "Drill the hole"] {
    tab.click(remedy)
  }

  tab
}

// A page that has just this joint.
pub fn open_joint(joint: WellFormed) -> BrowserTab {
  open_saved(json.encode(Drawer { ..first_drawer(), folders: [Folder { id: 1, joint }] }))
}

pub fn open_saved(drawer: Str) -> BrowserTab {
  tab = open_blank_tab()
  tab.store(:local, "drawer", drawer)
  tab.visit("/")
  tab
}

// The first joint, as the browser has it saved.
pub fn saved_joint(tab: BrowserTab) -> Joint {
  saved = tab.stored(:local, "drawer") else panic("something has been saved")
  read_drawer(saved)?.folders[0].joint else panic("the page can read its own save")
}

pub fn enter(tab: BrowserTab, field: Str, text: Str) {
  tab.type(field, text)
  tab.press("enter")
}

pub fn show_joint_fields(tab: BrowserTab) {
  if not tab.is_visible("Joint mark") { tab.click("Mark, bolt grade and washers") }
}

pub fn set_mark(tab: BrowserTab, mark: Str) {
  show_joint_fields(tab)
  enter(tab, "Joint mark", mark)
}

pub fn set_description(tab: BrowserTab, description: Str) {
  show_joint_fields(tab)
  enter(tab, "Description", description)
}

// Sets the washers or the direction that the joint gives its bolts.
pub fn set_usual(tab: BrowserTab, field: Str, choice: Str) {
  show_joint_fields(tab)
  tab.type(css("details [aria-label='{field}']"), choice)
}

pub fn select_bolt(tab: BrowserTab, number: Int) { tab.click(css("[data-bolt='{number}']")) }

// A field for the washers or the direction of the bolt that's selected.
pub fn own_field(label: Str) -> Text { css(".own-fitting [aria-label='{label}']") }

pub fn set_own(tab: BrowserTab, field: Str, choice: Str) { tab.type(own_field(field), choice) }

pub fn give_two_head_washers(tab: BrowserTab, bolt: Int) {
  select_bolt(tab, bolt)
  set_own(tab, "Head washers", "2")
}

// Makes the entries for the lap's gusset, and then for its strap.
pub fn on_both(tab: BrowserTab, gusset: [(Str, Str)], strap: [(Str, Str)]) {
  for (plate, entries) in [("Gusset", gusset), ("Strap", strap)] {
    tab.click("Edit {plate}")
    for (field, text) in entries {
      tab.type(field, text)
      tab.press("tab")
    }
  }
}

pub fn set_on_both(tab: BrowserTab, field: Str, text: Str) {
  on_both(tab, [(field, text)], [(field, text)])
}

pub const one_length = "One length for each size"

pub fn is_ticked(tab: BrowserTab) -> Bool {
  tab.click("Joint")
  show_joint_fields(tab)
  tab.is_checked(one_length)
}

pub fn set_ticked(tab: BrowserTab, wanted: Bool) {
  expect is_ticked(tab) != wanted
  tab.click(one_length)
}

pub fn release(tab: BrowserTab, revision: Int) {
  tab.click("Release sheet")
  tab.type("Checked by", "Ines")
  tab.click("Release as Rev {revision}")
}

// The rows of one of the papers' tables, with bars between their cells.
pub fn rows(tab: BrowserTab, table: Str) -> List<Text> {
  section = "section[aria-label='{table}']"
  cells = tab.texts(css("{section} tbody :is(th, td)"))
  cells.chunks(tab.count(css("{section} thead th"))).map(row => row.join(" | "))
}

// The schedule's rows without their plates, and then the bag's last line.
pub fn schedule_and_washers(tab: BrowserTab) -> List<Text> {
  tab.click("Release sheet")
  schedule = rows(tab, "Bolt schedule").map(row => {
    cells = row.split_text(" | ").list()
    [cells[0], cells[2], cells[5], cells[6], cells[7]].join(" | ")
  })

  washers = rows(tab, "For the joint").last() else ""
  tab.click("Joint")
  schedule + [washers]
}

// The joint is held just by a question about B1, which shows two head washers.
pub fn expect_asked_about_first(tab: BrowserTab) {
  expect issues(tab) == ["Two sets of washers"] and tab.texts(css(".issue .marks")) == ["B1"]
  tab.click("B1")
  expect tab.value(own_field("Head washers")) == "2"
}

pub fn pick(tab: BrowserTab, item: Str) {
  tab.click("Joints")
  tab.click(item)
}

pub fn open_text(tab: BrowserTab, text: Str) {
  tab.add_file("file.json", "application/json", text.bytes)
  tab.type(css("input[type=file]"), "file.json")
}

// A fresh desk. Its own example is given another mark, so that it doesn't hold a file's N4.
pub fn other_desk() -> BrowserTab {
  tab = open_tab("/", browser: "other")
  set_mark(tab, "X1")
  tab
}

pub fn joints(tab: BrowserTab) -> List<Text> {
  tab.click("Joints")
  listed = tab.texts(css("[role=menuitemradio]"))
  tab.press("escape")
  listed
}

// The register's rows, with a released joint's date left off.
pub fn register(tab: BrowserTab) -> List<Text> {
  tab.click("Job")
  rows(tab, "Register").map(row => {
    cells = row.split_text(" | ").list()
    count = tab.value("Count of {cells[0]}")
    "{cells[0]} | {cells[1]} | {count} | {cells[3]} | {cells[4].cut_text(" · 20").0}"
  })
}

pub fn set_count(tab: BrowserTab, mark: Str, count: Str) {
  tab.click("Job")
  enter(tab, "Count of {mark}", count)
}

// N4 is released, and there are twelve of it.
pub fn open_twelve() -> BrowserTab {
  tab = open_cleared()
  release(tab, 1)
  set_count(tab, "N4", "12")
  tab
}

// The lap is added and released under this mark, and given its count.
pub fn add_lap(tab: BrowserTab, mark: Name, grade: Grade, count: Str) {
  joint = json.encode(Joint { ..wide_lap(), mark, grade })
  open_text(tab, `{"bolted_joint":{"joint":JOINT}}`.replace("JOINT", joint))
  release(tab, 1)
  set_count(tab, mark, count)
}

// To the twelve N4s are added five laps in grade 8.8 and three in 10.9.
pub fn open_mixed() -> BrowserTab {
  tab = open_twelve()
  add_lap(tab, "L1", :g8_8, "5")
  add_lap(tab, "L2", :g10_9, "3")
  tab
}

// A saved job of released copies of N4, with a count of 999 each. `name` is their description and
// their signer's, and each mark is `stem` and a number.
pub fn copies_of_n4(copies: Int, stem: Str, name: Name) -> Drawer {
  saved = open_cleared().stored(:local, "drawer") else panic("the remedies were saved")
  var drawer = read_drawer(saved) else panic("the page can read its own save")
  n4 = copy drawer.folders[0].joint
  drawer.folders = List.filled_by(copies, i => {
    joint = Joint { ..n4, mark: "{stem}{i + 1}", title: name }
    signatures: List<Signature> = [Signature { ..signature(), by: name }]
    releases = Releases { signatures, latest: Checked { joint, shop: drawer.shop } }
    Folder { id: i + 1, joint, releases, count: 999 }
  })

  drawer.next_id = copies + 1
  drawer
}

// The order's heading, the joints that it covers and those that it leaves out.
pub fn scope(tab: BrowserTab) -> Text {
  tab.click("Job")
  ["h2", "[aria-label='Covers'] li", "[aria-label='Left out'] li"]
    .map(part => tab.texts(css("#order {part}")).join("; "))
    .join(" | ")
}

// N4 and S1 are both released, once the tables have been given these M20 lengths.
pub fn open_both(m20_stock: Str) -> BrowserTab {
  tab = open_cleared()
  tab.click("Shop tables")
  enter(tab, "M20 lengths in stock", m20_stock)
  release(tab, 1)
  pick(tab, "Example: chord splice")
  tab.click("Add a 5 mm packer")
  release(tab, 1)
  tab
}
