// Follows the tick for one length of each size to the Joint screen, the papers and the files.
import test_tabs { BrowserTab, css, open_tab }
import ../helpers {
  add_lap, enter, is_ticked, issues, one_length, open_cleared, open_joint, open_text, pick,
  register, release, rows, schedule_and_washers, scope, select_bolt, set_count, set_own, set_ticked,
  stamps,
}
import ../rules/samples { pair }

with test_tabs

fn open_ticked() -> BrowserTab {
  tab = open_joint(pair())
  set_ticked(tab, true)
  tab
}

fn set_thickness(tab: BrowserTab, plate: Str, thickness: Str) {
  tab.click("Joint")
  tab.click("Edit {plate}")
  enter(tab, "Thickness", thickness)
}

fn lengths(tab: BrowserTab) -> List<Text> {
  tab.click("Joint")
  tab.texts(css(".checks .bolts li"))
}

// What the panel of each of the pair's bolts says about its going up.
fn notes(tab: BrowserTab) -> List<Text> {
  tab.click("Joint")
  [1, 2, 3, 4].map(number => {
    select_bolt(tab, number)
    tab.texts(css(".gone-up")).join("")
  })
}

fn papers(tab: BrowserTab) -> List<Text> {
  tab.click("Release sheet")
  tab.texts(css(".paper"))
}

fn last_file(tab: BrowserTab) -> Text {
  tab.downloads().last()?.text() else panic("a file was saved")
}

fn records(tab: BrowserTab) -> List<Text> {
  last_file(tab).replace(`"`, "").lines()[1..].map(line => Text(line.trim()))
}

const from_50 = "has gone up from 50"

test "ticked, the pair has one line of bolts, and unticked, the papers that it had" {
  tab = open_joint(pair())
  release(tab, 1)
  before = papers(tab)
  expect not tab.is_visible(one_length)
  expect rows(tab, "For the joint")[..2]
    == ["2 | Bolt M20 × 50, grade 8.8 | B1, B3", "2 | Bolt M20 × 55, grade 8.8 | B2, B4"]
  expect rows(tab, "Spares, bagged separately") == [
    "1 | Bolt M20 × 50, grade 8.8",
    "1 | Bolt M20 × 55, grade 8.8",
    "2 | Nut M20, grade 8",
    "2 | Washer M20",
  ]
  expect notes(tab) == ["", "", "", ""]

  set_ticked(tab, true)
  expect notes(tab) == [from_50, "", from_50, ""]
  tab.click("Previous bolt")
  expect tab.texts(css(".bolt-panel h2")) == ["Bolt B3 M20 × 55 {from_50}"]
    and tab.is_visible("length 55")
  tab.click("Release sheet")
  expect tab.has_text(css("#release-sheet"), one_length)
  expect stamps(tab) == ["Unsigned", "Unsigned"]
  expect rows(tab, "Bolt schedule") == [
    "B1, B3 | 2 | M20 × 55 | Strap A (10) + Gusset (12) | 22 | 0 | 1 | Near side",
    "B2, B4 | 2 | M20 × 55 | Strap B (15) + Gusset (12) | 27 | 0 | 1 | Near side",
  ]
  expect rows(tab, "For the joint")
    == ["4 | Bolt M20 × 55, grade 8.8 | B1–B4", "4 | Nut M20, grade 8 | ", "4 | Washer M20 | "]
  expect rows(tab, "Spares, bagged separately")
    == ["1 | Bolt M20 × 55, grade 8.8", "1 | Nut M20, grade 8", "1 | Washer M20"]

  set_ticked(tab, false)
  expect papers(tab) == before
}

test "the length follows the longest up and down, and a bolt's own washers" {
  tab = open_ticked()
  set_thickness(tab, "Strap B", "20")
  expect lengths(tab) == ["M20 × 60 4 bolts"]
  set_thickness(tab, "Strap B", "10")
  expect lengths(tab) == ["M20 × 50 4 bolts"] and notes(tab) == ["", "", "", ""]
  set_own(tab, "Head washers", "2")
  expect lengths(tab) == ["M20 × 55 4 bolts"] and notes(tab) == [from_50, from_50, from_50, ""]
  tab.click("Release sheet")
  expect rows(tab, "For the joint").last() == "6 | Washer M20 | "
}

test "one size has no effect on another, nor one joint on another" {
  tab = open_cleared()
  for chord in ["Chord near", "Chord far"] { set_thickness(tab, chord, "8") }
  expect lengths(tab) == ["M16 × 45 3 bolts", "M20 × 50 3 bolts", "M20 × 55 11 bolts"]
  set_ticked(tab, true)
  expect lengths(tab) == ["M16 × 45 3 bolts", "M20 × 55 14 bolts"]
  pick(tab, "Example: chord splice")
  tab.click("Add a 5 mm packer")
  for wanted in [true, false] {
    set_ticked(tab, wanted)
    tab.click("Release sheet")
    expect rows(tab, "For the joint")[0] == "12 | Bolt M24 × 90, grade 10.9 | B1–B12"
  }
}

test "the packing washers that a longer bolt needs are on its panel and on the papers" {
  tab = open_cleared()
  set_ticked(tab, true)
  select_bolt(tab, 12)
  expect tab.is_visible(from_50) and tab.is_visible("3 washers, 2 as packing")
  release(tab, 1)
  expect rows(tab, "Bolt schedule")
    .has("B12–B14 | 3 | M20 × 65 | Diagonal D2 (8) + Gusset (12) | 20 | 0 | 3 | Near side")
  expect rows(tab, "For the joint")[3..]
    == ["14 | Bolt M20 × 65, grade 8.8 | B1–B14", "14 | Nut M20, grade 8 | ", "20 | Washer M20 | "]
}

test "a bolt that has the longest length unticked hasn't gone up, however it's packed" {
  tab = open_joint(pair())
  set_thickness(tab, "Strap A", "63")
  set_thickness(tab, "Strap B", "80")
  for is_to_be_ticked in [false, true] {
    if is_to_be_ticked { set_ticked(tab, true) }
    expect lengths(tab) == ["M20 × 120 4 bolts"] and notes(tab) == ["", "", "", ""]
    for number in [1, 3] {
      select_bolt(tab, number)
      expect tab.is_visible("3 washers, 2 as packing")
    }

    expect schedule_and_washers(tab).last() == "8 | Washer M20 | "
  }

  set_thickness(tab, "Strap A", "66")
  expect schedule_and_washers(tab) == [
    "B1, B3 | M20 × 120 | 0 | 2 | Near side",
    "B2, B4 | M20 × 120 | 0 | 1 | Near side",
    "6 | Washer M20 | ",
  ]
}

test "a bolt that's too long holds the joint, until it's given washers or the tick comes off" {
  tab = open_ticked()
  set_thickness(tab, "Strap B", "30")
  expect issues(tab) == ["Bolt too long"] and tab.texts(css(".issue .marks")) == ["B1, B3"]
  expect tab.texts(css(".issue p")) == [
    "The nut would run out of thread on an M20 × 70, and no packing that the shop allows makes it fit. Untick “One length for each size”, or add washers here.",
  ]
  expect notes(tab)[..2] == ["{from_50}, and is too long", ""]
  expect stamps(tab) == ["Held", "Held"]
  set_ticked(tab, false)
  expect lengths(tab) == ["M20 × 50 2 bolts", "M20 × 70 2 bolts"]
  set_ticked(tab, true)
  for number in [1, 3] {
    select_bolt(tab, number)
    set_own(tab, "Nut washers", "2")
  }

  expect lengths(tab) == ["M20 × 70 4 bolts"]
}

test "the tick takes the stamp off, Undo puts it back, and the order has the one length" {
  tab = open_joint(pair())
  release(tab, 1)
  set_count(tab, "P1", "10")
  add_lap(tab, "L1", :g8_8, "5")
  expect rows(tab, "For erection")[..2] == [
    "30 | Bolt M20 × 50, grade 8.8 | 10 for L1; 20 for P1",
    "20 | Bolt M20 × 55, grade 8.8 | 20 for P1",
  ]
  tab.click("Open P1")
  set_ticked(tab, true)
  expect scope(tab) == "Part order | 5 × L1, Rev 1 | 10 × P1, Changed since Rev 1"
  tab.click("Undo")
  expect scope(tab) == "Complete order | 5 × L1, Rev 1; 10 × P1, Rev 1 | "
  set_ticked(tab, true)
  release(tab, 2)
  tab.click("Bag list as CSV")
  expect records(tab).filter(it => it.contains("Bolt"))
    == ["P1,2,Joint,4,Bolt M20 × 55, grade 8.8,B1–B4", "P1,2,Spares,1,Bolt M20 × 55, grade 8.8,"]
  tab.click("Job")
  expect rows(tab, "For erection")[..2]
    == ["10 | Bolt M20 × 50, grade 8.8 | 10 for L1", "40 | Bolt M20 × 55, grade 8.8 | 40 for P1"]
  expect rows(tab, "Spares") == [
    "1 | Bolt M20 × 50, grade 8.8",
    "2 | Bolt M20 × 55, grade 8.8",
    "3 | Nut M20, grade 8",
    "3 | Washer M20",
  ]
  tab.click("Order as CSV")
  expect records(tab) == [
    ",Erection,10,Bolt M20 × 50, grade 8.8,10 for L1",
    ",Erection,40,Bolt M20 × 55, grade 8.8,40 for P1",
    ",Erection,50,Nut M20, grade 8,10 for L1; 40 for P1",
    ",Erection,50,Washer M20,10 for L1; 40 for P1",
    ",Spares,1,Bolt M20 × 50, grade 8.8,",
    ",Spares,2,Bolt M20 × 55, grade 8.8,",
    ",Spares,3,Nut M20, grade 8,",
    ",Spares,3,Washer M20,",
  ]
}

test "the stamp outlasts a length that the bolts have gone up from, but not the one they have" {
  tab = open_ticked()
  release(tab, 1)
  for (stock, length, status) in [
    ("45, 55, 60, 65, 70, 80, 90, 100, 120, 140", 55, "Released Rev 1 · Ines"),
    ("45, 50, 60, 65, 70, 80, 90, 100, 120, 140", 60, "Changed since Rev 1"),
  ] {
    tab.click("Shop tables")
    enter(tab, "M20 lengths in stock", stock)
    expect lengths(tab) == ["M20 × {length} 4 bolts"]
    expect register(tab) == ["P1 |  | 1 | 4 | {status}"]
  }
}

fn expect_ticked_and_released(tab: BrowserTab) {
  expect is_ticked(tab) and tab.is_visible("See Rev 1") and lengths(tab) == ["M20 × 55 4 bolts"]
}

test "the tick and its stamp outlast a reload, and go in the joint's file and the job's" {
  tab = open_ticked()
  release(tab, 1)
  tab.reload()
  expect_ticked_and_released(tab)

  pick(tab, "Save this joint as a file")
  second = open_tab("/", browser: "second")
  open_text(second, last_file(tab))
  expect_ticked_and_released(second)

  tab.click("Job")
  tab.click("Save the job as a file")
  third = open_tab("/", browser: "third")
  open_text(third, last_file(tab))
  third.click("Open")
  expect_ticked_and_released(third)
}

test "a copy is ticked, and a new joint and the examples aren't" {
  tab = open_ticked()
  pick(tab, "Copy this joint")
  expect is_ticked(tab) and lengths(tab) == ["M20 × 55 4 bolts"]
  for item in ["New joint", "Example: truss node", "Example: chord splice"] {
    pick(tab, item)
    expect not is_ticked(tab)
  }
}

test "Ctrl+Z takes the tick back while it has the focus, and another tab follows it" {
  tab = open_ticked()
  other = open_tab("/")
  expect is_ticked(other)
  tab.press_in(one_length, "ctrl+z")
  expect not is_ticked(tab) and not is_ticked(other)
}
