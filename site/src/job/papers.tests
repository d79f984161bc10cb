import json
import test_tabs { BrowserTab, TestFile, css }
import ../helpers {
  copies_of_n4, enter, open_both, open_mixed, open_saved, open_twelve, pick, register, release,
  rows, scope, set_count, set_description, set_mark,
}
import ../rules/drawer { Drawer }
import ../rules/samples { drawer_of, sign }

with test_tabs

const twelve_needed: List<Text> = [
  "36 | Bolt M16 × 45, grade 8.8 | 36 for N4",
  "36 | Nut M16, grade 8 | 36 for N4",
  "36 | Washer M16 | 36 for N4",
  "36 | Bolt M20 × 50, grade 8.8 | 36 for N4",
  "36 | Bolt M20 × 55, grade 8.8 | 36 for N4",
  "96 | Bolt M20 × 65, grade 8.8 | 96 for N4",
  "168 | Nut M20, grade 8 | 168 for N4",
  "168 | Washer M20 | 168 for N4",
]

const twelve_spares: List<Text> = [
  "2 | Bolt M16 × 45, grade 8.8",
  "2 | Nut M16, grade 8",
  "2 | Washer M16",
  "2 | Bolt M20 × 50, grade 8.8",
  "2 | Bolt M20 × 55, grade 8.8",
  "5 | Bolt M20 × 65, grade 8.8",
  "9 | Nut M20, grade 8",
  "9 | Washer M20",
]

fn expect_just_the_twelve(tab: BrowserTab) {
  expect rows(tab, "For erection") == twelve_needed and rows(tab, "Spares") == twelve_spares
}

fn expect_no_order(tab: BrowserTab, reason: Str) {
  tab.click("Job")
  expect tab.count(css("#order")) == 0 and not tab.is_visible("Print register and order")
  expect not tab.is_visible("Order as CSV")
  expect tab.texts(css("#no-order p")) == ["There's nothing to order, since {reason}."]
}

test "twelve N4s make a complete order, whose spares are on its totals" {
  tab = open_twelve()
  expect scope(tab) == "Complete order | 12 × N4, Rev 1 | "
  expect_just_the_twelve(tab)
  expect tab.is_visible("204 bolts for erection, and 11 spares")
  expect tab.is_visible("These spares replace those on the joints' bag lists.")
  expect tab.is_visible("Print register and order")
}

test "a counted joint is named as left out until it's released" {
  tab = open_twelve()
  pick(tab, "Example: chord splice")
  set_count(tab, "S1", "4")
  expect scope(tab) == "Part order | 12 × N4, Rev 1 | 4 × S1, Held"
  expect_just_the_twelve(tab)
  enter(tab, "Job name", "Depot roof")
  tab.click("Order as CSV")
  file = tab.downloads()[0]
  lines = file.text().replace(`"`, "").lines().map(line => Text(line.trim()))
  expect file.name == "part order Depot roof.csv" and lines.size == 18
  expect lines.has("Depot roof,Erection,96,Bolt M20 × 65, grade 8.8,96 for N4")
  expect lines[16..] == ["Depot roof,Spares,9,Washer M20,", "Depot roof,Left out,,Held,S1"]
  tab.click("Open S1")
  tab.click("Add a 5 mm packer")
  expect scope(tab) == "Part order | 12 × N4, Rev 1 | 4 × S1, Unsigned"
  release(tab, 1)
  expect scope(tab) == "Complete order | 12 × N4, Rev 1; 4 × S1, Rev 1 | "
  expect rows(tab, "For erection")
    == twelve_needed + [
      "48 | Bolt M24 × 90, grade 10.9 | 48 for S1",
      "48 | Nut M24, grade 10 | 48 for S1",
      "96 | Washer M24 | 96 for S1",
    ]
  expect rows(tab, "Spares")
    == twelve_spares + ["3 | Bolt M24 × 90, grade 10.9", "3 | Nut M24, grade 10", "5 | Washer M24"]
}

// A is held, B is unsigned, C is changed since Rev 1, and D is released.
fn open_depot() -> BrowserTab {
  var drawer = Drawer { ..drawer_of(["A", "B", "C", "D"]), name: "Dépôt" }
  for id in [2, 3] { sign(edit drawer, id) }
  drawer.folders[0].joint.plates[0].patterns[0].rows = 1
  drawer.folders[2].joint.title = "Another"
  tab = open_saved(json.encode(drawer))
  tab.click("Job")
  tab
}

test "the register marks just a held joint as a danger, and just a released one as a success" {
  tab = open_depot()
  expect tab.texts(css("#register .progress"))
    == ["Held", "Unsigned", "Changed since Rev 1", "Released Rev 1 · Ines · 2027-01-09"]
  expect tab.texts(css("#register .danger")) == ["Held"]
  expect tab.texts(css("#register .success")) == ["Released"]
}

// These cells of each line. The file has to have one byte-order mark, and CR LF after every line.
fn cells_in(file: TestFile, columns: [Int]) -> List<Text> {
  marked = file.body.strip_prefix("\u{feff}") else panic("it begins with the mark")
  lines = marked.utf8()?.strip_suffix("\r\n") else panic("it ends with CR LF")
  lines.split_text("\r\n").list().map(line => {
    expect not ["\r", "\n", "\u{feff}"].any(it => line.contains(it))
    cells = line.replace(`"`, "").split(',').list()
    columns.map(column => cells[column]).join(" ")
  })
}

test "both CSVs are named for what they hold, and have one byte-order mark and CR LFs" {
  tab = open_depot()
  for target in ["Order as CSV", "Open D", "See Rev 1", "Bag list as CSV"] { tab.click(target) }
  [order, bag] = tab.downloads() else panic("two files were saved")
  expect order.name == "part order Dépôt.csv" and bag.name == "bag list D rev 1.csv"
  expect cells_in(order, [1]).join(", ")
    == "Bag, Erection, Erection, Erection, Spares, Spares, Spares, Left out, Left out, Left out"
  expect cells_in(order, [0, 4])[7..] == ["Dépôt A", "Dépôt B", "Dépôt C"]
  expect cells_in(bag, [2]).join(", ") == "Bag, Joint, Joint, Joint, Spares, Spares, Spares"
}

test "the CSV has a count that was typed just before the button was pressed" {
  tab = open_twelve()
  tab.type("Count of N4", "500")
  tab.click("Order as CSV")
  file = tab.downloads()[0]
  expect file.name == "complete order.csv" and file.text().contains("4,000 for N4")
}

test "grades stay apart, and washers of one size go together" {
  tab = open_mixed()
  expect rows(tab, "For erection")[3..] == [
    "46 | Bolt M20 × 50, grade 8.8 | 10 for L1; 36 for N4",
    "6 | Bolt M20 × 50, grade 10.9 | 6 for L2",
    "36 | Bolt M20 × 55, grade 8.8 | 36 for N4",
    "96 | Bolt M20 × 65, grade 8.8 | 96 for N4",
    "178 | Nut M20, grade 8 | 10 for L1; 168 for N4",
    "6 | Nut M20, grade 10 | 6 for L2",
    "184 | Washer M20 | 10 for L1; 6 for L2; 168 for N4",
  ]
  expect rows(tab, "Spares")[3..] == [
    "3 | Bolt M20 × 50, grade 8.8",
    "1 | Bolt M20 × 50, grade 10.9",
    "2 | Bolt M20 × 55, grade 8.8",
    "5 | Bolt M20 × 65, grade 8.8",
    "10 | Nut M20, grade 8",
    "1 | Nut M20, grade 10",
    "11 | Washer M20",
  ]
}

test "there's no order while its one joint is changed, is held or has no count" {
  tab = open_twelve()
  tab.click("Open N4")
  set_description(tab, "Node 4")
  expect register(tab) == ["N4 | Node 4 | 12 | 17 | Changed since Rev 1"]
  expect_no_order(tab, "no joint is released")
  tab.click("Undo")
  expect_just_the_twelve(tab)
  set_count(tab, "N4", "0")
  expect_no_order(tab, "every released joint has a count of 0")
  tab.click("Undo")

  pick(tab, "Copy this joint")
  set_count(tab, "N4-1", "0")
  expect scope(tab) == "Complete order | 12 × N4, Rev 1 | "
  tab.click("Open N4-1")
  set_mark(tab, "n4")
  expect register(tab).map(row => row.ends_with("| Held")) == [true, true]
  expect_no_order(tab, "no joint is released")
}

test "a reset counts just the stamps that it costs, and the order leaves those joints out" {
  tab = open_both("45, 50, 55, 60, 70, 80, 90, 100, 120, 140")
  tab.click("Shop tables")
  tab.click("Reset to typical")
  expect tab.is_visible("1 released joint would lose its stamp.")
  tab.click("Reset")
  expect scope(tab) == "Part order | 1 × S1, Rev 1 | 1 × N4, Changed since Rev 1"
  expect rows(tab, "For erection").all(row => row.contains("M24"))
}

test "a job of a hundred joints loses no row" {
  set_time_limit(120s)
  tab = open_saved(json.encode(copies_of_n4(100, "N", "Ines")))
  marks = List.filled_by(100, i => "N{i + 1}")
  expect scope(tab) == "Complete order | {marks.map(mark => "999 × {mark}, Rev 1").join("; ")} | "
  expect tab.texts(css("#register .row-link")) == marks
  expect rows(tab, "For erection")[5..7] == [
    "799,200 | Bolt M20 × 65, grade 8.8 | {marks.map(mark => "7,992 for {mark}").join("; ")}",
    "1,398,600 | Nut M20, grade 8 | {marks.map(mark => "13,986 for {mark}").join("; ")}",
  ]
  expect rows(tab, "Spares")[5..7]
    == ["39,960 | Bolt M20 × 65, grade 8.8", "69,930 | Nut M20, grade 8"]
}

test "nothing runs off the job's papers when every name is wide, on a phone, a tablet or A4" {
  set_time_limit(120s)
  wide = "W".repeat(60)
  var drawer = Drawer { ..copies_of_n4(100, wide[..57], wide), name: wide.repeat(3) }
  drawer.folders[0].joint.title = "Changed"
  tab = open_saved(json.encode(drawer))
  tab.click("Job")
  expect tab.is_visible("Job name") and tab.is_visible("Count of {wide[..57]}1")
  for (width, is_printing) in [(360, false), (800, false), (1400, false), (700, true)] {
    tab.resize(width, 900)
    tab.set_printing(is_printing)
    expect not tab.overflows_horizontally(css("html"))
    for (id, part) in [
      ("#register", "hgroup"),
      ("#register", "table"),
      ("#order", ".left-out"),
      ("#order", "[aria-label='For erection'] table"),
      ("#order", "[aria-label='Spares'] table"),
    ] {
      (paper, box) = (tab.bounding_box(css(id)), tab.bounding_box(css("{id} {part}")))
      expect paper.x <= box.x and box.x + box.width <= paper.x + paper.width
      expect box.y + box.height <= paper.y + paper.height
      expect not tab.overflows_horizontally(css(id))
    }
  }

  expect tab.texts(css("#register .printed")) == List.filled(100, Text("999"))
  expect not tab.is_visible("Job name") and not tab.is_visible("Count of {wide[..57]}1")
}

test "a click anywhere on a row opens its joint, but one on its count doesn't" {
  set_time_limit(120s)
  tab = open_mixed()
  tab.resize(each(360, 1400), 900)
  for (part, x, opens) in [("input", 20.0, false), ("", 250.0, true)] {
    tab.point_at(css("#register tbody tr:first-child {part}"), x, 12.0)
    tab.pointer_down()
    tab.pointer_up()
    expect tab.is_visible("See Rev 1") == opens
    expect tab.texts(css(".joint-menu b")) == [if opens { "L1" } else { "L2" }]
  }
}
