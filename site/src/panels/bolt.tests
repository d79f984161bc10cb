import test_tabs { BrowserTab, css, open_tab, wait }
import ../helpers {
  enter, expect_asked_about_first, give_two_head_washers, issues, on_both, open_cleared, open_joint,
  own_field, pick, release, schedule_and_washers, select_bolt, set_description, set_on_both,
  set_own, set_ticked, set_usual,
}
import ../rules/joint { Side }
import ../rules/samples { wide_lap }

with test_tabs

fn heading(tab: BrowserTab) -> Text { tab.texts(css(".bolt-panel h2")).join("") }

fn lines(tab: BrowserTab, list: Str) -> List<Text> {
  figures = tab.texts(css("{list} dd"))
  names = tab.texts(css("{list} dt"))
  List.filled_by(names.size, i => "{names[i]}: {figures[i]}")
}

// The left edge and the width of a shape in the section.
fn extent(tab: BrowserTab, shape: Str) -> List<Text> {
  ["x", "width"].map(name => tab.attribute(css(".section {shape}"), name) else "")
}

test "the ledger adds up just what the bolt passes through" {
  tab = open_tab("/")
  expect heading(tab) == "Bolt B4 M20 × 65"
  expect lines(tab, ".ledger") == [
    "Chord near: 12",
    "Gusset: 12",
    "Chord far: 12",
    "1 washer: 3",
    "Nut: 18",
    "Thread past the nut: 5",
    "Least length, mm: 62",
  ]
  select_bolt(tab, 14)
  expect heading(tab) == "Bolt B14 M16 × 45"
  expect lines(tab, ".ledger") == [
    "Vertical V1: 8",
    "Gusset: 12",
    "1 washer: 3",
    "Nut: 14.8",
    "Thread past the nut: 4",
    "Least length, mm: 41.8",
  ]
}

test "the readings are the tightest of each kind" {
  tab = open_tab("/")
  expect lines(tab, ".readings") == [
    "Plates drilled: 3 of 3",
    "Hole offset: 0 max 1",
    "End distance: 265 min 34",
    "Edge distance: 33 min 26",
    "Next bolt: 60 min 50",
    "Wrench room: 0 min 27",
    "Spanner room: 105 min 23",
    "Room to insert: 105 min 18.5",
  ]
  expect lines(tab, ".readings .fails") == ["Wrench room: 0 min 27"]
  tab.click("B17")
  expect lines(tab, ".readings .fails") == ["Plates drilled: 2 of 3"]
  expect extent(tab, ".undrilled") == ["-12", "12"]
  tab.click("B11–B13")
  expect lines(tab, ".readings .fails") == ["Hole offset: 3 max 1"]
  expect extent(tab, ".misaligned") == ["-20", "8"]
}

test "the keyboard can find out which part each reading was taken to" {
  tab = open_tab("/")
  tab.focus("Next bolt")
  var parts = List<Text>()
  for _ in 0..7 {
    tab.press("tab")
    wait(1s)
    parts.append(tab.texts(css("[role=tooltip]")))
  }

  expect parts == [
    "Chord near", "Gusset", "Chord near", "The next bolt", "Tie beam flange", "Chord far's leg",
    "Chord far's leg",
  ]
}

test "the section draws the bolt to scale, and the way round that it goes" {
  tab = open_tab("/")
  expect extent(tab, ".shank") == ["-53", "65"] and extent(tab, ".washer") == ["-27", "3"]
  expect extent(tab, ".nut rect:first-child") == ["-45", "18"]
  expect extent(tab, ".room.blocked rect") == ["-184", "160"]
  tab.click("Turn the bolts round")
  expect extent(tab, ".shank") == ["-24", "65"] and extent(tab, ".washer") == ["12", "3"]
  expect tab.count(css(".room.blocked")) == 0
  expect tab.texts(css(".section .note")) == ["length 65", "grip 36"]
}

test "washers on one bolt lengthen that bolt alone" {
  tab = open_cleared()
  give_two_head_washers(tab, 2)
  expect heading(tab) == "Bolt B2 M20 × 70"
  tab.click("Previous bolt")
  expect heading(tab) == "Bolt B1 M20 × 65"
  tab.click("Previous bolt")
  expect heading(tab) == "Bolt B17 M16 × 45"
}

test "a thick stack shows its packing, and one too thick shows that nothing fits" {
  tab = open_cleared()
  enter(tab, "Thickness", "51")
  expect heading(tab) == "Bolt B1 M20 × 120"
  expect lines(tab, ".ledger").has("3 washers, 2 as packing: 9")
  expect tab.count(css(".section .washer")) == 3
  enter(tab, "Thickness", "95")
  expect heading(tab) == "Bolt B1 M20, none in stock" and issues(tab).has("No stock length")
}

test "a bolt over a gap doesn't read as passing" {
  tab = open_tab("/")
  pick(tab, "Example: chord splice")
  expect lines(tab, ".readings .fails") == ["Gap in the stack: 5"]
}

test "a bolt that's set back to the joint's washers follows those again" {
  tab = open_cleared()
  for count in ["2", "1"] { set_own(tab, "Nut washers", count) }

  set_usual(tab, "Nut washers", "3")
  expect lines(tab, ".ledger").has("3 washers: 9")
}

test "bolts that were turned round get the joint's washers" {
  tab = open_cleared()
  set_usual(tab, "Head washers", "1")
  listed = schedule_and_washers(tab)
  expect listed[1] == "B5–B6 | M20 × 65 | 1 | 1 | Far side"
    and listed.last() == "28 | Washer M20 | "
}

test "a bolt with its own washers is turned round with the joint's" {
  tab = open_joint(wide_lap())
  set_own(tab, "Head washers", "2")
  set_usual(tab, "Nut on", "Far side")
  expect schedule_and_washers(tab)
    == ["B1 | M20 × 55 | 2 | 1 | Far side", "B2 | M20 × 50 | 0 | 1 | Far side", "4 | Washer M20 | "]
}

// With so few choices, a bolt is often set back to what the joint has.
type Count = Int where 0 <= it <= 2
type Choice = nut_on(Side) | head_washers(Count) | nut_washers(Count)

test "whatever is chosen for a bolt and its joint, it follows the joint in all that it wasn't given" (
  steps: [(Bool, Choice); 8],
) {
  set_time_limit(120s)
  tab = open_joint(wide_lap())
  var usual_side = Side.near, usual_washers = (0, 1)
  var own_side: Side? = none, own_washers: (Int, Int)? = none
  for (is_own, choice) in steps {
    was = if is_own {
      (own_side else usual_side, own_washers else usual_washers)
    } else {
      (usual_side, usual_washers)
    }

    (field, text, side, washers) = match choice {
      :nut_on(chosen) => ("Nut on", Text(chosen.label), chosen, was.1)
      :head_washers(count) => ("Head washers", "{count}", was.0, (Int(count), was.1.1))
      :nut_washers(count) => ("Nut washers", "{count}", was.0, (was.1.0, Int(count)))
    }

    if (side, washers) == was { continue }
    if is_own {
      set_own(tab, field, text)
      if side != was.0 {
        own_side = if side == usual_side { none } else { side }
      }

      if washers != was.1 {
        own_washers = if washers == usual_washers { none } else { washers }
      }
    } else {
      set_usual(tab, field, text)
      (usual_side, usual_washers) = (side, washers)
    }

    (head, nut) = own_washers else usual_washers
    shown = ["Nut on", "Head washers", "Nut washers"].map(label => tab.value(own_field(label)))
    expect shown == [Text((own_side else usual_side).name), "{head}", "{nut}"]
  }
}

const first_has_two: List<Text> = [
  "B1 | M20 × 55 | 2 | 1 | Near side",
  "B2 | M20 × 50 | 0 | 1 | Near side",
  "4 | Washer M20 | ",
]

// The lap, with two head washers on B1 and its strap in the form.
fn open_with_washers() -> BrowserTab {
  tab = open_joint(wide_lap())
  set_own(tab, "Head washers", "2")
  tab.click("Edit Strap")
  tab
}

test "turning a member's pattern end for end doesn't give a bolt's washers to another" {
  tab = open_with_washers()
  enter(tab, "Turned", "180")
  enter(tab, "From the end", "110")
  expect tab.is_visible("Go to release") and schedule_and_washers(tab) == first_has_two
}

test "washers that were taken off while a member was away don't come back with it" {
  tab = open_with_washers()
  enter(tab, "Offset across", "300")
  set_own(tab, "Head washers", "0")
  enter(tab, "Offset across", "0")
  expect tab.is_visible("Go to release")
  expect schedule_and_washers(tab) == neither_has_any
}

test "the joint is held, with a choice, when the page can't tell which bolt washers were for" {
  tab = open_joint(wide_lap())
  tab.click("Edit Strap")
  enter(tab, "Offset across", "300")
  give_two_head_washers(tab, 3)
  enter(tab, "Offset across", "0")
  expect_asked_about_first(tab)
  tab.reload()
  tab.click("Keep those shown")
  expect tab.is_visible("Go to release") and schedule_and_washers(tab) == first_has_two
}

test "a bolt keeps its washers and direction when a line is added to each side of it" {
  tab = open_with_washers()
  set_own(tab, "Nut on", "Far side")
  on_both(tab, [("Width", "300")], [("Width", "200")])
  set_on_both(tab, "Lines", "3")
  expect tab.is_visible("Go to release")
  expect schedule_and_washers(tab) == [
    "B1, B3–B6 | M20 × 50 | 0 | 1 | Near side",
    "B2 | M20 × 55 | 2 | 1 | Far side",
    "8 | Washer M20 | ",
  ]
}

test "washers go with the first line when one becomes two, and stay on the outer one of three" {
  tab = open_with_washers()
  on_both(tab, [("Width", "300")], [("Width", "200")])
  for (lines, others, washers) in [(2, "B2–B4", 6), (3, "B2–B6", 8)] {
    set_on_both(tab, "Lines", "{lines}")
    expect tab.is_visible("Go to release")
    expect schedule_and_washers(tab) == [
      "B1 | M20 × 55 | 2 | 1 | Near side",
      "{others} | M20 × 50 | 0 | 1 | Near side",
      "{washers} | Washer M20 | ",
    ]
  }
}

test "taking off the first row leaves washers where they were, and asks if that was meant" {
  tab = open_joint(wide_lap())
  set_on_both(tab, "Rows", "3")
  give_two_head_washers(tab, 2)
  on_both(tab, [("Rows", "2"), ("From the end", "170")], [("Rows", "2"), ("From the end", "110")])
  enter(tab, "Thickness", "10.5")
  tab.reload()
  expect_asked_about_first(tab)
  tab.click("Keep those shown")
  expect tab.is_visible("Go to release") and schedule_and_washers(tab) == first_has_two
}

test "washers go with a pattern that's moved on both plates, with no question" {
  tab = open_with_washers()
  on_both(tab, [("From the end", "120")], [("From the end", "60")])
  expect tab.is_visible("Go to release") and schedule_and_washers(tab) == first_has_two
}

const neither_has_any: List<Text> = ["B1–B2 | M20 × 50 | 0 | 1 | Near side", "2 | Washer M20 | "]

const second_has_two: List<Text> = [
  "B1 | M20 × 50 | 0 | 1 | Near side",
  "B2 | M20 × 55 | 2 | 1 | Near side",
  "4 | Washer M20 | ",
]

fn open_with_second() -> BrowserTab {
  tab = open_joint(wide_lap())
  give_two_head_washers(tab, 2)
  tab
}

test "a question about washers outlasts the tick and a new description" {
  tab = open_with_second()
  on_both(tab, [("From the end", "170")], [("From the end", "110")])
  expect_asked_about_first(tab)
  for wanted in [true, false] { set_ticked(tab, wanted) }
  set_description(tab, "Moved by a pitch")
  expect_asked_about_first(tab)
}

fn toggle_second(tab: BrowserTab, plates: [Str]) {
  for plate in plates {
    tab.click("Edit {plate}")
    tab.click("Row 2, line 1")
  }
}

test "the washers of a row that was removed don't come back on one that's added elsewhere" {
  tab = open_with_second()
  set_on_both(tab, "Rows", "1")
  release(tab, 1)
  tab.reload()
  set_on_both(tab, "Row pitch", "140")
  set_on_both(tab, "Rows", "2")
  expect tab.is_visible("Go to release") and schedule_and_washers(tab) == neither_has_any
}

test "the washers of a bolt that's unticked in both plates don't come back when it's drilled again" {
  tab = open_with_second()
  toggle_second(tab, ["Gusset", "Strap", "Strap"])
  tab.click("Edit Gusset")
  tab.click("Drill to match")
  expect tab.is_visible("Go to release") and schedule_and_washers(tab) == neither_has_any
}

test "a bolt keeps its washers while it has one hole, and Undo brings back a removed one's" {
  tab = open_with_second()
  toggle_second(tab, ["Strap", "Strap"])
  expect schedule_and_washers(tab) == second_has_two
  set_on_both(tab, "Rows", "1")
  for _ in 0..2 { tab.click("Undo") }
  expect tab.is_visible("Go to release") and schedule_and_washers(tab) == second_has_two
}
