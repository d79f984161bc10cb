import json
import test_tabs { css, open_tab }
import ../helpers {
  enter, open_cleared, open_joint, open_saved, release, rows, set_ticked, set_usual,
  show_joint_fields, stamps,
}
import ../rules/drawer { Drawer, Folder, first_drawer }
import ../rules/geometry { Outline }
import ../rules/joint { Fitting, Joint, Pattern, Plate, Side }
import ../rules/samples { fitted, numbers_in }
import ../rules/shop { typical_shop }
import ../rules/units { Mm }

with test_tabs

test "a held joint can't be released, and both papers say so" {
  tab = open_tab("/")
  expect stamps(tab) == ["Held", "Held"]
  expect tab.texts(css(".holds b")).last() == "Hole missing at B17."
  expect tab.count(css(".holds li")) == 3 and not tab.is_visible("Release as Rev 1")
  tab.click("Go to the issues")
  expect tab.is_visible("Held by 3 issues")
}

test "a release needs a name, stamps both papers, and is saved" {
  tab = open_cleared()
  tab.click("Go to release")
  expect stamps(tab) == ["Unsigned", "Unsigned"]
  tab.type("Checked by", "  ")
  expect tab.is_disabled("Release as Rev 1")
  release(tab, 1)
  tab.reload()
  expect stamps(tab) == ["Released", "Released"]
  expect tab.texts(css("#bag-list .stamp span"))[0].starts_with("Rev 1 · Ines · 20")
}

test "a change takes the stamp off, until it's undone or released in its turn" {
  tab = open_cleared()
  release(tab, 1)
  tab.click("Joint")
  enter(tab, "Thickness", "15")
  expect stamps(tab) == ["Unsigned", "Unsigned"]
  tab.click("Undo")
  expect stamps(tab) == ["Released", "Released"]
  tab.click("Shop tables")
  enter(tab, "Spares", "10")
  tab.click("Release sheet")
  expect tab.has_text(css(".release aside > p"), "have changed since Rev 1.")
  release(tab, 2)
  expect tab.texts(css(".revisions b")) == ["Rev 1", "Rev 2"]
  expect tab.texts(css(".stamp span")).map(line => line.first_bytes(5)) == ["Rev 2", "Rev 2"]
}

test "a joint that another tab has spoiled can't be released from this one" {
  first = open_cleared()
  first.click("Release sheet")
  first.type("Checked by", "Ines")
  second = open_tab("/")
  second.click("Row 1, line 1")
  expect stamps(first) == ["Held", "Held"] and not first.is_visible("Release as Rev 1")
}

test "the schedule gives each hole its bolt" {
  tab = open_cleared()
  tab.click("Release sheet")
  chord = "M20 × 65 | Chord near (12) + Gusset (12) + Chord far (12) | 36 | 0 | 1"
  expect rows(tab, "Bolt schedule") == [
    "B1–B4, B7–B8 | 6 | {chord} | Near side",
    "B5–B6 | 2 | {chord} | Far side",
    "B9–B11 | 3 | M20 × 55 | Diagonal D1 near (8) + Gusset (12) + Diagonal D1 far (8) | 28 | 0 | 1 | Near side",
    "B12–B14 | 3 | M20 × 50 | Diagonal D2 (8) + Gusset (12) | 20 | 0 | 1 | Near side",
    "B15–B17 | 3 | M16 × 45 | Vertical V1 (8) + Gusset (12) | 20 | 0 | 1 | Near side",
  ]
}

test "the bag has a bolt for each hole, and its spares are apart" {
  tab = open_cleared()
  show_joint_fields(tab)
  tab.type("Bolt grade", "10.9")
  set_usual(tab, "Head washers", "1")
  tab.click("Release sheet")
  expect rows(tab, "For the joint") == [
    "3 | Bolt M16 × 45, grade 10.9 | B15–B17",
    "3 | Nut M16, grade 10 | ",
    "6 | Washer M16 | ",
    "3 | Bolt M20 × 50, grade 10.9 | B12–B14",
    "3 | Bolt M20 × 60, grade 10.9 | B9–B11",
    "8 | Bolt M20 × 65, grade 10.9 | B1–B8",
    "14 | Nut M20, grade 10 | ",
    "28 | Washer M20 | ",
  ]
  expect rows(tab, "Spares, bagged separately").map(row => row.first_bytes(1)).join("")
    == "11111133"
  expect tab.texts(css(".tally"))
    == ["17 bolts for 17 holes", "4 spare bolts, at 5% of each item rounded up"]
}

test "the nuts for 8.8 bolts are grade 8" {
  tab = open_cleared()
  tab.click("Release sheet")
  expect rows(tab, "For the joint").filter(row => row.contains("Nut"))
    == ["3 | Nut M16, grade 8 | ", "14 | Nut M20, grade 8 | "]
}

test "packing washers are in the schedule, and a bolt that's not in stock is missing from the tally" {
  tab = open_cleared()
  enter(tab, "Thickness", "51")
  tab.click("Shop tables")
  enter(tab, "M16 lengths in stock", "")
  tab.click("Release sheet")
  expect rows(tab, "Bolt schedule")[0].ends_with("| 75 | 0 | 3 | Near side")
  expect tab.texts(css(".tally")).first() == "14 bolts for 17 holes"
}

test "a long name with no spaces doesn't push the schedule's last columns off the paper" {
  set_time_limit(120s)
  tab = open_cleared()
  tab.resize(1400, 900)
  enter(tab, "Name", "W".repeat(60))
  tab.click("Release sheet")
  (paper, table) =
    (tab.bounding_box(css("#release-sheet")), tab.bounding_box(css("#release-sheet table")))
  expect table.x + table.width <= paper.x + paper.width
  expect not tab.overflows_horizontally(css("#release-sheet"))
}

test "nothing runs off either paper when every name is as wide as it can be, held or released" {
  set_time_limit(120s)
  (tab, name) = (open_cleared(), "W".repeat(60))
  tab.resize(920, 900)
  show_joint_fields(tab)
  for field in ["Joint mark", "Description", "Name"] { enter(tab, field, name) }
  is_held = each(false, true)
  if is_held { tab.click("Row 1, line 1") }
  tab.click("Release sheet")
  if not is_held {
    tab.type("Checked by", name)
    tab.click("Release as Rev 1")
  }

  for id in ["#release-sheet", "#bag-list"] {
    paper = tab.bounding_box(css(id))
    for part in ["hgroup", ".stamp", "section:first-of-type table"] {
      box = tab.bounding_box(css("{id} {part}"))
      expect paper.x <= box.x and box.x + box.width <= paper.x + paper.width
    }

    expect not tab.overflows_horizontally(css(id))
  }
}

// A gusset and a strap with 400 bolts through them, which is as many as a joint can release.
fn largest_joint() -> Joint {
  patterns = List.filled_by(4, i => Pattern { along: Mm(50 + i * 700), rows: 10, lines: 10 })
  gusset = Plate {
    id: 0,
    name: "Gusset",
    thickness: 12,
    outline: Outline { length: 2900, width: 800 },
    patterns,
  }

  var joint = Joint { mark: "L1", plates: [Plate { ..gusset, id: 1, name: "Strap" }, gusset] }

  // There are 50 ways to fit a bolt, and so the schedule has that many rows.
  for edit pattern in joint.plates[0].patterns {
    for i, spot in pattern.spots() {
      fitting = Fitting {
        nut_side: Side.all[i % 2],
        head_washers: i / 2 % 5,
        nut_washers: i / 10 % 5,
      }

      pattern.fittings.push(fitted(spot, fitting))
    }
  }

  joint
}

test "the papers of the largest joint leave no bolt out" {
  set_time_limit(120s)
  tab = open_joint(largest_joint())
  release(tab, 1)
  for (table, column) in [("Bolt schedule", 0), ("Bolt places", 0), ("For the joint", 2)] {
    listed = rows(tab, table).flat_map(row => numbers_in(row.split_text(" | ").list()[column]))
    expect listed.sorted() == List.filled_by(400, i => i + 1)
  }

  expect rows(tab, "Bolt schedule").size == 50
  expect tab.texts(css(".tally")).first() == "400 bolts for 400 holes"
}

test "ticked, the largest joint has one line for all its bolts" {
  set_time_limit(120s)

  // The bolts with eight washers take an 80, and those with none need 56 mm of thread on that.
  var shop = typical_shop()
  shop.m20.thread = 56
  folders: List<Folder> = [Folder { id: 1, joint: largest_joint() }]
  tab = open_saved(json.encode(Drawer { ..first_drawer(), shop, folders }))
  set_ticked(tab, true)
  release(tab, 1)
  expect rows(tab, "For the joint") == [
    "400 | Bolt M20 × 80, grade 8.8 | B1–B400",
    "400 | Nut M20, grade 8 | ",
    "1600 | Washer M20 | ",
  ]
}
