import test_tabs { BoundingBox, BrowserTab, css }
import ../helpers { enter, open_cleared, open_joint, rows }
import ../rules/geometry { Outline }
import ../rules/joint { Joint, Pattern, Plate }
import ../rules/shop { BoltSize }
import ../rules/units { Angle, Mm, Span }

with test_tabs

// A gusset and a cover that have the same outline and holes.
fn covered(outline: Outline, patterns: List<Pattern>) -> Joint {
  gusset = Plate { id: 0, name: "Gusset", thickness: 12, outline, patterns }
  Joint { mark: "C1", plates: [Plate { ..gusset, id: 1, name: "Cover", thickness: 10 }, gusset] }
}

fn figures(tab: BrowserTab, target: Str, attribute: Str) -> List<F64> {
  (tab.attribute(css("#release-sheet {target}"), attribute) else "").replace(",", " ")
    .words()
    .list()
    .filter_map(word => word.to_float())
}

fn has_places(tab: BrowserTab) -> Bool { tab.count(css("[aria-label='Bolt places']")) > 0 }

// Shows the papers as they're printed on A4, between margins of 10 mm.
fn print_preview(tab: BrowserTab) {
  tab.click("Release sheet")
  tab.resize(718, 1047)
  tab.set_printing(true)
}

fn are_apart(a: BoundingBox, b: BoundingBox) -> Bool {
  a.x + a.width <= b.x or b.x + b.width <= a.x or a.y + a.height <= b.y or b.y + b.height <= a.y
}

// Each number is 7 pt or more as the browser has laid it out, is clear of the rest, and is on a
// hole.
fn expect_readable_in_print(tab: BrowserTab, bolts: Int) {
  print_preview(tab)
  plan = tab.bounding_box(css("#release-sheet .plan"))
  points_per_mm = plan.width * 0.75 / figures(tab, ".plan", "viewBox")[2]
  numbers = tab.bounding_boxes(css("#release-sheet .bolt text"))
  holes = tab.bounding_boxes(css("#release-sheet .holes[data-plate='0'] circle"))
  expect numbers.size == bolts and not has_places(tab)
  for i, number in numbers {
    expect figures(tab, "[data-bolt='{i + 1}'] text", "font-size")[0] * points_per_mm >= 7.0
    expect numbers[..i].all(other => are_apart(number, other))
    expect (number.x + number.width / 2.0 - holes[i].x - holes[i].width / 2.0).abs() < 1.0
    expect (number.y + number.height / 2.0 - holes[i].y - holes[i].height / 2.0).abs() < 1.0
  }
}

// Seven M16s, 200 apart up the page. The cover is 100 wide.
fn tall_joint(gusset_width: Span) -> Joint {
  var joint = covered(Outline { length: 1300, width: 100, angle: 90 }, [
    Pattern { size: :m16, along: 50, rows: 7, pitch: 200 },
  ])
  joint.plates[1].outline.width = gusset_width
  joint
}

// How far each head on the plan that's showing is across its flats, which are its top and bottom.
fn head_sizes(tab: BrowserTab) -> List<F64> {
  List.filled_by(tab.count(css(".plan .bolt")), i => {
    corners = tab.attribute(css("[data-bolt='{i + 1}'] polygon"), "points") else ""
    ys = corners.words().list().filter_map(corner => corner.cut(',').1?.to_float())
    ys[1] - ys[4]
  })
}

test "heads are to scale on the Joint screen, and larger on the sheet if their numbers need it" {
  tab = open_joint(tall_joint(200))
  expect head_sizes(tab).count(size => (size - 24.0).abs() < 0.01) == 7
  tab.click("Release sheet")
  expect head_sizes(tab).count(size => 44.0 < size < 45.0) == 7
}

test "the numbers of holes that are spread 1.2 m up the page can be read" {
  set_time_limit(120s)
  tab = open_joint(tall_joint(100))
  expect_readable_in_print(tab, 7)
  expect rows(tab, "For the joint")[0] == "7 | Bolt M16 × 45, grade 8.8 | B1–B7"
}

test "N4's numbers can be read, on a release sheet that fits one page" {
  set_time_limit(120s)
  tab = open_cleared()
  expect_readable_in_print(tab, 17)
  expect tab.bounding_box(css("#release-sheet")).height <= 1047.0
}

test "with no room for the numbers, the sheet says so and lists each bolt's place" {
  tab = open_joint(covered(Outline { length: 5000, width: 200 }, [
    Pattern { along: 100, rows: 2, lines: 3, pitch: 4800, gauge: 60 },
  ]))
  tab.click("Go to release")
  expect tab.has_text(css("#release-sheet"), "The plan has no room for numbers that can be read.")
  expect rows(tab, "Bolt places") == [
    "B1 | 100 | 60", "B2 | 100 | 0", "B3 | 100 | -60",
    "B4 | 4900 | 60", "B5 | 4900 | 0", "B6 | 4900 | -60",
  ]
}

test "numbers of three digits can be read, where the holes are close for their spread" {
  set_time_limit(120s)
  tab = open_joint(covered(Outline { length: 1900, width: 1700, angle: 90 }, [
    Pattern { size: :m12, along: 50, rows: 12, lines: 9, pitch: 160, gauge: 80 },
  ]))
  expect_readable_in_print(tab, 108)
}

// Where a bolt's number is written, and the size of its font.
fn number_on_plan(tab: BrowserTab, bolt: Int) -> (F64, F64, F64) {
  [x, y, em] = ["x", "y", "font-size"].flat_map(
    name => figures(tab, "[data-bolt='{bolt}'] text", name)
  ) else panic("it's drawn")
  (x, y, em)
}

// Each number is 7 pt or more, well inside the plan and clear of the rest. The plan is 170 mm wide
// between A4's margins of 18, and has to fit on the page with its heading.
fn expect_legible_plan(tab: BrowserTab, bolts: Int) {
  tab.click("Release sheet")
  [left, top, width, height] = figures(tab, ".plan", "viewBox") else panic("it has four figures")
  expect height / width <= 1.12
  var boxes = List<BoundingBox>()
  for bolt in 1..=bolts {
    (x, y, em) = number_on_plan(tab, bolt)
    expect em / width * 170.0 >= 7.0 * 25.4 / 72.0
    expect left + em < x < left + width - em and top + em < y < top + height - em
    wide = em * 0.6 * F64("{bolt}".size)
    box = BoundingBox { x: x - wide / 2.0, y: y - em * 0.6, width: wide, height: em * 1.2 }
    expect boxes.all(other => are_apart(box, other))
    boxes.push(box)
  }
}

test "the bolts' numbers can be read on the sheet when a member is entered at its full length" {
  tab = open_cleared()
  tab.click("Edit Diagonal D2")
  enter(tab, "Length", "2500")
  expect_legible_plan(tab, 17)
}

test "no part crowds the bolts' numbers out of the sheet's plan, however large or far off it is" {
  set_time_limit(120s)
  tab = open_cleared()
  tab.click(
    "Edit {each("Chord far", "Diagonal D1 near", "Vertical V1", "Gusset", "Tie beam flange")}"
  )
  enter(tab, each("Length", "Width"), "5000")
  tab.click("Add an obstruction")
  enter(tab, "Offset across", each("0", "-5000"))
  expect_legible_plan(tab, 17)
}

type Few = Int where 1 <= it <= 4

// These run from the least spacing to holes that are nearly 5 m apart.
table Spacing | mm: Int {
  tight       | 60
  usual       | 90
  wide        | 250
  wider       | 500
  far         | 1000
  farthest    | 1600
}

test "wherever the holes are, each has a number of 7 pt that's clear of the rest, or its place is listed" (
  count: (Few, Few),
  pitch: Spacing,
  gauge: Spacing,
  angle: Angle,
  size: BoltSize,
) {
  set_time_limit(120s)
  pattern = Pattern {
    size,
    along: 100,
    rows: count.0,
    lines: count.1,
    pitch: Mm(pitch.mm),
    gauge: Mm(gauge.mm),
  }

  tab = open_joint(covered(Outline { length: 5000, width: 5000, angle }, [pattern]))
  tab.click("Release sheet")
  (sin, cos) = (F64(angle).to_radians().sin(), F64(angle).to_radians().cos())
  places = pattern.spots().map(spot => {
    along = F64(100 + spot.row * pitch.mm)
    left = F64((count.1 - 1 - 2 * spot.line) * gauge.mm) / 2.0
    (along * cos - left * sin, along * sin + left * cos)
  })

  if has_places(tab) {
    // There's always room for holes that span 1.8 m or less each way.
    expect places.any(a => places.any(b => max(a.0 - b.0, a.1 - b.1) > 1800.0))
    listed = rows(tab, "Bolt places").map(row => row.split_text(" | ").list())
    expect listed.size == places.size
    for i, (right, up) in places {
      [x, y] = listed[i][1..].filter_map(it => it.to_float()) else panic("it has two figures")
      expect listed[i][0] == "B{i + 1}" and (x - right).abs() < 0.06 and (y - up).abs() < 0.06
    }

    return
  }

  expect_legible_plan(tab, places.size)
  for i, (right, up) in places {
    (x, y, _) = number_on_plan(tab, i + 1)
    expect (x - right).abs() < 0.01 and (y + up).abs() < 0.01
  }
}
