import test_tabs { BoundingBox, BrowserTab, css }
import ../helpers { open_cleared, open_joint, rows }
import ../rules/geometry { Outline }
import ../rules/joint { Joint, Pattern, Plate }

with test_tabs

// A gusset and a cover that have the same outline and holes.
fn covered(outline: Outline, patterns: List<Pattern>) -> Joint {
  gusset = Plate { id: 0, name: "Gusset", thickness: 12, outline, patterns }
  Joint { mark: "C1", plates: [Plate { ..gusset, id: 1, name: "Cover", thickness: 10 }, gusset] }
}

fn figures(tab: BrowserTab, target: Str, attribute: Str) -> List<F64> {
  (tab.attribute(css("#release-sheet {target}"), attribute) else "").replace(",", " ")
    .words()
    .list()
    .filter_map(word => word.to_float())
}

fn has_places(tab: BrowserTab) -> Bool { tab.count(css("[aria-label='Bolt places']")) > 0 }

// Shows the papers as they're printed on A4, between margins of 10 mm.
fn print_preview(tab: BrowserTab) {
  tab.click("Release sheet")
  tab.resize(718, 1047)
  tab.set_printing(true)
}

fn are_apart(a: BoundingBox, b: BoundingBox) -> Bool {
  a.x + a.width <= b.x or b.x + b.width <= a.x or a.y + a.height <= b.y or b.y + b.height <= a.y
}

// Each number is 7 pt or more as the browser has laid it out, is clear of the rest, and is on a
// hole.
fn expect_readable_in_print(tab: BrowserTab, bolts: Int) {
  print_preview(tab)
  plan = tab.bounding_box(css("#release-sheet .plan"))
  points_per_mm = plan.width * 0.75 / figures(tab, ".plan", "viewBox")[2]
  numbers = tab.bounding_boxes(css("#release-sheet .bolt text"))
  holes = tab.bounding_boxes(css("#release-sheet .holes[data-plate='0'] circle"))
  expect numbers.size == bolts and not has_places(tab)
  for i, number in numbers {
    expect figures(tab, "[data-bolt='{i + 1}'] text", "font-size")[0] * points_per_mm >= 7.0
    expect numbers[..i].all(other => are_apart(number, other))
    expect (number.x + number.width / 2.0 - holes[i].x - holes[i].width / 2.0).abs() < 1.0
    expect (number.y + number.height / 2.0 - holes[i].y - holes[i].height / 2.0).abs() < 1.0
  }
}

test "the numbers of holes that are spread 1.2 m up the page can be read" {
  set_time_limit(120s)
  tab = open_joint(covered(Outline { length: 1300, width: 100, angle: 90 }, [
    Pattern { size: :m16, along: 50, rows: 7, pitch: 200 },
  ]))
  expect_readable_in_print(tab, 7)
  expect rows(tab, "For the joint")[0] == "7 | Bolt M16 × 45, grade 8.8 | B1–B7"
}

test "so can N4's, on a release sheet that fits one page" {
  set_time_limit(120s)
  tab = open_cleared()
  expect_readable_in_print(tab, 17)
  expect tab.bounding_box(css("#release-sheet")).height <= 1047.0
}

test "with no room for the numbers, the sheet says so and lists each bolt's place" {
  tab = open_joint(covered(Outline { length: 5000, width: 200 }, [
    Pattern { along: 100, rows: 2, lines: 3, pitch: 4800, gauge: 60 },
  ]))
  tab.click("Go to release")
  expect tab.has_text(css("#release-sheet"), "The plan has no room for numbers that can be read.")
  expect rows(tab, "Bolt places") == [
    "B1 | 100 | 60", "B2 | 100 | 0", "B3 | 100 | -60",
    "B4 | 4900 | 60", "B5 | 4900 | 0", "B6 | 4900 | -60",
  ]
}
