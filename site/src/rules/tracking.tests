import ./bolts { Bolt }
import ./editing { remove, remove_pattern }
import ./edits { change, change_pattern, change_plate, drill, give, has_question, twin }
import ./geometry { Outline, to_mm }
import ./issues { issues_of }
import ./joint { Fitting, Pattern, Plate }
import ./model { verdict_of }
import ./remedies { remedy_for }
import ./review { Fault, Finding, review }
import ./samples { reviewed, wide_lap }
import ./shop { typical_shop }
import ./units { Offset, figure }
import ./workshop { made_up }

// Three plates with three bolts through them. Any of them can be the base plate, or none.
fn sandwich(base: Int) -> Joint {
  outline = Outline { length: 800, width: 200 }
  patterns: List<Pattern> = [Pattern { along: 300, rows: 3 }]
  var plates = List.filled_by(3, i => Plate {
    id: if i == base { 0 } else { i + 1 },
    name: "",
    thickness: 8,
    outline,
    patterns,
  })

  if base == 3 {
    plates.push(Plate { id: 0, name: "", thickness: 8, outline: Outline { length: 50, width: 50 } })
  }

  Joint { mark: "S1", plates }
}

type Third = Int where 0 <= it <= 2
type Base = Int where 0 <= it <= 3

// A pitch is 70, so some of these take a hole to the next bolt.
table Shift | along: Offset | across: Offset {
  back      | 0             | 0
  between   | 35            | 0
  nearly_on | 65            | 0
  on_one    | 70            | 0
  back_one  | -70           | 0
  beside    | 0             | 25
  away      | 0             | 300
}

fn Shift.reaches_next_bolt(self) -> Bool { self is :nearly_on | :on_one | :back_one }

type Step =
  | give(bolt: Third, Fitting)
  | move(plate: Third, Shift)
  | turn(plate: Third)
  | remove_holes(plate: Third)
  | drill(plate: Third)
  | twin(plate: Third)

fn move(edit joint: Joint, id: Int, shift: Shift) {
  outline = Outline { length: 800, width: 200, along: shift.along, across: shift.across }
  change_plate(edit joint, id, it => it.outline = outline)
}

// It takes two edits to turn a pattern end for end.
fn turn(edit joint: Joint, id: Int) {
  was = copy joint.plate(id)?.patterns.first() else return
  length = was.pitch * (was.rows - 1)
  change_pattern(edit joint, id, it => it.angle = 180 - was.angle)
  change_pattern(edit joint, id, it => it.along += if was.angle == 0 { length } else { -length })
}

fn remove_holes(edit joint: Joint, id: Int) {
  change_plate(edit joint, id, it => it.patterns.clear())
}

// Which of a plate's first three holes the bolt goes through.
fn row_in(bolt: Bolt, id: Int) -> Int? {
  hole = try bolt.plies.first_where(ply => ply.plate == id)?.hole
  if hole.pattern == 0 { hole.spot.row } else { none }
}

test "whatever is done to the other plates, a bolt has just what it was last given, and no other has" (
  base: Base,
  still: Third,
  steps: [Step; 12],
) {
  var joint = sandwich(base), given = List.filled(3, Fitting {})
  ids = joint.ids()
  for step in steps {
    match step {
      :give(row, fitting) => {
        bolt = reviewed(joint).bolts.first_where(it => row_in(it, ids[still]) == row)
          else panic("each hole has a bolt")
        give(edit joint, bolt.number, fitting)
        given[row] = fitting
      }
      :move(plate, shift) => if plate != still { move(edit joint, ids[plate], shift) }
      :turn(plate) => if plate != still { turn(edit joint, ids[plate]) }
      :remove_holes(plate) => if plate != still { remove_holes(edit joint, ids[plate]) }
      :drill(plate) => drill(edit joint, ids[plate])
      :twin(plate) => twin(edit joint, ids[plate])
    }

    after = reviewed(joint)
    expect not has_question(after)
    for bolt in after.bolts {
      expect bolt.fitting
        == if row_in(bolt, ids[still]) is some(row) { given[row] } else { joint.fitting }
    }
  }
}

test "bolts that are moved a plate at a time never spread what they were given, and arrive with it" (
  base: Base,
  moves: [(Third, Shift); 5],
  last: Shift,
  may_reach_next_bolt: Bool,
) {
  var joint = sandwich(base)
  given: List<Fitting> = [Fitting { head_washers: 2 }, Fitting { nut_side: :far }, Fitting {}]
  for i, fitting in given { give(edit joint, i + 1, fitting) }
  (signed, ids) = (copy joint, joint.ids())
  for (plate, shift) in moves {
    if shift.reaches_next_bolt() and not may_reach_next_bolt { continue }
    move(edit joint, ids[plate], shift)
    bolts = reviewed(joint).bolts
    for fitting in given[..2] { expect bolts.count(it => it.fitting == fitting) <= 1 }
  }

  for shift in [last, :back] {
    if shift.reaches_next_bolt() and not may_reach_next_bolt { continue }
    for id in ids[..3] { move(edit joint, id, shift) }

    // A move of a whole pitch leaves a bolt in the old place, and so the page may have to ask.
    if may_reach_next_bolt and has_question(reviewed(joint)) { return }
    expect reviewed(joint).bolts.map(it => it.fitting) == given
      and not has_question(reviewed(joint))
  }

  expect joint == signed
}

test "catching a joint up changes none of its bolts or faults, and a later edit finds nothing to do" (
  seed: Int,
) {
  (made, shop) = made_up(seed)
  var joint = copy made
  for edit plate in joint.plates {
    for edit pattern in plate.patterns { pattern.fittings.retain(it => it.standing == :sure) }
  }

  before = verdict_of(review(joint, shop))
  catch_up(edit joint)
  expect verdict_of(review(joint, shop)) == before
  expect edited(joint, _ => {}) == joint
}

const strap = 1
const gusset = 0

// The lap's bolts are at 100 and 170, and one of them has two head washers.
fn lap_with_washers(number: Int) -> Joint {
  var joint = wide_lap()
  give(edit joint, number, Fitting { head_washers: 2 })
  joint
}

fn slide(edit joint: Joint, id: Int, by: Offset) {
  change_plate(edit joint, id, it => it.outline.along += by)
}

// How far along each bolt with head washers is, with a question mark if it's in doubt.
fn washered(joint: Joint) -> List<Text> {
  after = reviewed(joint)
  after.bolts.filter(bolt => bolt.fitting.head_washers > 0).map(bolt => {
    is_in_doubt = after.findings.any(it => it.bolt == bolt.number and it.fault == :fitting_in_doubt)
    figure(to_mm(bolt.at.x)) + if is_in_doubt { "?" } else { "" }
  })
}

test "a bolt stays as it was when either pattern is turned, or both, or they're drilled again" {
  (number, place) = each((1, "100"), (2, "170"))
  (first, second) = each((strap, gusset), (gusset, strap))
  var joint = lap_with_washers(number)
  for id in [first, second] {
    turn(edit joint, id)
    expect washered(joint) == [Text(place)] and reviewed(joint).is_clear()
  }

  for id in [first, second] {
    remove_holes(edit joint, id)
    drill(edit joint, id)
    expect washered(joint) == [Text(place)] and reviewed(joint).is_clear()
  }
}

test "a bolt goes with its member when the gusset is drilled to match, before or after its old holes go" {
  for is_drilled_first in [false, true] {
    var joint = lap_with_washers(2)
    slide(edit joint, strap, 30)
    if is_drilled_first { drill(edit joint, gusset) }
    give(edit joint, 2, Fitting { head_washers: 1 })
    expect washered(joint) == ["170"]
    change_plate(edit joint, gusset, it => _ = it.patterns.remove(0))
    drill(edit joint, gusset)
    expect washered(joint) == ["200"] and reviewed(joint).is_clear()
    expect reviewed(joint).bolts[1].fitting.head_washers == 1
  }
}

test "a plate that's drilled for a bolt by hand keeps its washers when the others have gone" {
  var joint = lap_with_washers(1)
  cover = Plate { ..wide_lap().plates[0], id: 2 }
  change(edit joint, it => it.plates.insert(0, Plate { ..cover, patterns: [] }))
  expect washered(joint) == ["100"]
  change(edit joint, it => it.plates[0] = cover)
  expect washered(joint) == ["100"] and reviewed(joint).is_clear()
  change(edit joint, it => remove(edit it, strap))
  remove_holes(edit joint, gusset)
  expect washered(joint) == ["100"]
}

test "a hole that's drilled to match keeps a bolt in its place, though another hole is missing" {
  var joint = wide_lap()
  joint.plates[1].patterns = [Pattern { along: 270 }]
  give(edit joint, 2, Fitting { head_washers: 2 })
  drill(edit joint, gusset)
  turn(edit joint, strap)
  expect washered(joint) == ["100"]
}

test "a member that's nudged away a millimetre at a time leaves the washers behind" {
  for id in [strap, gusset] {
    var joint = lap_with_washers(1)
    for _ in 0..70 { slide(edit joint, id, 1) }
    expect washered(joint) == ["100"]
  }
}

test "bolts whose plates are each nudged past the next bolt arrive with their washers" {
  (number, place) = each((1, "200"), (2, "270"))
  (first, second) = each((strap, gusset), (gusset, strap))
  var joint = lap_with_washers(number)
  for id in [first, second] {
    for _ in 0..10 { slide(edit joint, id, 10) }
  }

  expect washered(joint) == [Text(place)] and reviewed(joint).is_clear()
}

test "the first row's washers aren't passed to the next unasked, though it's a hole short meanwhile" {
  var joint = lap_with_washers(1)
  for id in [gusset, strap] {
    change_pattern(edit joint, id, it => it.rows = 1)
    change_pattern(edit joint, id, it => it.along += 70)
  }

  expect washered(joint) == ["170?"]

  // No later edit answers the question.
  for id in [strap, gusset] { slide(edit joint, id, 30) }
  remove_holes(edit joint, gusset)
  drill(edit joint, gusset)
  expect washered(joint) == ["200?"]
}

test "washers whose place is empty go with holes that come together, wherever that is" {
  var joint = lap_with_washers(1)
  for (id, by) in [(gusset, 35), (strap, 70), (gusset, 35)] { slide(edit joint, id, Offset(by)) }
  expect washered(joint) == ["170"] and reviewed(joint).is_clear()
}

test "a bolt keeps its washers when it has been given new holes one plate at a time" {
  // The gusset's stray hole keeps the joint from ever lining up.
  var joint = lap_with_washers(2)
  change_plate(edit joint, gusset, it => it.patterns.push(Pattern { along: 270 }))
  for id in [strap, gusset] {
    pattern = copy wide_lap().plate(id)?.patterns[0] else panic("the lap has both")
    change(edit joint, it => remove_pattern(edit it, id, 0))
    change_plate(edit joint, id, it => it.patterns.push(pattern))
    expect washered(joint) == ["170"]
  }
}

test "washers that can't be placed hold the joint until they're kept or taken off" {
  // The strap has B2's only hole, and turning it leaves a bolt in each place.
  var joint = lap_with_washers(2)
  remove_holes(edit joint, gusset)
  change_pattern(edit joint, strap, it => it = Pattern { ..it, angle: 180, along: 110 })
  drill(edit joint, gusset)
  before = reviewed(joint)
  [issue] = issues_of(before.findings) else panic("there's one issue")
  remedy = remedy_for(issue, joint, before, typical_shop()) else panic("it has a remedy")
  expect washered(joint) == ["170?"] and remedy.label == "Keep those shown"
  expect washered(remedy.joint) == ["170"] and reviewed(remedy.joint).is_clear()
  give(edit joint, issue.bolts[0], Fitting {})
  expect joint.fittings().is_empty() and reviewed(joint).is_clear()
}

test "washers that were given to a member's hole by itself aren't forced on the bolt that it meets" {
  for (at_gusset, fault) in [(0, Fault.fitting_in_doubt), (1, Fault.fittings_differ)] {
    var joint = wide_lap()
    slide(edit joint, strap, 35)
    give(edit joint, 1, Fitting { head_washers: at_gusset })
    give(edit joint, 3, Fitting { head_washers: 2 })
    slide(edit joint, strap, -35)
    expect reviewed(joint).findings == [Finding { fault, bolt: 1 }]
  }
}
