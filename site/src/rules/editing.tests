import ./drilling { drill_for }
import ./joint { Pattern, Spot, is_well_formed }
import ./review { Review, review }
import ./samples { lap_joint }
import ./shop { typical_shop }
import ./units { Offset }
import ./workshop { made_up }

fn reviewed(joint: Joint) -> Review { review(joint, typical_shop()) }

test "a twin goes on the other side, and the base plate can't be removed" {
  var joint = lap_joint()
  add_twin(edit joint, 1)
  add_twin(edit joint, 2)
  expect joint.plates.map(it => it.id) == [3, 1, 0, 2]
  remove(edit joint, 0)
  remove(edit joint, 1)
  add_obstruction(edit joint)
  expect joint.ids() == [3, 0, 2, 1]
}

test "a joint needs its base plate, distinct ids and a limited size" {
  joint = lap_joint()
  (strap, gusset) = (joint.plates[0], joint.plates[1])
  expect is_well_formed(joint)
  expect not is_well_formed(Joint { ..joint, plates: [strap] })
  expect not is_well_formed(Joint { ..joint, plates: [strap, strap, gusset] })
  patterns = List.filled(8, Pattern { along: 0, rows: 10, lines: 10 })
  expect is_well_formed(Joint { ..joint, plates: [Plate { ..gusset, patterns }] })
  expect not is_well_formed(Joint { ..joint, plates: [strap, Plate { ..gusset, patterns }] })
}

test "a bolt keeps its own fitting when a plate is removed, until that's cleared" {
  var joint = lap_joint()
  add_twin(edit joint, 1)
  own = Fitting { nut_side: :far }
  set_fitting(edit joint, reviewed(joint).bolts[1], own)
  remove(edit joint, 1)
  expect reviewed(joint).bolts.map(it => it.fitting) == [joint.fitting, own]
  set_fitting(edit joint, reviewed(joint).bolts[1], Fitting {})
  expect reviewed(joint).bolts.all(it => it.fitting == joint.fitting)
}

test "a hole that's drilled again doesn't bring back washers that its bolt has since given up" {
  (earlier, later) = (Fitting { head_washers: 4 }, Fitting { nut_washers: 2 })
  for choice in [later, Fitting {}] {
    // The strap loses its second hole by having it unticked, or by losing a row.
    for is_unticked in [true, false] {
      var joint = lap_joint()
      set_fitting(edit joint, reviewed(joint).bolts[1], earlier)
      if is_unticked {
        joint.plates[0].patterns[0].toggle(Spot { row: 1, line: 0 })
      } else {
        joint.plates[0].patterns[0].rows = 1
      }

      set_fitting(edit joint, reviewed(joint).bolts[1], choice)
      joint.plates[0].patterns[0].undrilled = []
      joint.plates[0].patterns[0].rows = 2
      expect reviewed(joint).bolts.map(it => it.fitting) == [joint.fitting, choice]
    }
  }
}

test "a plate that's moved back doesn't quietly overrule the washers that its bolt has since had" {
  var joint = lap_joint()
  set_fitting(edit joint, reviewed(joint).bolts[1], Fitting { head_washers: 4 })
  joint.plates[0].outline.across = 25
  set_fitting(edit joint, reviewed(joint).bolts[1], Fitting { head_washers: 1 })
  joint.plates[0].outline.across = 0
  expect reviewed(joint).bolts.map(it => reviewed(joint).is_faulty(it)) == [false, true]
}

test "washers that are entered for a bolt go to that bolt, and to no other" (
  seed: Int,
  place: u8,
  own: Fitting?,
) {
  (joint, shop) = made_up(seed)
  before = review(joint, shop)
  if not before.is_clear() { return }
  chosen = before.bolts[Int(place) % before.bolts.size]
  var changed = copy joint
  set_fitting(edit changed, chosen, own else joint.fitting)
  expect review(changed, shop).bolts.map(bolt => bolt.fitting)
    == before.bolts.map(bolt => if bolt.number == chosen.number {
      own else joint.fitting
    } else {
      bolt.fitting
    })
}

// Makes one edit, as the page does.
fn change(edit joint: Joint, make_change: fn(edit Joint)) { make_change(edit joint) }

// Three plates with three bolts through them. Any of them can be the base plate, or none.
fn sandwich(base: Int) -> Joint {
  outline = Outline { length: 800, width: 200 }
  patterns: List<Pattern> = [Pattern { along: 300, rows: 3 }]
  var plates = List.filled_by(3, i => Plate {
    id: if i == base { 0 } else { i + 1 },
    name: "",
    thickness: 8,
    outline,
    patterns,
  })

  if base == 3 {
    plates.push(Plate { id: 0, name: "", thickness: 8, outline: Outline { length: 50, width: 50 } })
  }

  Joint { mark: "S1", plates }
}

type Third = Int where 0 <= it <= 2
type Base = Int where 0 <= it <= 3

// A pitch is 70, so some of these take a hole to the next bolt.
table Shift | along: Offset | across: Offset {
  back      | 0             | 0
  between   | 35            | 0
  nearly_on | 65            | 0
  on_one    | 70            | 0
  back_one  | -70           | 0
  beside    | 0             | 25
  away      | 0             | 300
}

type Step =
  | give(bolt: Third, Fitting)
  | move(plate: Third, Shift)
  | turn(plate: Third)
  | remove_holes(plate: Third)
  | drill(plate: Third)
  | twin(plate: Third)

fn move(edit joint: Joint, id: Int, shift: Shift) {
  outline = Outline { length: 800, width: 200, along: shift.along, across: shift.across }
  change(edit joint, it => it = with_outline(it, id, outline))
}

// It takes two edits to turn a pattern end for end.
fn turn(edit joint: Joint, id: Int) {
  at = joint.position_of(id) else return
  was = copy joint.plates[at].patterns.first() else return
  length = was.pitch * (was.rows - 1)
  change(edit joint, it => it.plates[at].patterns[0].angle = 180 - was.angle)
  change(
    edit joint,
    it => it.plates[at].patterns[0].along += if was.angle == 0 { length } else { -length },
  )
}

fn remove_holes(edit joint: Joint, id: Int) {
  change(edit joint, it => if edit it.plate(id) is some(plate) { plate.patterns.clear() })
}

fn drill(edit joint: Joint, id: Int) {
  bolts = reviewed(joint).bolts
  change(edit joint, it => drill_for(edit it, id, bolts))
}

// Which of a plate's first three holes the bolt goes through.
fn row_in(bolt: Bolt, id: Int) -> Int? {
  hole = try bolt.plies.first_where(ply => ply.plate == id)?.hole
  if hole.pattern == 0 { hole.spot.row } else { none }
}

test "whatever is done to the other plates, a bolt has just what it was last given, and no other has" (
  base: Base,
  still: Third,
  steps: [Step; 12],
) {
  var joint = sandwich(base), given = List.filled(3, Fitting {})
  ids = joint.ids()
  for step in steps {
    match step {
      :give(row, fitting) => {
        bolt = reviewed(joint).bolts.first_where(it => row_in(it, ids[still]) == row)
          else panic("each hole has a bolt")
        change(edit joint, it => set_fitting(edit it, bolt, fitting))
        given[row] = fitting
      }
      :move(plate, shift) => if plate != still { move(edit joint, ids[plate], shift) }
      :turn(plate) => if plate != still { turn(edit joint, ids[plate]) }
      :remove_holes(plate) => if plate != still { remove_holes(edit joint, ids[plate]) }
      :drill(plate) => drill(edit joint, ids[plate])
      :twin(plate) => change(edit joint, it => add_twin(edit it, ids[plate]))
    }

    after = reviewed(joint)
    expect not after.findings.any(it => it.fault is :fittings_differ)
    for bolt in after.bolts {
      expect bolt.fitting
        == if row_in(bolt, ids[still]) is some(row) { given[row] } else { joint.fitting }
    }
  }
}
