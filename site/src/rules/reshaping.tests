// What becomes of the bolts' own washers and directions as their patterns are reshaped. These tests
// know a bolt only by its place, as the detailer does.
import ./bolts { Bolt }
import ./editing { remove, remove_pattern }
import ./edits {
  change, change_pattern, change_plate, drill, give, has_question, is_asked_about, twin,
}
import ./geometry { Outline, Point }
import ./joint { Fitting, Joint, Pattern, Plate, Spot }
import ./samples { reviewed }
import ./tracking { edited, set_fitting, set_lines }
import ./units { Offset }

type Count = Int where 1 <= it <= 3
type Index = Int where 0 <= it <= 2
type Pitches = Int where -1 <= it <= 1

// Every hole stays on a grid of half pitches, so two are either in one place or well apart.
type Edit =
  | rows(Count)
  | lines(Count)
  | along(Pitches)
  | across(Pitches)
  | nudge
  | turn
  | toggle(row: Index, line: Index)
  | remove_pattern
  | add_pattern(rows: Count)
  | drill
  | twin
  | remove_plate

fn apply(edit joint: Joint, id: Int, chosen: Edit) {
  has_pattern = not (joint.plate(id)?.patterns.is_empty() else return)
  match chosen {
    :rows(rows) => change_pattern(edit joint, id, it => it.rows = rows)
    :lines(lines) => change_pattern(edit joint, id, it => set_lines(edit it, lines))
    :along(pitches) => change_pattern(edit joint, id, it => it.along += Offset(70 * pitches))
    :across(pitches) => change_pattern(edit joint, id, it => it.across += Offset(70 * pitches))
    :nudge => change_pattern(edit joint, id, it => it.along += 35)
    :turn => change_pattern(edit joint, id, it => it.angle = 180 - it.angle)
    :toggle(row, line) => change_pattern(edit joint, id, it => it.toggle(Spot { row, line }))
    :remove_pattern => change(edit joint, it => if has_pattern { remove_pattern(edit it, id, 0) })
    :add_pattern(rows) =>
      change_plate(edit joint, id, it => it.patterns.push(Pattern { along: 700, rows }))
    :drill => drill(edit joint, id)
    :twin => twin(edit joint, id)
    :remove_plate => change(edit joint, it => remove(edit it, id))
  }
}

// A strap on a gusset. Each bolt that `is_given` picks has a fitting that no other has.
fn grid(rows: Count, lines: Count, is_given: [Bool]) -> Joint {
  patterns: List<Pattern> = [Pattern { along: 700, rows, lines }]
  gusset = Plate {
    id: 0,
    name: "",
    thickness: 8,
    outline: Outline { length: 1600, width: 1000 },
    patterns,
  }

  var joint = Joint { mark: "G1", plates: [Plate { ..gusset, id: 1 }, gusset] }
  for i in 0..rows * lines {
    if is_given[i] {
      give(edit joint, i + 1, Fitting { head_washers: 1 + i % 3, nut_washers: i / 3 })
    }
  }

  joint
}

// Most edits are made to one plate and then to the other.
table Plates | ids: List<Int> {
  gusset     | [0]
  strap      | [1]
  in_to_out  | [0, 1]
  out_to_in  | [1, 0]
}

type Step = change(Plates, Edit) | change_two(Plates, Edit, Edit) | keep_those_shown

fn is_whole(bolt: Bolt) -> Bool {
  bolt.plies.size >= 2 and bolt.plies.all(it => it.hole is not none)
}

// `known` has the fitting of each place where a bolt has stood ever since that was settled. The
// joint's own is settled in a clear joint, and lasts while the bolt has all of its holes and no
// fitting is in question, since one that's on its way from an empty place may arrive at any bolt.
fn expect_in_place(joint: Joint, edit known: Map<Point, Fitting>) {
  checked = reviewed(joint)
  is_settled = not has_question(checked)
  known.retain((at, fitting) => {
    bolt = checked.bolts.first_where(it => it.at == at) else return false
    fitting != joint.fitting or (is_whole(bolt) and is_settled)
  })

  for bolt in checked.bolts {
    if is_asked_about(bolt, checked) { continue }
    if known.get(bolt.at) is some(fitting) { expect bolt.fitting == fitting }
    if bolt.fitting != joint.fitting or checked.is_clear() { known[bolt.at] = bolt.fitting }
  }
}

test "unless the page asks, a fitting never leaves a bolt that stands in its place, or joins a whole one" (
  rows: Count,
  lines: Count,
  is_given: [Bool; 9],
  steps: [Step; 8],
) {
  var joint = grid(rows, lines, is_given), known = Map<Point, Fitting>()
  expect_in_place(joint, edit known)
  for step in steps {
    (plates, changes): (Plates, List<Edit>) = match step {
      :change(plates, only) => (plates, [only])
      :change_two(plates, first, second) => (plates, [first, second])
      :keep_those_shown => {
        checked = reviewed(joint)
        asked = checked.bolts.filter(bolt => is_asked_about(bolt, checked))
        change(edit joint, it => for bolt in asked { set_fitting(edit it, bolt, bolt.fitting) })
        for bolt in asked { known[bolt.at] = bolt.fitting }
        expect_in_place(joint, edit known)
        continue
      }
    }

    for id in plates.ids {
      for chosen in changes {
        apply(edit joint, id, chosen)
        expect_in_place(joint, edit known)
      }
    }
  }
}

// These take holes out or put them back, and move none. One line is left where the middle one was.
type Cut = rows(Count) | one_line | toggle(row: Index, line: Index) | remove_pattern | remove_plate

test "once a bolt's last hole is removed, no later edit gives any bolt its fitting" (
  rows: Count,
  has_three_lines: Bool,
  cuts: [(Plates, Cut); 3],
  later: [(Plates, Edit); 4],
) {
  var joint = grid(rows, if has_three_lines { 3 } else { 1 }, [true; 9]), gone = Set<Fitting>()
  first = reviewed(joint).bolts
  for (plates, cut) in cuts {
    for id in plates.ids {
      apply(edit joint, id, match cut {
        :rows(count) => :rows(count)
        :one_line => :lines(1)
        :toggle(row, line) => :toggle(row, line)
        :remove_pattern => :remove_pattern
        :remove_plate => :remove_plate
      })

      bolts = reviewed(joint).bolts
      for bolt in first {
        if not bolts.any(it => it.at == bolt.at) { gone.add(bolt.fitting) }
      }

      expect not bolts.any(it => gone.has(it.fitting))
    }
  }

  for (plates, chosen) in later {
    for id in plates.ids {
      apply(edit joint, id, chosen)
      expect not reviewed(joint).bolts.any(it => gone.has(it.fitting))
    }
  }
}

test "after any run of edits, ticking one length for each size changes nothing else" (
  rows: Count,
  lines: Count,
  is_given: [Bool; 9],
  steps: [(Plates, Edit); 8],
) {
  expect_only_ticked(grid(rows, lines, is_given), steps)
}

test "the tick leaves alone a fitting that any other edit would move to another bolt" {
  expect_only_ticked(grid(2, 2, [true, false, false, true]), [
    (:strap, :nudge), (:in_to_out, :turn), (:out_to_in, :nudge),
  ])
}

fn expect_only_ticked(take joint: Joint, steps: [(Plates, Edit)]) {
  for (plates, chosen) in steps {
    for id in plates.ids {
      apply(edit joint, id, chosen)
      expect edited(joint, it => it.has_one_length = true)
        == Joint { ..joint, has_one_length: true }
    }
  }
}
