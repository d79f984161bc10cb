// What becomes of the bolts' own washers and directions as their patterns are reshaped. These tests
// know a bolt only by its place, as the detailer does.
import ./bolts { Bolt }
import ./drilling { drill_for }
import ./editing { add_twin, remove, remove_pattern, set_fitting }
import ./geometry { Outline, Point }
import ./joint { Fitting, Joint, Pattern, Plate, Spot }
import ./review { Review, review }
import ./shop { typical_shop }
import ./tracking { track_fittings }
import ./units { Offset }

fn reviewed(joint: Joint) -> Review { review(joint, typical_shop()) }

fn is_asked_about(bolt: Bolt, checked: Review) -> Bool {
  checked.findings.any(
    it => it.bolt == bolt.number and it.fault is :fittings_differ | :fitting_in_doubt
  )
}

type Count = Int where 1 <= it <= 3
type Index = Int where 0 <= it <= 2
type Pitches = Int where -1 <= it <= 1

// Every hole stays on a grid of half pitches, so two are either in one place or well apart.
type Edit =
  | rows(Count)
  | lines(Count)
  | along(Pitches)
  | across(Pitches)
  | nudge
  | turn
  | toggle(row: Index, line: Index)
  | remove_pattern
  | add_pattern(rows: Count)
  | drill
  | twin
  | remove_plate

fn apply(edit joint: Joint, id: Int, change: Edit) {
  at = joint.position_of(id) else return
  match change {
    :remove_pattern => if not joint.plates[at].patterns.is_empty() {
      remove_pattern(edit joint, id, 0)
    }
    :add_pattern(rows) => joint.plates[at].patterns.push(Pattern { along: 700, rows })
    :drill => drill_for(edit joint, id, reviewed(joint).bolts)
    :twin => add_twin(edit joint, id)
    :remove_plate => remove(edit joint, id)
    else => if edit joint.plates[at].patterns.first() is some(pattern) {
      match change {
        :rows(rows) => pattern.rows = rows
        :lines(lines) => pattern.set_lines(lines)
        :along(pitches) => pattern.along += Offset(70 * pitches)
        :across(pitches) => pattern.across += Offset(70 * pitches)
        :nudge => pattern.along += 35
        :turn => pattern.angle = 180 - pattern.angle
        :toggle(row, line) => pattern.toggle(Spot { row, line })
        else => {}
      }
    }
  }

  track_fittings(edit joint)
}

// A strap on a gusset. Each bolt that `is_given` picks has a fitting that no other has.
fn grid(rows: Count, lines: Count, is_given: [Bool]) -> Joint {
  patterns: List<Pattern> = [Pattern { along: 700, rows, lines }]
  gusset = Plate {
    id: 0,
    name: "",
    thickness: 8,
    outline: Outline { length: 1600, width: 1000 },
    patterns,
  }

  var joint = Joint { mark: "G1", plates: [Plate { ..gusset, id: 1 }, gusset] }
  for i, bolt in reviewed(joint).bolts {
    if not is_given[i] { continue }
    set_fitting(edit joint, bolt, Fitting { head_washers: 1 + i % 3, nut_washers: i / 3 })
    track_fittings(edit joint)
  }

  joint
}

// Most edits are made to one plate and then to the other.
table Plates | ids: List<Int> {
  gusset     | [0]
  strap      | [1]
  in_to_out  | [0, 1]
  out_to_in  | [1, 0]
}

type Step = change(Plates, Edit) | change_two(Plates, Edit, Edit) | keep_those_shown

fn is_whole(bolt: Bolt) -> Bool {
  bolt.plies.size >= 2 and bolt.plies.all(it => it.hole is not none)
}

// `known` has the fitting of each place where a bolt has stood ever since that was settled. The
// joint's own is settled in a clear joint, and lasts while the bolt has all of its holes and no
// fitting is in question, since one that's on its way from an empty place may arrive at any bolt.
fn expect_in_place(joint: Joint, edit known: Map<Point, Fitting>) {
  checked = reviewed(joint)
  has_question = checked.bolts.any(bolt => is_asked_about(bolt, checked))
  known.retain((at, fitting) => {
    bolt = checked.bolts.first_where(it => it.at == at) else return false
    fitting != joint.fitting or (is_whole(bolt) and not has_question)
  })

  for bolt in checked.bolts {
    if is_asked_about(bolt, checked) { continue }
    if known.get(bolt.at) is some(fitting) { expect bolt.fitting == fitting }
    if bolt.fitting != joint.fitting or checked.is_clear() { known[bolt.at] = bolt.fitting }
  }
}

test "unless the page asks, a fitting never leaves a bolt that stands in its place, or joins a whole one" (
  rows: Count,
  lines: Count,
  is_given: [Bool; 9],
  steps: [Step; 8],
) {
  var joint = grid(rows, lines, is_given), known = Map<Point, Fitting>()
  expect_in_place(joint, edit known)
  for step in steps {
    (plates, changes): (Plates, List<Edit>) = match step {
      :change(plates, change) => (plates, [change])
      :change_two(plates, first, second) => (plates, [first, second])
      :keep_those_shown => {
        checked = reviewed(joint)
        for bolt in checked.bolts.filter(bolt => is_asked_about(bolt, checked)) {
          set_fitting(edit joint, bolt, bolt.fitting)
          known[bolt.at] = bolt.fitting
        }

        track_fittings(edit joint)
        expect_in_place(joint, edit known)
        continue
      }
    }

    for id in plates.ids {
      for change in changes {
        apply(edit joint, id, change)
        expect_in_place(joint, edit known)
      }
    }
  }
}

// These take holes out or put them back, and move none. One line is left where the middle one was.
type Cut = rows(Count) | one_line | toggle(row: Index, line: Index) | remove_pattern | remove_plate

test "once a bolt's last hole is removed, no later edit gives any bolt its fitting" (
  rows: Count,
  has_three_lines: Bool,
  cuts: [(Plates, Cut); 3],
  later: [(Plates, Edit); 4],
) {
  var joint = grid(rows, if has_three_lines { 3 } else { 1 }, [true; 9]), gone = Set<Fitting>()
  first = reviewed(joint).bolts
  for (plates, cut) in cuts {
    for id in plates.ids {
      apply(edit joint, id, match cut {
        :rows(count) => :rows(count)
        :one_line => :lines(1)
        :toggle(row, line) => :toggle(row, line)
        :remove_pattern => :remove_pattern
        :remove_plate => :remove_plate
      })

      bolts = reviewed(joint).bolts
      for bolt in first {
        if not bolts.any(it => it.at == bolt.at) { gone.add(bolt.fitting) }
      }

      expect not bolts.any(it => gone.has(it.fitting))
    }
  }

  for (plates, change) in later {
    for id in plates.ids {
      apply(edit joint, id, change)
      expect not reviewed(joint).bolts.any(it => gone.has(it.fitting))
    }
  }
}
