import ./edits { change_plate }
import ./joint { Fitting, Pattern, Spot, is_well_formed }
import ./review { review }
import ./samples { lap_joint, reviewed }
import ./tracking { set_fitting }
import ./workshop { made_up }

test "a twin goes on the other side, and the base plate can't be removed" {
  var joint = lap_joint()
  add_twin(edit joint, 1)
  add_twin(edit joint, 2)
  expect joint.plates.map(it => it.id) == [3, 1, 0, 2]
  remove(edit joint, 0)
  remove(edit joint, 1)
  add_obstruction(edit joint)
  expect joint.ids() == [3, 0, 2, 1]
}

test "a joint needs its base plate, distinct ids and a limited size" {
  joint = lap_joint()
  (strap, gusset) = (joint.plates[0], joint.plates[1])
  expect is_well_formed(joint)
  expect not is_well_formed(Joint { ..joint, plates: [strap] })
  expect not is_well_formed(Joint { ..joint, plates: [strap, strap, gusset] })
  patterns = List.filled(8, Pattern { along: 0, rows: 10, lines: 10 })
  expect is_well_formed(Joint { ..joint, plates: [Plate { ..gusset, patterns }] })
  expect not is_well_formed(Joint { ..joint, plates: [strap, Plate { ..gusset, patterns }] })
}

test "a bolt keeps its own fitting when a plate is removed, until that's cleared" {
  var joint = lap_joint()
  add_twin(edit joint, 1)
  own = Fitting { nut_side: :far }
  set_fitting(edit joint, reviewed(joint).bolts[1], own)
  remove(edit joint, 1)
  expect reviewed(joint).bolts.map(it => it.fitting) == [joint.fitting, own]
  set_fitting(edit joint, reviewed(joint).bolts[1], Fitting {})
  expect reviewed(joint).bolts.all(it => it.fitting == joint.fitting)
}

test "a hole that's drilled again doesn't bring back washers that its bolt has since given up" {
  (earlier, later) = (Fitting { head_washers: 4 }, Fitting { nut_washers: 2 })
  for choice in [later, Fitting {}] {
    // The strap loses its second hole by having it unticked, or by losing a row.
    for is_unticked in [true, false] {
      var joint = lap_joint()
      set_fitting(edit joint, reviewed(joint).bolts[1], earlier)
      if is_unticked {
        joint.plates[0].patterns[0].toggle(Spot { row: 1, line: 0 })
      } else {
        joint.plates[0].patterns[0].rows = 1
      }

      set_fitting(edit joint, reviewed(joint).bolts[1], choice)
      joint.plates[0].patterns[0].undrilled = []
      joint.plates[0].patterns[0].rows = 2
      expect reviewed(joint).bolts.map(it => it.fitting) == [joint.fitting, choice]
    }
  }
}

test "a plate that's moved back doesn't overrule the washers that its bolt has since had" {
  var joint = lap_joint()
  set_fitting(edit joint, reviewed(joint).bolts[1], Fitting { head_washers: 4 })
  change_plate(edit joint, 1, it => it.outline.across = 25)
  set_fitting(edit joint, reviewed(joint).bolts[1], Fitting { head_washers: 1 })
  change_plate(edit joint, 1, it => it.outline.across = 0)
  expect reviewed(joint).bolts.map(it => it.fitting.head_washers) == [0, 1]
  expect reviewed(joint).is_clear()
}

test "washers that are entered for a bolt go to that bolt, and to no other" (
  seed: Int,
  place: u8,
  own: Fitting?,
) {
  (joint, shop) = made_up(seed)
  before = review(joint, shop)
  if not before.is_clear() { return }
  chosen = before.bolts[Int(place) % before.bolts.size]
  var changed = copy joint
  set_fitting(edit changed, chosen, own else joint.fitting)
  expect review(changed, shop).bolts.map(bolt => bolt.fitting)
    == before.bolts.map(bolt => if bolt.number == chosen.number {
      own else joint.fitting
    } else {
      bolt.fitting
    })
}
