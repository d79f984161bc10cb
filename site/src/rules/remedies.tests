import ./examples { chord_splice, truss_node }
import ./issues { issues_of }
import ./joint { Obstruction, Side, Spot }
import ./samples { fitted, lap_joint, reviewed }
import ./shop { typical_shop }

fn remedies(joint: Joint) -> List<Remedy> {
  before = reviewed(joint)
  issues_of(before.findings).filter_map(issue => remedy_for(issue, joint, before, typical_shop()))
}

test "the truss node's three remedies clear it" {
  var joint = truss_node("N4")
  expect remedies(joint).map(it => it.label)
    == ["Turn the bolts round", "Move the plate 3 mm", "Drill the hole"]
  for _ in 0..3 { joint = remedies(joint)[0].joint }
  expect reviewed(joint).is_clear()
}

test "a packer fills the gap on either side, and adds to the grip" {
  for is_reversed in [false, true] {
    var joint = chord_splice("S1")
    if is_reversed { joint.plates.reverse() }
    [remedy] = remedies(joint) else panic("there's one issue")
    expect remedy.label == "Add a 5 mm packer"
    after = reviewed(remedy.joint)
    expect after.is_clear() and after.bolts.size == 12
    expect after.bolts.all(bolt => bolt.grip == 49)
  }
}

test "turning a bolt isn't offered if it then couldn't go in" {
  outline = Outline { length: 40, width: 40, along: 80 }
  var joint = Joint {
    ..lap_joint(),
    obstructions: [Obstruction { id: 9, name: "", outline, gap: 72.5 }],
  }

  expect remedies(joint).size == 1
  joint.obstructions[0].gap = 72.4
  expect remedies(joint).is_empty()
}

test "moving a plate isn't offered if that would put its other holes out" {
  var joint = lap_joint()
  joint.plates[0].patterns[0].pitch = 75
  expect not reviewed(joint).is_clear()
  expect remedies(joint).is_empty()
}

test "a bolt with two sets of washers can keep the one that's shown" {
  var joint = lap_joint()
  for position, head_washers in [2, 4] {
    joint.plates[position].patterns[0].fittings = [
      fitted(Spot { row: 1, line: 0 }, Fitting { head_washers }),
    ]
  }

  [remedy] = remedies(joint) else panic("there's one issue")
  after = reviewed(remedy.joint)
  expect remedy.label == "Keep those shown" and after.is_clear()
  expect after.bolts.map(bolt => bolt.fitting.head_washers) == [0, 2]
}

// The lap joint with flanges that stop a wrench, but not a bolt, over some of its two bolts.
fn under_flanges(near: [Int], far: [Int], nut_sides: [Side]) -> Joint {
  var joint = lap_joint()
  for (side, covered) in [(Side.near, near), (Side.far, far)] {
    (first, last) = (covered.first() else continue, covered.last() else continue)
    outline = Outline {
      length: Mm(40 + 70 * (last - first)),
      width: 40,
      along: Mm(10 + 70 * first),
    }

    joint.obstructions.push(Obstruction { id: joint.free_id(), name: "", outline, side, gap: 100 })
  }

  for i, bolt in reviewed(joint).bolts {
    set_fitting(edit joint, bolt, Fitting { nut_side: nut_sides[i] })
  }

  joint
}

test "turning a bolt isn't offered if it would then have its neighbour's fault" {
  joint = under_flanges([1], [1, 2], [:near, :far])
  before = reviewed(joint)
  first = issues_of(before.findings)[0]
  expect first.bolts == [1] and remedy_for(first, joint, before, typical_shop()) is none
}

test "turning is offered just when each of the issue's bolts can be reached from its other side" {
  choices: List<List<Int>> = [[], [1], [2], [1, 2]]
  (near, far) = (choices[each(0..4)], choices[each(0..4)])
  sides = [each(Side.near, Side.far), each(Side.near, Side.far)]
  joint = under_flanges(near, far, sides)
  before = reviewed(joint)
  for issue in issues_of(before.findings) {
    is_open = issue.bolts.all(bolt => not (near.has(bolt) and far.has(bolt)))
    expect (remedy_for(issue, joint, before, typical_shop()) is not none) == is_open
  }
}
