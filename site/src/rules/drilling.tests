import ./examples { truss_node }
import ./joint { Spot }
import ./review { review }
import ./samples { lap_joint, reviewed }
import ./shop { BoltSize }
import ./workshop { made_up }

test "drilling uses a plate's own pattern where it can" {
  var joint = truss_node("N4")
  drill_for(edit joint, 0, reviewed(joint).bolts)
  expect joint.plates[4].patterns.map(it => it.undrilled.size) == [0, 0, 0, 0]
}

test "a gusset that's drilled to match lines up with a member at any angle" (
  angle: Angle,
  turn: Angle,
) {
  var joint = lap_joint()
  joint.plates[0].outline.angle = angle
  joint.plates[1].outline = Outline { length: 600, width: 600, along: -300, angle: turn }
  joint.plates[1].patterns.clear()
  drill_for(edit joint, 0, reviewed(joint).bolts)
  expect reviewed(joint).findings == []
  expect reviewed(joint).bolts.size == 2
}

test "drilling leaves out the holes that would miss the plate" {
  var joint = lap_joint()
  joint.plates[0].outline.along = 130
  joint.plates[0].patterns.clear()
  drill_for(edit joint, 1, reviewed(joint).bolts)
  undrilled: List<Spot> = [Spot { row: 0, line: 0 }]
  expect joint.plates[0].patterns == [Pattern { along: -30, rows: 2, undrilled }]
}

test "a hole that was left out for one of another size is drilled at that size" {
  var joint = lap_joint()
  joint.plates[0].patterns[0].undrilled = [Spot { row: 1, line: 0 }]
  joint.plates[0].patterns.push(Pattern { size: :m16, along: 110 })
  joint.plates[1].patterns.clear()
  drill_for(edit joint, 0, reviewed(joint).bolts)
  expect reviewed(joint).bolts.map(bolt => bolt.size) == [:m20, :m16]
  expect reviewed(joint).findings == []
}

test "a plate that loses its holes is drilled for just its bolts, whatever spots were left out" (
  seed: Int,
  place: u8,
  size: BoltSize,
) {
  (sound, shop) = made_up(seed)
  before = review(sound, shop)
  if not before.is_clear() { return }
  var joint = copy sound
  chosen = Int(place) % joint.plates.size
  for i, plate in sound.plates {
    unused = plate.patterns.map(it => Pattern { ..it, size, undrilled: it.spots() })
    joint.plates[i].patterns = if i == chosen { unused } else { unused + plate.patterns }
  }

  (id, bolts) = (sound.plates[chosen].id, review(joint, shop).bolts)
  drill_for(edit joint, id, bolts)
  drilled = review(joint, shop).layers[chosen].holes
  expect drilled.size == before.layers[chosen].holes.size
  for bolt in bolts.filter(bolt => bolt.plies.any(ply => ply.plate == id)) {
    expect drilled.any(hole => hole.size == bolt.size and distance(hole.at, bolt.at) <= 0.2)
  }
}
