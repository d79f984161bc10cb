import ./bolts { find_bolts }
import ./geometry { Outline }
import ./joint { Joint, Obstruction }
import ./samples { doubler, lap_joint }
import ./shop { typical_shop }
import ./stack { lay_out, solids_of }

// The figures and limits of one kind for the first bolt, which is at x = 100.
fn read(joint: Joint, check: Check) -> List<(Mm, Mm)> {
  layers = lay_out(joint.plates)
  bolts = find_bolts(layers, joint, typical_shop())
  readings = readings_of(bolts[0], bolts, solids_of(joint, layers), typical_shop())
  readings.filter(it => it.check == check).map(it => (it.measured, it.limit))
}

const overhang = Obstruction { id: 9, name: "", outline: Outline { length: 95, width: 50 } }

test "each ply's hole is measured in its own plate" {
  var joint = lap_joint()
  joint.plates[0].outline.across = 3
  joint.plates[0].outline.along = 64
  expect read(joint, :alignment) == [(5, 1), (0, 1)]
  expect read(joint, :end_distance) == [(40, 34), (100, 34)]
  expect read(joint, :edge_distance) == [(40, 26), (100, 26)]
  expect read(joint, :spacing) == [(70, 50)]
}

test "a figure on its limit passes" {
  reading = Reading { check: :spacing, subject: :next_bolt, measured: 50, limit: 50 }
  expect reading.passes() and not Reading { ..reading, measured: 49.9 }.passes()
  offset = Reading { ..reading, check: :alignment }
  expect offset.passes() and not Reading { ..offset, measured: 50.1 }.passes()
}

test "the wrench needs its whole length over the nut's face" {
  // The strap's face is 10 mm from the gusset's, and the wrench is 160 mm long.
  var joint = Joint { ..lap_joint(), obstructions: [Obstruction { ..overhang, gap: 169.9 }] }
  expect read(joint, :wrench) == [(5, 27)]
  joint.obstructions[0].gap = 170
  expect read(joint, :wrench) == []
}

test "the head's side needs room for the spanner, and for the whole bolt to go in" {
  // The bolt is 50 mm long under a 12.5 mm head.
  var joint = Joint {
    ..lap_joint(),
    obstructions: [Obstruction { ..overhang, side: :far, gap: 12.4 }],
  }

  expect (read(joint, :wrench), read(joint, :spanner)) == ([], [(5, 23)])
  joint.obstructions[0].gap = 62.4
  expect (read(joint, :spanner), read(joint, :entry)) == ([], [(5, 18.5)])
  joint.obstructions[0].gap = 62.5
  expect read(joint, :entry) == []
}

test "turning a bolt round takes the wrench to the other side" {
  var joint = Joint {
    ..lap_joint(),
    obstructions: [Obstruction { ..overhang, side: :far, gap: 100 }],
  }

  expect read(joint, :wrench) == []
  joint.fitting.nut_side = :far
  expect read(joint, :wrench) == [(5, 27)]
}

test "a leg, or the edge of a plate that the bolt misses, is in a tool's way too" {
  var joint = lap_joint()
  joint.plates[0].section = :angle_left
  joint.plates.push(doubler())
  expect read(joint, :wrench) == [(30, 27)]
  expect read(joint, :spanner) == [(35, 23)]
}

test "steel that's level with the plies has to clear the shank" {
  joint = Joint { ..lap_joint(), obstructions: [Obstruction { ..overhang, depth: 10 }] }
  expect (read(joint, :wrench), read(joint, :shank)) == ([], [(5, 11)])
}
