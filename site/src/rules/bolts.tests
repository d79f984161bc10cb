import ./geometry { point }
import ./joint { Joint, Plate, Spot }
import ./samples { doubler, fitted, lap_joint }
import ./shop { typical_shop }
import ./stack { lay_out }

fn bolts_of(joint: Joint) -> List<Bolt> { find_bolts(lay_out(joint.plates), joint, typical_shop()) }

test "each bolt grips only the plates that lie over it" {
  var joint = lap_joint()
  joint.plates.push(doubler())
  bolts = bolts_of(joint)
  expect bolts.map(bolt => bolt.at) == [point(100, 0), point(170, 0)]
  expect bolts.map(bolt => bolt.grip) == [22, 30]
  expect bolts.map(bolt => bolt.choice?.length else 0) == [50, 60]
  expect bolts.map(bolt => (bolt.near_face(), bolt.far_face())) == [(22, 0), (22, -8)]
}

test "a plate that isn't drilled is still in the way" {
  var joint = lap_joint()
  joint.plates.push(Plate { ..doubler(), patterns: [] })
  second = bolts_of(joint)[1]
  expect second.grip == 30
  expect second.plies.map(ply => ply.hole is none) == [false, false, true]
}

test "a hole that's a little out belongs to the gusset's bolt, and one far out needs its own" {
  var joint = lap_joint()
  joint.plates[0].outline.along = 79.9
  expect bolts_of(joint).map(bolt => bolt.at) == [point(100, 0), point(170, 0)]
  joint.plates[0].outline.along = 80
  expect bolts_of(joint).size == 4
}

test "a bolt's own washers lengthen that bolt alone" {
  var joint = lap_joint()
  fitting = Fitting { head_washers: 2, nut_washers: 2 }
  joint.plates[0].patterns[0].fittings = [fitted(Spot { row: 1, line: 0 }, fitting)]
  expect bolts_of(joint).map(bolt => (bolt.washers(), bolt.choice?.length else 0))
    == [(1, 50), (4, 60)]
}

test "the joint's washers and direction go to every bolt that has none of its own" {
  var joint = Joint {
    ..lap_joint(),
    fitting: Fitting { nut_side: :far, head_washers: 3, nut_washers: 2 },
  }

  bare = Fitting { nut_washers: 0 }
  joint.plates[1].patterns[0].fittings = [fitted(Spot { row: 0, line: 0 }, bare)]
  expect bolts_of(joint).map(bolt => (bolt.fitting, bolt.choice?.length else 0))
    == [(bare, 45), (joint.fitting, 60)]
}

test "where a bolt's holes disagree about its washers, the nearest to the near side is shown" {
  var joint = lap_joint()
  for position, head_washers in [2, 4] {
    joint.plates[position].patterns[0].fittings = [
      fitted(Spot { row: 0, line: 0 }, Fitting { head_washers }),
    ]
  }

  expect bolts_of(joint).map(bolt => bolt.fitting.head_washers) == [2, 0]
}
