import ./examples { blank_joint, chord_splice, truss_node }
import ./geometry { Outline }
import ./joint { Obstruction, Pattern, Plate, Spot }
import ./model { verdict_of, verdict_on }
import ./samples { doubler, lap_joint, pair, reviewed }
import ./shop { typical_shop }
import ./units { Thickness }
import ./workshop { made_up }

fn findings(joint: Joint) -> List<Finding> { reviewed(joint).findings }

fn faults(joint: Joint) -> List<Fault> { findings(joint).map(finding => finding.fault) }

test "a sound joint is clear" {
  var joint = lap_joint()
  expect findings(joint) == []
  joint.plates.push(doubler())
  expect findings(joint) == []
}

test "a hole that's missing from any layer is found" {
  for layer in 0..3 {
    var joint = lap_joint()
    joint.plates.push(doubler())
    edit plate = joint.plates[layer]
    plate.patterns[0].undrilled = [Spot { row: plate.patterns[0].rows - 1, line: 0 }]
    expected = Finding { fault: :missing_hole(plate.id), bolt: 2 }
    expect findings(joint) == [expected]
  }
}

test "a hole may be out by the tolerance, and no more" {
  var joint = lap_joint()
  joint.plates.push(doubler())
  joint.plates[2].outline.across = 1
  expect findings(joint) == []
  joint.plates[2].outline.across = 1.1
  reading = Reading { check: :alignment, subject: :part(2), measured: 1.1, limit: 1 }
  expect findings(joint) == [Finding { fault: :out_of_limits(reading), bolt: 2 }]
}

test "a hole for another size of bolt is found" {
  var joint = lap_joint()
  joint.plates[0].patterns[0].size = :m24
  expect faults(joint) == [:wrong_size(1, :m24), :wrong_size(1, :m24)]
}

test "a hole needs a second plate, and has to be on its own plate, once" {
  var joint = lap_joint()
  joint.plates[0].patterns.push(Pattern { along: 300 })
  expect faults(joint) == [:single_ply]
  joint.plates[0].patterns[1].along = 401
  expect faults(joint) == [:stray_hole(1, false)]
  joint.plates[0].patterns[1].along = 40
  expect faults(joint) == [:stray_hole(1, true)]
}

test "a plate that's lifted off its neighbour leaves a gap" {
  var joint = lap_joint()
  joint.plates.push(doubler())
  joint.plates.push(Plate { ..joint.plates[0], id: 3 })
  expect findings(joint).has(Finding { fault: :gap(0, 3, 8), bolt: 1 })
  expect findings(joint).count(finding => finding.fault is :gap(..)) == 1
}

test "a grip that's too long for the stock is found" {
  var joint = lap_joint()
  joint.plates[0].thickness = 102
  expect findings(joint) == []
  joint.plates[0].thickness = 102.1
  expect faults(joint) == [:no_length(:m20, 140.1), :no_length(:m20, 140.1)]
}

test "a plate with no bolts is found, and so is a joint with none" {
  var joint = lap_joint()
  joint.plates.push(Plate { ..doubler(), outline: Outline { length: 50, width: 50 }, patterns: [] })
  expect faults(joint) == [:unbolted(2)]
  for edit plate in joint.plates { plate.patterns.clear() }
  expect faults(joint) == [:no_bolts]
  expect faults(Joint { ..joint, plates: [] }) == [:no_bolts]
}

test "a plate can't run through an obstruction, but obstructions can overlap" {
  block = Obstruction { id: 8, name: "", outline: Outline { length: 20, width: 20, along: 300 } }
  var joint = Joint { ..lap_joint(), obstructions: [block] }
  expect faults(joint) == [:clash(:part(1), :part(8))]
  joint.obstructions = [Obstruction { ..block, gap: 10 }, Obstruction { ..block, id: 9, gap: 10 }]
  expect faults(joint) == []
}

test "lax tables don't pass a hole that breaks out, or a bolt that can't go through" {
  var shop = Shop { ..typical_shop(), tolerance: 10 }
  shop.m20.edge_distance = 1
  var joint = lap_joint()
  joint.plates[0].outline.width = 22
  expect review(joint, shop).is_clear()
  joint.plates[0].outline.width = 21.8
  expect not review(joint, shop).is_clear()
  joint = lap_joint()
  joint.plates[0].outline.across = 1.1
  expect not review(joint, shop).is_clear()
}

test "lax tables don't pass a washer that can't lie flat" {
  // The socket's radius has been entered for its diameter, and a leg is inside the washer's 18.5
  // mm.
  var shop = typical_shop()
  shop.m20.socket_diameter = 27
  var joint = lap_joint()
  joint.plates[0].section = :angle_left
  joint.plates[0].outline.width = 57
  expect review(joint, shop).is_clear()
  joint.plates[0].outline.width = 56.8
  expect not review(joint, shop).is_clear()
}

test "lax tables don't pass two bolts whose washers overlap" {
  var shop = typical_shop()
  (shop.m20.spacing, shop.m20.socket_diameter, shop.m20.spanner_diameter) = (1, 1, 1)
  var joint = lap_joint()
  for edit plate in joint.plates { plate.patterns[0].pitch = 37 }
  expect review(joint, shop).is_clear()
  for edit plate in joint.plates { plate.patterns[0].pitch = 36.9 }
  expect not review(joint, shop).is_clear()
}

test "the examples get the plain model's verdict" {
  for joint in [truss_node("N4"), chord_splice("S1"), blank_joint("J1"), lap_joint()] {
    expect verdict_on(joint, typical_shop()) == verdict_of(reviewed(joint))
  }
}

test "a made-up joint gets the plain model's bolts and faults" (seed: Int) {
  (joint, shop) = made_up(seed)
  if verdict_on(joint, shop) is some(expected) {
    expect verdict_of(review(joint, shop)) == expected
  }
}

test "a thousand made-up joints agree with the model, and have many of every verdict" {
  set_time_limit(120s)
  var verdicts = List<List<Text>>()
  for seed in 0..1000 {
    (joint, shop) = made_up(seed)
    expected = verdict_on(joint, shop) else continue
    checked = review(joint, shop)
    expect verdict_of(checked) == expected
    expect checked.is_clear() == expected.faults.is_empty()
    verdicts.push(expected.faults)
  }

  expect verdicts.size >= 980 and verdicts.count(found => found.is_empty()) >= 150
  kinds = [
    "missing", "size", "alignment", "end_distance", "edge_distance", "spacing", "wrench", "spanner",
    "entry", "shank", "gap", "single", "length", "stray", "unbolted", "clash", "leg", "fittings",
    "doubt", "loose", "overlong",
  ]
  for kind in kinds {
    expect verdicts.count(found => found.any(fault => fault.contains(kind))) >= 10
  }
}

// The pair with one length for each size, and Strap B this thick.
fn ticked_pair(thickness: Thickness) -> Joint {
  var joint = Joint { ..pair(), has_one_length: true }
  joint.plates[1].thickness = thickness
  joint
}

// The lengths and the packing of a bolt in Strap A and of one in Strap B.
fn choices(joint: Joint, shop: Shop) -> List<(Int, Int)?> {
  review(joint, shop).bolts[..2]
    .map(bolt => bolt.choice.map(it => (it.length.to_int(:down), it.packing)))
}

test "a bolt that goes up is packed just as far as its nut needs" {
  // Strap A's bolts take up 25 mm with their washer, and have 36 mm of thread.
  var shop = typical_shop()
  expect choices(ticked_pair(20), shop) == [some((60, 0)), some((60, 0))]
  expect choices(ticked_pair(25), shop) == [some((65, 2)), some((65, 0))]
  expect findings(ticked_pair(25)) == []
  shop.m20.thread = 37
  expect choices(ticked_pair(25), shop) == [some((65, 1)), some((65, 0))]
}

test "the joint is held if the shop's packing can't keep a longer bolt's nut on its thread" {
  var shop = typical_shop()
  joint = ticked_pair(30)
  expect choices(joint, shop) == [some((70, 0)), some((70, 0))]
  expect findings(joint) == [1, 3].map(bolt => Finding { fault: :too_long(:m20, 70), bolt })
  expect findings(Joint { ..joint, has_one_length: false }) == []
  shop.most_packing = 3
  expect choices(joint, shop) == [some((70, 3)), some((70, 0))] and review(joint, shop).is_clear()
  shop.m20.thread = 35.9
  expect not review(joint, shop).is_clear()
}

test "the joint is held if the packing that a longer bolt's nut needs would leave too little thread showing" {
  // Past one washer a 55 has 27 mm to spare, and past two it has 21, where it needs 23 to 26.
  var shop = typical_shop()
  (shop.m20.washer, shop.m20.thread, shop.m20.stock) = (6, 26, [51, 55])
  joint = ticked_pair(14)
  expect choices(joint, shop) == [some((55, 0)), some((55, 0))]
  expect review(joint, shop).findings.map(it => it.fault) == [:too_long(:m20, 55); 2]
}

test "a bolt that nothing in stock fits neither takes the others' length nor sets it" {
  expect choices(ticked_pair(150), typical_shop()) == [some((50, 0)), none]
  var shop = typical_shop()
  shop.m20.stock = [140]
  expect choices(ticked_pair(100), shop) == [none, some((140, 0))]
  expect review(ticked_pair(100), shop).findings.map(it => it.fault) == [:no_length(:m20, 48); 2]
}

test "the way in is checked for the longer bolt" {
  // With its head, a 50 stands 62.5 mm off the gusset's far face, and a 55 stands 67.5.
  outline = Outline { length: 200, width: 60, along: 50, across: 100 }
  block = Obstruction { id: 3, name: "Purlin", outline, side: :far, gap: 65 }
  expect findings(Joint { ..pair(), obstructions: [block] }) == []
  expect verdict_of(
    review(Joint { ..ticked_pair(15), obstructions: [block] }, typical_shop())
  ).faults == ["B1 entry 3", "B3 entry 3"]
}
