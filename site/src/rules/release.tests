import ./geometry { Outline }
import ./joint { Fitting, Obstruction, Pattern, Plate, Spot, is_well_formed }
import ./issues { explain, issues_of }
import ./model { verdict_on }
import ./remedies { remedy_for }
import ./review { Fault }
import ./samples { lap_joint, signature }
import ./shop { BoltSize, WasherCount, typical_shop }
import ./units { Angle, Mm }
import ./workshop { made_up }

test "a clear joint is released once" {
  (joint, shop) = (lap_joint(), typical_shop())
  var releases = Releases {}
  expect sheet_for(joint, shop, releases, []).status == :ready
  expect releases.sign(joint, shop, [], signature())
  expect sheet_for(joint, shop, releases, []).status == :released
  expect not releases.sign(joint, shop, [], signature())
  expect releases.signatures.size == 1
}

test "a change to the joint or to the share of spares needs a new release" {
  (joint, shop) = (lap_joint(), typical_shop())
  var releases = Releases {}
  expect releases.sign(joint, shop, [], signature())
  expect sheet_for(Joint { ..joint, grade: :g10_9 }, shop, releases, []).status == :ready
  expect sheet_for(joint, Shop { ..shop, spare_percent: 10 }, releases, []).status == :ready
}

test "a missing hole blocks release, even if a file says that it was signed" {
  var joint = lap_joint()
  joint.plates[1].patterns[0].undrilled = [Spot { row: 0, line: 0 }]
  shop = typical_shop()
  var releases = Releases {}
  expect not releases.sign(joint, shop, [], signature())
  forged = Releases { signatures: [signature()], latest: Checked { joint, shop } }
  expect sheet_for(joint, shop, forged, []).status == :held
}

test "a release takes both a signature and a record of what was signed" {
  (joint, shop) = (lap_joint(), typical_shop())
  for partial in [
    Releases { latest: Checked { joint, shop } },
    Releases { signatures: [signature()] },
  ] {
    var releases = copy partial
    expect sheet_for(joint, shop, releases, []).status == :ready
    expect releases.sign(joint, shop, [], signature())
    expect releases.latest == Checked { joint, shop }
    expect sheet_for(joint, shop, releases, []).status == :released
  }
}

test "a new revision takes the stamp off the one before" {
  (first, shop) = (lap_joint(), typical_shop())
  second = Joint { ..first, grade: :g10_9 }
  var releases = Releases {}
  expect releases.sign(first, shop, [], signature())
    and releases.sign(second, shop, [], signature())
  expect [first, second].map(joint => sheet_for(joint, shop, releases, []).status)
    == [:ready, :released]
}

fn status_under(joint: Joint, then: Shop, change: fn(edit Shop)) -> Status {
  var releases = Releases {}, today = copy then
  expect releases.sign(joint, then, [], signature())
  change(edit today)
  sheet_for(joint, today, releases, []).status
}

test "the stamp outlasts a change to the tables that leaves the joint's papers as they were" {
  (joint, shop) = (lap_joint(), typical_shop())
  expect status_under(joint, shop, it => it.m30.stock = []) == :released
  expect status_under(joint, shop, it => it.m16.clearance = 3) == :released
  expect status_under(joint, shop, it => it.m20.stock = [50]) == :released
  expect status_under(joint, shop, it => it.m20.washer = 4) == :released
  expect status_under(joint, shop, it => it.most_packing = 0) == :released
  expect status_under(joint, shop, it => it.m20.end_distance = 40) == :released
  expect status_under(joint, shop, it => it.m20.end_distance = 40.1) == :held
}

test "the stamp comes off if a bolt's length or washers would change, or a figure that was signed" {
  (joint, shop) = (lap_joint(), typical_shop())
  expect status_under(joint, shop, it => it.m20.stock = [55]) == :ready
  expect status_under(joint, shop, it => it.m20.stock.push(48)) == :ready
  expect status_under(joint, shop, it => it.m20.clearance = 3) == :ready
  expect status_under(joint, shop, it => it.tolerance = 2) == :ready

  // The bolts are M20 × 55 either way, but with less thread they need a packing washer.
  var long = copy shop
  long.m20.stock = [55]
  expect status_under(joint, long, it => it.m20.thread = 30) == :released
  expect status_under(joint, long, it => it.m20.thread = 29) == :ready
}

type Tweak = clearance | end_distance | washer | thread | stock | tolerance | packing | spares

fn tweak(edit shop: Shop, size: BoltSize, change: Tweak) {
  match change {
    :clearance => shop.table_for(size).clearance += 1
    :end_distance => shop.table_for(size).end_distance += 8
    :washer => shop.table_for(size).washer += 1
    :thread => shop.table_for(size).thread -= 4
    :stock => shop.table_for(size).stock.retain(length => length.units % 100 == 0)
    :tolerance => shop.tolerance += 0.5
    :packing => shop.most_packing = 0
    :spares => shop.spare_percent = 7
  }
}

test "a made-up joint keeps its stamp under other tables just when the model says so" (
  seed: Int,
  changes: [(BoltSize, Tweak); 2],
) {
  (joint, then) = made_up(seed)
  var releases = Releases {}, today = copy then
  if not releases.sign(joint, then, [], signature()) { return }
  for (size, change) in changes { tweak(edit today, size, change) }
  (some(signed), some(now)) = (verdict_on(joint, then), verdict_on(joint, today)) else return
  is_same = (then.tolerance, then.spare_percent) == (today.tolerance, today.spare_percent)
    and signed.bolts.map(it => (it.length, it.packing))
      == now.bolts.map(it => (it.length, it.packing))
    and now.bolts.all(it => then.table_for(it.size).clearance == today.table_for(it.size).clearance)
  expected: Status = if not now.faults.is_empty() {
    :held
  } else if is_same {
    :released
  } else {
    :ready
  }

  expect sheet_for(joint, today, releases, []).status == expected
}

type Bay = Int where 0 <= it <= 4
type Gauge = Int where 3 <= it <= 30

// A strip covers the bays from one to another, and has a hole in the middle of each.
data Strip { from: Bay, to: Bay, thickness: Gauge }

fn Strip.covers(self, bay: Int) -> Bool { min(@from, @to) <= bay <= max(@from, @to) }

fn Strip.plate(self, id: Int, angle: Angle) -> Plate {
  (first, bays) = (min(@from, @to), (@to - @from).abs() + 1)
  Plate {
    id,
    name: "",
    thickness: Mm(@thickness),
    outline: Outline { length: Mm(bays * 100), width: 90, angle, along: Mm(first * 100) },
    patterns: [Pattern { along: 50, rows: bays, pitch: 100 }],
  }
}

// Tries every packing and every M20 in stock, in whole millimetres.
fn model_length(grip: Int, washers: Int) -> Mm? {
  for packing in 0..=2 {
    for length in [45, 50, 55, 60, 65, 70, 80, 90, 100, 120, 140] {
      past_the_washers = length - grip - 3 * (washers + packing)
      if 18 + 5 <= past_the_washers <= 36 { return Mm(length) }
    }
  }

  none
}

// Three strips lie on one side of a base plate, so a bay is solid just when each strip over it lies
// on the one before. The model stacks them bay by bay, and has no geometry.
test "strips at any angle agree with a plain model" (
  strips: [Strip; 3],
  angle: Angle,
  is_near: Bool,
  washers: WasherCount,
) {
  stack = [Strip { from: 0, to: 4, thickness: 12 }, strips[0], strips[1], strips[2]]
  var tops = [0; 5], grips = [0; 5], plies = [0; 5]
  for strip in stack {
    bays = [0, 1, 2, 3, 4].filter(bay => strip.covers(bay))
    seat = bays.map(bay => tops[bay]).max() else 0
    for bay in bays {
      tops[bay] = seat + strip.thickness
      grips[bay] += strip.thickness
      plies[bay] += 1
    }
  }

  var plates = List.filled_by(4, id => stack[id].plate(id, angle))
  if is_near { plates.reverse() }
  joint = Joint { mark: "S1", plates, fitting: Fitting { nut_washers: washers } }
  sheet = sheet_for(joint, typical_shop(), Releases {}, [])
  lengths = grips.map(grip => model_length(grip, washers))
  is_sound = tops == grips and plies.all(count => count >= 2) and lengths.all(it => it is not none)
  expect sheet.review.bolts.map(bolt => bolt.grip) == grips.map(grip => Mm(grip))
  expect sheet.review.bolts.map(bolt => bolt.choice.map(it => Mm.units(it.length.units))) == lengths
  expect (sheet.status == :ready) == is_sound
}

// Strips that share a bay share a bolt, so they can make a chain of any length, in any order.
test "strips are loose just when no chain of them reaches the base plate" (
  strips: [Strip; 5],
  order: u8,
) {
  var plates = List.filled_by(5, id => strips[id].plate(id, 0))
  plates.swap(0, Int(order) % 5)
  var reached = [0, 1, 2, 3, 4].filter(bay => strips[0].covers(bay))
  for _ in 0..5 {
    for strip in strips {
      if reached.any(bay => strip.covers(bay)) {
        reached = [0, 1, 2, 3, 4].filter(bay => reached.has(bay) or strip.covers(bay))
      }
    }
  }

  loose = [0, 1, 2, 3, 4].filter(id => not reached.has(strips[id].from))
  found = review(Joint { mark: "S1", plates }, typical_shop()).findings.map(it => it.fault)
  expect found.filter(fault => fault is :loose(_))
    == if loose.is_empty() { [] } else { [Fault.loose(loose)] }
}

test "any joint that could be entered is reviewed and explained, under any tables" (
  plates: List<Plate>,
  obstructions: List<Obstruction>,
  fitting: Fitting,
  shop: Shop,
) {
  joint = Joint {
    mark: "",
    plates: List.filled_by(min(plates.size, 4), id => Plate { ..plates[id], id }),
    obstructions: List.filled_by(min(obstructions.size, 2), i => Obstruction {
      ..obstructions[i],
      id: 4 + i,
    }),
    fitting,
  }

  if not is_well_formed(joint) { return }
  sheet = sheet_for(joint, shop, Releases {}, [])
  for i, issue in issues_of(sheet.review.findings) {
    expect not explain(issue.fault, joint).is_empty()
    if i < 2 { _ = remedy_for(issue, joint, sheet.review, shop) }
  }
}
