import ./joint { Fitting, Grade, Joint }
import ./samples { doubler, drawer_of, listed, sign }
import ./shop { BoltSize }
import ./units { Mm }

fn order_of(drawer: Drawer) -> Order? { order_for(listed(drawer), drawer.shop.spare_percent) }

fn marks(entries: [Entry]) -> List<Text> { entries.map(entry => entry.mark) }

test "there's no order until a released joint has a count" {
  var drawer = drawer_of(["A", "B"])
  expect order_of(drawer) is none
  sign(edit drawer, 0)
  expect order_of(drawer)?.is_complete() == false
  drawer.set_count(1, 0)
  expect order_of(drawer)?.is_complete() == true
  drawer.set_count(0, 0)
  expect order_of(drawer) is none
}

test "spares are worked out once, on the totals" {
  var drawer = drawer_of(["A", "B", "C"])
  for id in 0..3 { sign(edit drawer, id) }
  drawer.set_count(0, 8)
  expect order_of(drawer)?.bag.spares.map(line => line.count) == [1, 1, 1]
  drawer.set_count(0, 9)
  expect order_of(drawer)?.bag.spares.map(line => line.count) == [2, 2, 2]
}

type Fate = released | unsigned | changed | spoiled
type Few = Int where 0 <= it <= 30

// The lap joint, perhaps with M16s, or with a doubler under its second bolt.
data Lap {
  fate: Fate,
  count: Few,
  grade: Grade,
  is_small: Bool,
  is_doubled: Bool,
  has_washer: Bool,
}

fn Lap.size(self) -> BoltSize {
  if @is_small { :m16 } else { :m20 }
}

// The grips are 22 and 30, and these lengths were worked out by hand.
table length_for(is_small: Bool, is_doubled: Bool, has_washer: Bool) -> Mm {
  true  | false | _     => 45
  true  | true  | false => 50
  true  | true  | true  => 55
  false | false | false => 45
  false | false | true  => 50
  false | true  | false => 55
  false | true  | true  => 60
}

fn job_of(laps: [Lap], percent: Percent) -> Drawer {
  var drawer = drawer_of(List.filled_by(laps.size, id => "L{id}"))
  drawer.shop.spare_percent = percent
  for id, lap in laps {
    var joint: Joint = copy drawer.folders[id].joint
    (joint.grade, joint.fitting) =
      (lap.grade, Fitting { nut_washers: if lap.has_washer { 1 } else { 0 } })
    if lap.is_doubled { joint.plates.push(doubler()) }
    for edit plate in joint.plates { plate.patterns[0].size = lap.size() }
    drawer.set_joint(id, joint)
    drawer.set_count(id, lap.count)
    if lap.fate != :unsigned { sign(edit drawer, id) }
    if lap.fate == :changed { joint.title = "Changed" }
    if lap.fate == :spoiled { joint.plates[0].outline.along += 3 }
    drawer.set_joint(id, joint)
  }

  drawer
}

fn heaps_of(lines: [Line]) -> Map<Item, Int> { Map.of(lines, line => (line.item, line.count)) }

// The model goes round the roof, and tags each piece for each hole with its joint's mark.
test "the order agrees with counting every piece" (laps: [Lap; 5], percent: Percent) {
  drawer = job_of(laps, percent)
  var tags = Map<Item, List<Text>>(), covered = List<Text>(), left_out = List<Text>()
  for id, lap in laps {
    if lap.count == 0 { continue }
    if lap.fate != :released {
      left_out.push("L{id}")
      continue
    }

    covered.push("L{id}")
    for hole in 0..lap.count * 2 {
      length = length_for(lap.is_small, lap.is_doubled and hole % 2 == 1, lap.has_washer)
      tags.get_or_insert(:bolt(lap.size(), length, lap.grade), []).push("L{id}")
      tags.get_or_insert(:nut(lap.size(), lap.grade), []).push("L{id}")
      if lap.has_washer { tags.get_or_insert(:washer(lap.size()), []).push("L{id}") }
    }
  }

  var spares = Map<Item, Int>()
  for item, pieces in tags {
    :bolt(size, _, grade) = item else continue
    while (spares.get(item) else 0) * 100 < pieces.size * percent {
      spares.get_or_insert(item, 0) += 1
      spares.get_or_insert(:nut(size, grade), 0) += 1
      if tags.has(:washer(size)) { spares.get_or_insert(:washer(size), 0) += 1 }
    }
  }

  for item, pieces in tags {
    while item is :washer(_) and (spares.get(item) else 0) * 100 < pieces.size * percent {
      spares.get_or_insert(item, 0) += 1
    }
  }

  expect (order_of(drawer) is none) == covered.is_empty()
  order = order_of(drawer) else return
  expect marks(order.covered) == covered and marks(order.left_out) == left_out
  expect order.bag.spares.size == spares.size and heaps_of(order.bag.spares) == spares
  expect order.bag.needed.size == tags.size
  for item, pieces in tags {
    expect heaps_of(order.bag.needed).get(item) == pieces.size
    expect order.shares_of(item).flat_map(it => List.filled(it.count, it.mark)) == pieces
  }
}
