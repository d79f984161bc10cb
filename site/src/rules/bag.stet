// The bag list: what the erection crew needs for a joint, and the spares that go with it.
import ./bolts { Bolt }
import ./joint { Grade }
import ./shop { BoltSize, Percent }
import ./units { Mm }

// A nut's grade is that of the bolts that it's for. Washers have none.
pub type Item =
  | bolt(size: BoltSize, length: Mm, grade: Grade)
  | nut(size: BoltSize, grade: Grade)
  | washer(size: BoltSize)

pub data Line { item: Item, count: Int }

pub data Bag { needed: List<Line>, spares: List<Line> }

// How many of an item go into one hole, in a joint of that grade.
pub spec fn used_by(bolt: Bolt, grade: Grade, item: Item) -> Int {
  washers = bolt.fitting.head_washers + bolt.fitting.nut_washers + (bolt.choice?.packing else 0)
  match item {
    :bolt(size, length, its_grade) => if size == bolt.size
        and bolt.choice?.length == length
        and its_grade == grade {
      1
    } else {
      0
    }
    :nut(size, its_grade) => if size == bolt.size and its_grade == grade { 1 } else { 0 }
    :washer(size) => if size == bolt.size { washers } else { 0 }
  }
}

spec fn count_of(lines: [Line], item: Item) -> Int {
  lines.sum(line => if line.item == item { line.count } else { 0 })
}

pub spec fn bolt_count(lines: [Line]) -> Int {
  lines.sum(line => if line.item is :bolt(..) { line.count } else { 0 })
}

// What's needed is just what goes into the holes, whatever share of spares is asked for.
pub spec fn matches(lines: [Line], bolts: [Bolt], grade: Grade) -> Bool {
  (every item: Item {
    count_of(lines, item) == bolts.sum(bolt => used_by(bolt, grade, item))
  }) and bolt_count(lines) == bolts.count(bolt => bolt.choice is not none)
}

// Each item has one line, so that line gives its whole count, and no line is for nothing.
pub spec fn is_tidy(lines: [Line]) -> Bool {
  (every line in lines { line.count > 0 })
    and every item: Item { lines.count(line => line.item == item) <= 1 }
}

// Each line that's needed has a line of spares, with the least whole number that makes up the
// shop's share. If that share is 0, there are none.
pub spec fn has_its_spares(needed: [Line], spares: [Line], percent: Percent) -> Bool {
  if percent == 0 { return spares.is_empty() }
  spares.size == needed.size and every i, line in needed {
    spares[i].item == line.item and 0 <= spares[i].count * 100 - line.count * percent < 100
  }
}

pub fn pack(bolts: [Bolt], grade: Grade, spare_percent: Percent) -> Bag {
  claim matches(result.needed, bolts, grade)
  claim has_its_spares(result.needed, result.spares, spare_percent)
  claim is_tidy(result.needed)

  var needed = List<Line>()
  for at, bolt in bolts {
    invariant matches(needed, bolts[..at], grade) and is_tidy(needed)

    if bolt.choice is some(choice) { add(edit needed, :bolt(bolt.size, choice.length, grade), 1) }
    add(edit needed, :nut(bolt.size, grade), 1)
    if bolt.washers() > 0 { add(edit needed, :washer(bolt.size), bolt.washers()) }
  }

  needed.sort_by(line => order_of(line.item))
  spares = spares_for(needed, spare_percent)
  Bag { needed, spares }
}

fn add(edit lines: List<Line>, item: Item, count: Int) {
  claim every other: Item {
    count_of(lines, other) == count_of(old lines, other) + if other == item { count } else { 0 }
  }

  claim if is_tidy(old lines) and count > 0 { is_tidy(lines) }
  claim bolt_count(lines) == bolt_count(old lines) + if item is :bolt(..) { count } else { 0 }

  match lines.find_where(line => line.item == item) {
    some(at) => lines[at].count += count
    none => lines.push(Line { item, count })
  }
}

// Each item's share is rounded up, so even a single bolt has a spare.
fn spares_for(needed: [Line], percent: Percent) -> List<Line> {
  claim has_its_spares(needed, result, percent)

  if percent == 0 { return [] }
  needed.map(line => Line { item: line.item, count: (line.count * percent).ceil_div(100) })
}

fn order_of(item: Item) -> (Int, Int, Int, Int) {
  match item {
    :bolt(size, length, grade) => (Int(size), 0, length.units, Int(grade))
    :nut(size, grade) => (Int(size), 1, 0, Int(grade))
    :washer(size) => (Int(size), 2, 0, 0)
  }
}
