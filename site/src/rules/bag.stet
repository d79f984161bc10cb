// The bag list: what the erection crew needs for a joint, and the spares that go with it.
import ./bolts { Bolt }
import ./joint { Grade }
import ./shop { BoltSize, Percent }
import ./units { Mm }

// A nut's grade is that of the bolts that it's for. Washers have none.
pub type Item =
  | bolt(size: BoltSize, length: Mm, grade: Grade)
  | nut(size: BoltSize, grade: Grade)
  | washer(size: BoltSize)

pub data Line { item: Item, count: Int }

pub data Bag { needed: List<Line>, spares: List<Line> }

// How many of an item go into one hole, in a joint of that grade.
pub spec fn used_by(bolt: Bolt, grade: Grade, item: Item) -> Int {
  washers = bolt.fitting.head_washers + bolt.fitting.nut_washers + (bolt.choice?.packing else 0)
  match item {
    :bolt(size, length, its_grade) => if size == bolt.size
        and bolt.choice?.length == length
        and its_grade == grade {
      1
    } else {
      0
    }
    :nut(size, its_grade) => if size == bolt.size and its_grade == grade { 1 } else { 0 }
    :washer(size) => if size == bolt.size { washers } else { 0 }
  }
}

pub spec fn count_of(lines: [Line], item: Item) -> Int {
  lines.sum(line => if line.item == item { line.count } else { 0 })
}

pub spec fn bolt_count(lines: [Line]) -> Int {
  lines.sum(line => if line.item is :bolt(..) { line.count } else { 0 })
}

// What's needed is just what goes into the holes, whatever share of spares is asked for.
pub spec fn matches(lines: [Line], bolts: [Bolt], grade: Grade) -> Bool {
  (every item: Item {
    count_of(lines, item) == bolts.sum(bolt => used_by(bolt, grade, item))
  }) and bolt_count(lines) == bolts.count(bolt => bolt.choice is not none)
}

// Each item has one line, so that line gives its whole count, and no line is for nothing.
pub spec fn is_tidy(lines: [Line]) -> Bool {
  (every line in lines { line.count > 0 })
    and every item: Item { lines.count(line => line.item == item) <= 1 }
}

// The least whole number that makes up the shop's share.
spec fn share_of(count: Int, percent: Percent) -> Int { (count * percent + 99) / 100 }

// The number of bolts of one size and grade, whatever their lengths.
spec fn bolts_of(lines: [Line], size: BoltSize, grade: Grade) -> Int {
  lines.sum(line => if is_bolt_of(line.item, size, grade) { line.count } else { 0 })
}

spec fn is_bolt_of(item: Item, size: BoltSize, grade: Grade) -> Bool {
  item is :bolt(its_size, _, its_grade) and its_size == size and its_grade == grade
}

// Spare bolts are the shop's share of each line, and each has one nut. Where a size needs washers,
// its spares are the share, or one for each spare bolt of that size if that's more.
pub spec fn has_its_spares(needed: [Line], spares: [Line], percent: Percent) -> Bool {
  is_tidy(spares) and every item: Item {
    due = share_of(count_of(needed, item), percent)
    count_of(spares, item) == match item {
      :bolt(..) => due
      :nut(size, grade) => bolts_of(spares, size, grade)
      :washer(size) => if count_of(needed, item) == 0 {
        0
      } else {
        max(due, bolts_of(spares, size, :g8_8) + bolts_of(spares, size, :g10_9))
      }
    }
  }
}

pub fn pack(bolts: [Bolt], grade: Grade, spare_percent: Percent) -> Bag {
  claim matches(result.needed, bolts, grade)
  claim has_its_spares(result.needed, result.spares, spare_percent)
  claim is_tidy(result.needed)

  var needed = List<Line>()
  for at, bolt in bolts {
    invariant matches(needed, bolts[..at], grade) and is_tidy(needed)

    if bolt.choice is some(choice) { add(edit needed, :bolt(bolt.size, choice.length, grade), 1) }
    add(edit needed, :nut(bolt.size, grade), 1)
    if bolt.washers() > 0 { add(edit needed, :washer(bolt.size), bolt.washers()) }
  }

  bag_of(needed, spare_percent)
}

// Puts the lines in order, and works out their spares.
pub fn bag_of(take needed: List<Line>, spare_percent: Percent) -> Bag {
  proved require is_tidy(needed)
  claim is_permutation(result.needed, old needed) and is_tidy(result.needed)
  claim has_its_spares(result.needed, result.spares, spare_percent)

  needed.sort_by(line => order_of(line.item))
  spares = spares_for(needed, spare_percent)
  Bag { needed, spares }
}

pub fn add_times(edit lines: List<Line>, more: [Line], times: Int) {
  claim every item: Item {
    count_of(lines, item) == count_of(old lines, item) + times * count_of(more, item)
  }

  claim if is_tidy(old lines) and is_tidy(more) and times > 0 { is_tidy(lines) }

  for line in more { add(edit lines, line.item, times * line.count) }
}

fn add(edit lines: List<Line>, item: Item, count: Int) {
  claim every other: Item {
    count_of(lines, other) == count_of(old lines, other) + if other == item { count } else { 0 }
  }

  claim if is_tidy(old lines) and count > 0 { is_tidy(lines) }
  claim bolt_count(lines) == bolt_count(old lines) + if item is :bolt(..) { count } else { 0 }
  claim every size: BoltSize {
    every grade: Grade {
      bolts_of(lines, size, grade)
        == bolts_of(old lines, size, grade) + if is_bolt_of(item, size, grade) { count } else { 0 }
    }
  }

  match lines.find_where(line => line.item == item) {
    some(at) => lines[at].count += count
    none => lines.push(Line { item, count })
  }
}

fn spares_for(needed: [Line], percent: Percent) -> List<Line> {
  proved require is_tidy(needed)
  claim has_its_spares(needed, result, percent)

  if percent == 0 { return [] }
  var spares = spare_bolts_and_nuts(needed, percent)
  spec first = spares
  for at, line in needed {
    invariant is_tidy(spares)
    invariant every size: BoltSize {
      every grade: Grade {
        bolts_of(spares, size, grade) == bolts_of(first, size, grade)
      }
    }

    invariant every item: Item {
      count_of(spares, item)
        == if item is :washer(size) and count_of(needed[..at], item) > 0 {
          max(
            share_of(count_of(needed, item), percent),
            bolts_of(first, size, :g8_8) + bolts_of(first, size, :g10_9),
          )
        } else {
          count_of(first, item)
        }
    }

    proof is_the_only_line(needed, at)
    :washer(size) = line.item else continue
    add(edit spares, line.item, max(share(line, percent), bolts_in_size(spares, size)))
  }

  spares.sort_by(line => order_of(line.item))
  spares
}

fn spare_bolts_and_nuts(needed: [Line], percent: Percent) -> List<Line> {
  proved require is_tidy(needed) and percent > 0
  claim are_spare_bolts_and_nuts(result, needed, percent)

  var spares = List<Line>()
  for at, line in needed {
    invariant are_spare_bolts_and_nuts(spares, needed[..at], percent)

    proof is_the_only_line(needed, at)
    :bolt(size, _, grade) = line.item else continue
    add(edit spares, line.item, share(line, percent))
    add(edit spares, :nut(size, grade), share(line, percent))
  }

  spares
}

spec fn are_spare_bolts_and_nuts(spares: [Line], needed: [Line], percent: Percent) -> Bool {
  is_tidy(spares) and every item: Item {
    count_of(spares, item) == match item {
      :bolt(..) => share_of(count_of(needed, item), percent)
      :nut(size, grade) => bolts_of(spares, size, grade)
      :washer(_) => 0
    }
  }
}

proof fn is_the_only_line(lines: [Line], at: Int) {
  require is_tidy(lines), 0 <= at < lines.size
  claim count_of(lines[..at], lines[at].item) == 0
  claim count_of(lines, lines[at].item) == lines[at].count
}

// It's rounded up, so even a single bolt has a spare.
fn share(line: Line, percent: Percent) -> Int {
  claim if line.count > 0 and percent > 0 { result == share_of(line.count, percent) and result > 0 }

  (line.count * percent).ceil_div(100)
}

fn bolts_in_size(lines: [Line], size: BoltSize) -> Int {
  claim result == bolts_of(lines, size, :g8_8) + bolts_of(lines, size, :g10_9)

  lines.sum(line => if line.item is :bolt(own, ..) and own == size { line.count } else { 0 })
}

fn order_of(item: Item) -> (Int, Int, Int, Int) {
  match item {
    :bolt(size, length, grade) => (Int(size), 0, length.units, Int(grade))
    :nut(size, grade) => (Int(size), 1, 0, Int(grade))
    :washer(size) => (Int(size), 2, 0, 0)
  }
}
