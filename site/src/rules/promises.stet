// What a review promises, in terms of the joint as it was entered. These are only for proofs.
import ./bolts { Bolt }
import ./entered { has_given_fitting }
import ./geometry { distance }
import ./joint { Joint, Plate, base_id }
import ./length { fits }
import ./shop { Shop }
import ./stack { Hole, Solid, holes_in }

pub spec fn passes_through(bolt: Bolt, plate: Plate) -> Bool {
  plate.outline.rect().covers(bolt.at)
}

// The grip is the plates that lie over the bolt, each counted once, and nothing else.
pub spec fn has_true_grip(bolt: Bolt, joint: Joint) -> Bool {
  bolt.grip
    == joint.plates.filter(plate => passes_through(bolt, plate)).sum(plate => plate.thickness)
}

// The bolt is in stock, and fits its grip with all of its washers on.
pub spec fn has_right_length(bolt: Bolt, shop: Shop) -> Bool {
  choice = bolt.choice else return false
  entries = shop.table_for(bolt.size)
  washers = bolt.fitting.head_washers + bolt.fitting.nut_washers + choice.packing
  entries.stock.has(choice.length) and fits(entries, bolt.grip, washers, choice.length)
}

// No length in stock fits with fewer packing washers, and no shorter one with as few. A bolt only
// goes without a length if none fits with the packing that the shop allows.
pub spec fn has_best_length(bolt: Bolt, shop: Shop) -> Bool {
  opaque
  entries = shop.table_for(bolt.size)
  washers = bolt.fitting.head_washers + bolt.fitting.nut_washers
  (bolt.choice?.packing else 0) <= shop.most_packing and every packing in 0..=shop.most_packing {
    every length in entries.stock {
      if fits(entries, bolt.grip, washers + packing, length) {
        bolt.choice is some(choice)
          and (choice.packing < packing or (choice.packing == packing and choice.length <= length))
      }
    }
  }
}

// `unticked` is the same bolts without the tick. Each goes to the longest of its size, and
// nothing else about it changes but its packing. One that had no length still has none.
pub spec fn are_at_one_length(bolts: [Bolt], unticked: [Bolt], shop: Shop) -> Bool {
  bolts.size == unticked.size and every i, before in unticked {
    bolts[i] == Bolt { ..before, choice: bolts[i].choice }
      and (bolts[i].choice is none) == (before.choice is none)
      and has_longest_length(bolts[i], unticked)
      and has_least_packing(bolts[i], shop)
  }
}

pub spec fn has_longest_length(bolt: Bolt, unticked: [Bolt]) -> Bool {
  choice = bolt.choice else return true
  (any other in unticked {
    other.size == bolt.size and other.choice?.length == choice.length
  })
    and every other in unticked {
      if other.size == bolt.size and other.choice is some(theirs) { theirs.length <= choice.length }
    }
}

// If any packing that the shop allows makes the bolt's length fit, it has the least that does.
pub spec fn has_least_packing(bolt: Bolt, shop: Shop) -> Bool {
  choice = bolt.choice else return true
  entries = shop.table_for(bolt.size)
  washers = bolt.fitting.head_washers + bolt.fitting.nut_washers
  choice.packing <= shop.most_packing and every packing in 0..=shop.most_packing {
    if fits(entries, bolt.grip, washers + packing, choice.length) {
      choice.packing <= packing and has_right_length(bolt, shop)
    }
  }
}

// The hole is the right size, on the bolt's axis, and far enough in from its plate's edges. However
// lax the tables are, the shank is wholly inside the hole, and the hole inside its plate.
pub spec fn takes(hole: Hole, bolt: Bolt, shop: Shop) -> Bool {
  entries = shop.table_for(bolt.size)
  offset = distance(hole.at, bolt.at)
  hole.size == bolt.size
    and offset <= shop.tolerance
    and offset.units * 2 <= entries.clearance.units
    and hole.margins.end >= entries.end_distance
    and hole.margins.side >= entries.edge_distance
    and min(hole.margins.end, hole.margins.side).units * 2
      >= bolt.size.diameter.units + entries.clearance.units
}

pub spec fn is_drilled_through(bolt: Bolt, joint: Joint, shop: Shop) -> Bool {
  every plate in joint.plates {
    if passes_through(bolt, plate) {
      any hole in holes_in(plate) { takes(hole, bolt, shop) }
    }
  }
}

pub spec fn has_no_empty_hole(plate: Plate, bolts: [Bolt], shop: Shop) -> Bool {
  every hole in holes_in(plate) {
    any bolt in bolts { takes(hole, bolt, shop) }
  }
}

// No washers or direction that were entered at one of the bolt's holes have been passed over, and
// none are in doubt.
pub spec fn has_no_other_fitting(bolt: Bolt) -> Bool {
  every ply in bolt.plies {
    ply.hole?.fitting?.standing is not some(:doubtful(_)) and every other in bolt.plies {
      if has_given_fitting(ply) and has_given_fitting(other) {
        ply.hole?.fitting?.own == other.hole?.fitting?.own
      }
    }
  }
}

// The bolt joins two plates or more, and each lies hard against the next.
pub spec fn clamps_solid_steel(bolt: Bolt) -> Bool {
  bolt.plies.size >= 2 and every i in 1..bolt.plies.size {
    bolt.plies[i - 1].low == bolt.plies[i].low + bolt.plies[i].thickness
  }
}

// No two bolts share a number, so the spacing below also means that no hole is counted twice.
pub spec fn are_numbered(bolts: [Bolt]) -> Bool {
  every i in 0..bolts.size { bolts[i].number == i + 1 }
}

pub spec fn is_spaced(bolt: Bolt, bolts: [Bolt], shop: Shop) -> Bool {
  every other in bolts { other.number == bolt.number or are_apart(bolt, other, shop) }
}

// However lax the tables are, a bolt's washer and each of its tools have to clear the other's
// washer.
spec fn are_apart(bolt: Bolt, other: Bolt, shop: Shop) -> Bool {
  entries = shop.table_for(bolt.size)
  apart = distance(bolt.at, other.at).units
  to_washer = apart * 2 - other.size.washer_diameter.units
  apart >= entries.spacing.units
    and to_washer >= bolt.size.washer_diameter.units
    and to_washer >= entries.socket_diameter.units
    and to_washer >= entries.spanner_diameter.units
}

// No steel but the bolt's own plies is in the way of the wrench on the nut's side, which has to go
// over the bolt's end, of the spanner on the head and its washers, of the bolt as it's slid in, or
// of its shank. However slim the tables' socket is, the nut's washers have to go over the end too.
pub spec fn can_be_reached(bolt: Bolt, solids: [Solid], shop: Shop) -> Bool {
  (size, entries) = (bolt.size, shop.table_for(bolt.size))
  is_nut_near = bolt.fitting.nut_side == :near
  choice = bolt.choice else return true
  wrench = max(entries.wrench_length.units, choice.length.units - bolt.grip.units)
  head = size.head_height.units + entries.washer.units * bolt.fitting.head_washers
  whole_bolt = choice.length.units + size.head_height.units
  has_room(bolt, solids, is_nut_near, entries.socket_diameter.units, wrench)
    and has_room(
      bolt,
      solids,
      is_nut_near,
      size.washer_diameter.units,
      choice.length.units - bolt.grip.units,
    )
    and has_room(bolt, solids, not is_nut_near, entries.spanner_diameter.units, head)
    and has_room(bolt, solids, not is_nut_near, size.washer_diameter.units, whole_bolt)
    and has_shank_room(bolt, solids, size.diameter.units + entries.clearance.units)
}

spec fn has_shank_room(bolt: Bolt, solids: [Solid], diameter: Int) -> Bool {
  if bolt.plies.is_empty() { return true }
  (first, last) = (bolt.plies[0], bolt.plies[bolt.plies.size - 1])
  is_free(bolt, solids, diameter, last.low.units, first.low.units + first.thickness.units)
}

// A cylinder that stands on one of the bolt's faces is free. Its measures are in tenths.
pub spec fn has_room(
  bolt: Bolt,
  solids: [Solid],
  is_near: Bool,
  diameter: Int,
  height: Int,
) -> Bool {
  if bolt.plies.is_empty() { return true }
  (first, last) = (bolt.plies[0], bolt.plies[bolt.plies.size - 1])
  low = if is_near { first.low.units + first.thickness.units } else { last.low.units - height }
  is_free(bolt, solids, diameter, low, low + height)
}

pub spec fn is_free(bolt: Bolt, solids: [Solid], diameter: Int, low: Int, high: Int) -> Bool {
  every solid in solids {
    solid.high.units <= low
      or solid.low.units >= high
      or solid.rect.distance_to(bolt.at).units * 2 >= diameter
      or (solid.kind == :plate and solid.rect.covers(bolt.at))
  }
}

// No two parts run through each other, though an obstruction may be entered as blocks that overlap.
pub spec fn has_no_clash(solids: [Solid]) -> Bool {
  opaque
  every i, a in solids {
    every j in i + 1..solids.size { are_clear(a, solids[j]) }
  }
}

pub spec fn are_clear(a: Solid, b: Solid) -> Bool {
  a.owner == b.owner
    or (a.kind == :obstruction and b.kind == :obstruction)
    or a.high <= b.low
    or b.high <= a.low
    or not a.rect.overlaps(b.rect)
}

// However the plates are split into the base plate's piece and the rest, a bolt joins the two.
pub spec fn is_one_piece(joint: Joint, bolts: [Bolt]) -> Bool {
  opaque
  every piece: Set<Int> {
    if piece.has(base_id) and any plate in joint.plates { not piece.has(plate.id) } {
      any bolt in bolts { crosses(bolt, joint, piece) }
    }
  }
}

pub spec fn crosses(bolt: Bolt, joint: Joint, piece: Set<Int>) -> Bool {
  (any plate in joint.plates { passes_through(bolt, plate) and piece.has(plate.id) })
    and any plate in joint.plates { passes_through(bolt, plate) and not piece.has(plate.id) }
}

pub spec fn can_be_assembled(joint: Joint, bolts: [Bolt], solids: [Solid], shop: Shop) -> Bool {
  bolts.size > 0
    and are_numbered(bolts)
    and has_no_clash(solids)
    and (every plate in joint.plates { has_no_empty_hole(plate, bolts, shop) })
    and every bolt in bolts {
      has_true_grip(bolt, joint)
        and has_right_length(bolt, shop)
        and is_drilled_through(bolt, joint, shop)
        and has_no_other_fitting(bolt)
        and clamps_solid_steel(bolt)
        and is_spaced(bolt, bolts, shop)
        and can_be_reached(bolt, solids, shop)
    }
}

// The code and the promises both look a bolt's figures up by `table_for`, so neither would notice a
// slip in it.
pub proof fn each_size_has_its_own_table(shop: Shop) {
  claim shop.table_for(:m12) == shop.m12 and shop.table_for(:m16) == shop.m16
  claim shop.table_for(:m20) == shop.m20 and shop.table_for(:m24) == shop.m24
  claim shop.table_for(:m27) == shop.m27 and shop.table_for(:m30) == shop.m30
}
