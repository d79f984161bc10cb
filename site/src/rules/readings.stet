// Measures a bolt against the shop's tables. The checks and the page both go by these readings, so
// a figure that's shown as passing is the one that passed.
import ./bolts { Bolt, Ply }
import ./geometry { distance }
import ./joint { Side }
import ./length { needed_length }
import ./promises
import ./shop { Shop }
import ./stack { Hole, Solid }
import ./units { Mm }

// A limit is the least that's allowed, unless it's a ceiling.
pub table Check | label: Str       | is_ceiling: Bool {
  alignment     | "Hole offset"    | true
  end_distance  | "End distance"   | false
  edge_distance | "Edge distance"  | false
  spacing       | "Next bolt"      | false
  wrench        | "Wrench room"    | false
  spanner       | "Spanner room"   | false
  entry         | "Room to insert" | false
  shank         | "Shank room"     | false
}

// What a reading was taken to. The numbers are the ids of plates and obstructions.
pub type Subject = part(Int) | leg_of(Int) | next_bolt

pub data Reading { check: Check, subject: Subject, measured: Mm, limit: Mm }

pub fn Reading.slack(self) -> Mm {
  if @check.is_ceiling { @limit - @measured } else { @measured - @limit }
}

pub fn Reading.passes(self) -> Bool { @slack() >= 0 }

pub spec fn all_pass(readings: [Reading]) -> Bool {
  every reading in readings { reading.passes() }
}

fn hole_readings(bolt: Bolt, plate: Int, hole: Hole, shop: Shop) -> List<Reading> {
  claim if hole.size == bolt.size and all_pass(result) { promises.takes(hole, bolt, shop) }

  entries = shop.table_for(bolt.size)
  subject = Subject.part(plate)
  offset = distance(hole.at, bolt.at)

  // Whatever the tables allow, a hole mustn't break out of its plate.
  radius = shop.hole_diameter(bolt.size).div(2, :up)
  [
    Reading { check: :alignment, subject, measured: offset, limit: shop.most_offset(bolt.size) },
    Reading {
      check: :end_distance,
      subject,
      measured: hole.margins.end,
      limit: max(entries.end_distance, radius),
    },
    Reading {
      check: :edge_distance,
      subject,
      measured: hole.margins.side,
      limit: max(entries.edge_distance, radius),
    },
  ]
}

pub fn is_misaligned(ply: Ply, bolt: Bolt, shop: Shop) -> Bool {
  hole = ply.hole else return false
  hole_readings(bolt, ply.plate, hole, shop).any(it => it.check == :alignment and not it.passes())
}

// The tightest of the distances to the other bolts, or none for a bolt by itself.
fn spacing_reading(bolt: Bolt, bolts: [Bolt], shop: Shop) -> Reading? {
  claim (result?.passes() else true) == promises.is_spaced(bolt, bolts, shop)

  var tightest: Reading? = none
  for other in bolts {
    if other.number == bolt.number { continue }
    measured = distance(bolt.at, other.at)
    limit = shop.least_spacing(bolt.size, other.size)
    if tightest is some(so_far) and so_far.slack() <= measured - limit { continue }
    tightest = Reading { check: :spacing, subject: :next_bolt, measured, limit }
  }

  tightest
}

// A cylinder on a bolt's axis that has to be free of steel.
pub data Envelope { check: Check, radius: Mm, low: Mm, high: Mm }

// The wrench stands on the nut's face, and has to go over the end of the bolt.
pub fn wrench_envelope(bolt: Bolt, shop: Shop) -> Envelope {
  entries = shop.table_for(bolt.size)
  height = max(entries.wrench_length, length_of(bolt, shop) - bolt.grip)
  standing(bolt, :wrench, bolt.fitting.nut_side, shop.wrench_diameter(bolt.size), height)
}

pub fn spanner_envelope(bolt: Bolt, shop: Shop) -> Envelope {
  entries = shop.table_for(bolt.size)
  height = bolt.size.head_height + entries.washer * bolt.fitting.head_washers
  standing(bolt, :spanner, bolt.fitting.nut_side.opposite(), entries.spanner_diameter, height)
}

// To go in at all, a bolt has to stand at its full length outside the face that its head will be
// on.
pub fn entry_envelope(bolt: Bolt, shop: Shop) -> Envelope {
  height = length_of(bolt, shop) + bolt.size.head_height
  standing(bolt, :entry, bolt.fitting.nut_side.opposite(), bolt.size.washer_diameter, height)
}

fn shank_envelope(bolt: Bolt, shop: Shop) -> Envelope {
  radius = shop.hole_diameter(bolt.size).div(2, :up)
  Envelope { check: :shank, radius, low: bolt.far_face(), high: bolt.near_face() }
}

// If nothing in stock fits, this is the length that would.
pub fn length_of(bolt: Bolt, shop: Shop) -> Mm {
  bolt.choice?.length else needed_length(shop.table_for(bolt.size), bolt.grip, bolt.washers())
}

fn standing(bolt: Bolt, check: Check, side: Side, diameter: Mm, height: Mm) -> Envelope {
  low = if side == :near { bolt.near_face() } else { bolt.far_face() - height }
  Envelope { check, radius: diameter.div(2, :up), low, high: low + height }
}

// One reading for each solid that's level with the envelope, but for the bolt's own plies.
fn room_readings(bolt: Bolt, envelope: Envelope, solids: [Solid]) -> List<Reading> {
  require not envelope.check.is_ceiling
  claim if all_pass(result) {
    promises.is_free(
      bolt,
      solids,
      envelope.radius.units * 2,
      envelope.low.units,
      envelope.high.units,
    )
  }

  solids
    .filter(solid => is_level_with(solid, envelope) and not is_ply(solid, bolt))
    .map(solid => Reading {
      check: envelope.check,
      subject: subject_of(solid),
      measured: solid.rect.distance_to(bolt.at),
      limit: envelope.radius,
    })
}

pub fn is_blocked(bolt: Bolt, envelope: Envelope, solids: [Solid]) -> Bool {
  room_readings(bolt, envelope, solids).any(reading => not reading.passes())
}

fn is_level_with(solid: Solid, envelope: Envelope) -> Bool {
  solid.low < envelope.high and envelope.low < solid.high
}

pub fn is_ply(solid: Solid, bolt: Bolt) -> Bool {
  solid.kind == :plate and solid.rect.covers(bolt.at)
}

pub fn subject_of(solid: Solid) -> Subject {
  if solid.kind == :leg { :leg_of(solid.owner) } else { :part(solid.owner) }
}

pub fn readings_of(bolt: Bolt, bolts: [Bolt], solids: [Solid], shop: Shop) -> List<Reading> {
  claim if all_pass(result) {
    has_good_holes(bolt, bolt.plies, shop)
      and promises.is_spaced(bolt, bolts, shop)
      and promises.can_be_reached(bolt, solids, shop)
  }

  var readings = ply_readings(bolt, shop)
  if spacing_reading(bolt, bolts, shop) is some(reading) { readings.push(reading) }
  readings + tool_readings(bolt, solids, shop)
}

pub spec fn has_good_holes(bolt: Bolt, plies: [Ply], shop: Shop) -> Bool {
  every ply in plies {
    if ply.hole is some(hole) and hole.size == bolt.size { promises.takes(hole, bolt, shop) }
  }
}

fn ply_readings(bolt: Bolt, shop: Shop) -> List<Reading> {
  claim if all_pass(result) { has_good_holes(bolt, bolt.plies, shop) }

  var readings = List<Reading>()
  for at, ply in bolt.plies {
    invariant if all_pass(readings) { has_good_holes(bolt, bolt.plies[..at], shop) }

    if ply.hole is some(hole) { readings.append(hole_readings(bolt, ply.plate, hole, shop)) }
  }

  readings
}

fn tool_readings(bolt: Bolt, solids: [Solid], shop: Shop) -> List<Reading> {
  claim if all_pass(result) { promises.can_be_reached(bolt, solids, shop) }

  wrench = room_readings(bolt, wrench_envelope(bolt, shop), solids)
  spanner = room_readings(bolt, spanner_envelope(bolt, shop), solids)
  entry = room_readings(bolt, entry_envelope(bolt, shop), solids)
  wrench + spanner + entry + room_readings(bolt, shank_envelope(bolt, shop), solids)
}
