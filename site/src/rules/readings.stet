// Measures a bolt against the shop's tables. The checks and the page both go by these readings, so
// a figure that's shown as passing is the one that passed.
import ./bolts { Bolt, Ply }
import ./geometry { distance }
import ./length { needed_length }
import ./shop { Shop }
import ./stack { Hole, Solid }
import ./units { Mm }

// A limit is the least that's allowed, unless it's a ceiling.
pub table Check | label: Str       | is_ceiling: Bool {
  alignment     | "Hole offset"    | true
  end_distance  | "End distance"   | false
  edge_distance | "Edge distance"  | false
  spacing       | "Next bolt"      | false
  wrench        | "Wrench room"    | false
  spanner       | "Spanner room"   | false
  entry         | "Room to insert" | false
  shank         | "Shank room"     | false
}

// What a reading was taken to. The numbers are the ids of plates and obstructions.
pub type Subject = part(Int) | leg_of(Int) | next_bolt

pub data Reading { check: Check, subject: Subject, measured: Mm, limit: Mm }

pub fn Reading.slack(self) -> Mm {
  if @check.is_ceiling { @limit - @measured } else { @measured - @limit }
}

pub fn Reading.passes(self) -> Bool { @slack() >= 0 }

pub fn hole_readings(bolt: Bolt, plate: Int, hole: Hole, shop: Shop) -> List<Reading> {
  entries = shop.table_for(bolt.size)
  subject = Subject.part(plate)
  offset = distance(hole.at, bolt.at)
  [
    Reading { check: :alignment, subject, measured: offset, limit: shop.most_offset(bolt.size) },
    Reading {
      check: :end_distance,
      subject,
      measured: hole.margins.end,
      limit: entries.end_distance,
    },
    Reading {
      check: :edge_distance,
      subject,
      measured: hole.margins.side,
      limit: entries.edge_distance,
    },
  ]
}

// The tightest of the distances to the other bolts, or none for a bolt by itself.
pub fn spacing_reading(bolt: Bolt, bolts: [Bolt], shop: Shop) -> Reading? {
  var tightest: Reading? = none
  for other in bolts {
    if other.number == bolt.number { continue }
    measured = distance(bolt.at, other.at)
    limit = shop.least_spacing(bolt.size, other.size)
    if tightest is some(so_far) and so_far.slack() <= measured - limit { continue }
    tightest = Reading { check: :spacing, subject: :next_bolt, measured, limit }
  }

  tightest
}

// A cylinder on a bolt's axis that has to be free of steel.
pub data Envelope { check: Check, radius: Mm, low: Mm, high: Mm }

// The wrench stands on the nut's face, and the spanner on the head's. To go in at all, the bolt has
// to stand at its full length outside the head's face.
pub fn envelopes(bolt: Bolt, shop: Shop) -> List<Envelope> {
  (size, entries) = (bolt.size, shop.table_for(bolt.size))
  length = bolt.choice?.length else needed_length(entries, bolt.grip, bolt.washers())
  head = size.head_height + entries.washer * bolt.fitting.head_washers
  is_nut_near = bolt.fitting.nut_side == :near
  [
    standing(
      bolt,
      :wrench,
      is_nut_near,
      entries.socket_diameter,
      max(entries.wrench_length, length - bolt.grip),
    ),
    standing(bolt, :spanner, not is_nut_near, entries.spanner_diameter, head),
    standing(bolt, :entry, not is_nut_near, size.washer_diameter, length + size.head_height),
    Envelope {
      check: :shank,
      radius: shop.hole_diameter(size).div(2, :up),
      low: bolt.far_face(),
      high: bolt.near_face(),
    },
  ]
}

fn standing(bolt: Bolt, check: Check, is_near: Bool, diameter: Mm, height: Mm) -> Envelope {
  low = if is_near { bolt.near_face() } else { bolt.far_face() - height }
  Envelope { check, radius: diameter.div(2, :up), low, high: low + height }
}

// One reading for each solid that's level with the envelope, but for the bolt's own plies.
pub fn room_readings(bolt: Bolt, envelope: Envelope, solids: [Solid]) -> List<Reading> {
  solids
    .filter(solid => is_level_with(solid, envelope) and not is_ply(solid, bolt.plies))
    .map(solid => Reading {
      check: envelope.check,
      subject: subject_of(solid),
      measured: solid.rect.distance_to(bolt.at),
      limit: envelope.radius,
    })
}

fn is_level_with(solid: Solid, envelope: Envelope) -> Bool {
  solid.low < envelope.high and envelope.low < solid.high
}

fn is_ply(solid: Solid, plies: [Ply]) -> Bool {
  solid.kind == :plate and plies.any(ply => ply.plate == solid.owner)
}

pub fn subject_of(solid: Solid) -> Subject {
  if solid.kind == :leg { :leg_of(solid.owner) } else { :part(solid.owner) }
}

pub fn readings_of(bolt: Bolt, bolts: [Bolt], solids: [Solid], shop: Shop) -> List<Reading> {
  var readings = List<Reading>()
  for ply in bolt.plies {
    if ply.hole is some(hole) { readings.append(hole_readings(bolt, ply.plate, hole, shop)) }
  }

  if spacing_reading(bolt, bolts, shop) is some(reading) { readings.push(reading) }
  for envelope in envelopes(bolt, shop) { readings.append(room_readings(bolt, envelope, solids)) }
  readings
}
