// Ties what a review works from to the joint as it was entered. These hold of every review, clear
// or not, and they're only for proofs. They share nothing with the code but the plane geometry.
import ./bolts { Bolt, Ply }
import ./geometry { Point, distance }
import ./joint { Fitting, Joint, Obstruction, Pattern, Plate, Spot, base_id }
import ./review { Review }
import ./shop { BoltSize }
import ./stack { Hole, Layer, Solid, holes_in, place_of }
import ./units { Mm }

pub spec fn is_true_to(review: Review, joint: Joint) -> Bool {
  is_laid_out(review.layers, joint.plates)
    and is_stacked(review.layers, joint.plates)
    and is_all_the_steel(review.solids, review.layers, joint)
    and every bolt in review.bolts {
      has_true_plies(bolt, review.layers) and has_entered_fitting(bolt, joint.fitting)
    }
}

pub spec fn is_laid_out(layers: [Layer], plates: [Plate]) -> Bool {
  layers.size == plates.size and every i in 0..plates.size {
    layers[i].plate == plates[i]
      and layers[i].rect == plates[i].outline.rect()
      and layers[i].holes == holes_in(plates[i])
  }
}

// Only a joint that can't be saved or opened has no base plate, and then the first stands in.
spec fn base_of(plates: [Plate]) -> Int { plates.find_where(plate => plate.id == base_id) else 0 }

// The base plate's far face is at 0, and the others are stacked out from it on each side.
pub spec fn is_stacked(layers: [Layer], plates: [Plate]) -> Bool {
  opaque
  base = base_of(plates)
  lows = layers.map(layer => layer.low)
  layers.size == plates.size and every i in 0..plates.size {
    (layers[i].side == :near) == (i <= base) and is_seated(plates, lows, base, i)
  }
}

// A plate is outside all of those that it overlaps on the way in to the base plate, and lies hard
// against one of them or on the base plate's level.
pub spec fn is_seated(plates: [Plate], lows: [Mm], base: Int, i: Int) -> Bool {
  if not (0 <= base < plates.size and 0 <= i < plates.size and lows.size == plates.size) {
    return false
  }

  if i == base { return lows[i] == 0 }
  if i < base {
    return is_near_seat(lows[i].units, plates, lows, base, i, base)
  }

  is_far_seat(lows[i].units + plates[i].thickness.units, plates, lows, base, i, i)
}

// `seat` is the level of plate i's inner face, in tenths, given the plates before `end`.
pub spec fn is_near_seat(
  seat: Int,
  plates: [Plate],
  lows: [Mm],
  base: Int,
  i: Int,
  end: Int,
) -> Bool {
  require 0 <= i < end <= base < plates.size, lows.size == plates.size

  face = plates[base].thickness.units
  is_outside = every inner in i + 1..end {
    if overlap(plates[i], plates[inner]) {
      seat >= lows[inner].units + plates[inner].thickness.units
    }
  }

  is_touching = any inner in i + 1..end {
    overlap(plates[i], plates[inner]) and seat == lows[inner].units + plates[inner].thickness.units
  }

  seat >= face and is_outside and (seat == face or is_touching)
}

pub spec fn is_far_seat(
  seat: Int,
  plates: [Plate],
  lows: [Mm],
  base: Int,
  i: Int,
  end: Int,
) -> Bool {
  require 0 <= base < end <= i < plates.size, lows.size == plates.size

  is_outside = every inner in base + 1..end {
    if overlap(plates[i], plates[inner]) { seat <= lows[inner].units }
  }

  is_touching = any inner in base + 1..end {
    overlap(plates[i], plates[inner]) and seat == lows[inner].units
  }

  seat <= 0 and is_outside and (seat == 0 or is_touching)
}

spec fn overlap(a: Plate, b: Plate) -> Bool { a.outline.rect().overlaps(b.outline.rect()) }

// There's a solid for each plate, each leg and each obstruction, and for nothing else.
pub spec fn is_all_the_steel(solids: [Solid], layers: [Layer], joint: Joint) -> Bool {
  opaque
  face = joint.plates.get(base_of(joint.plates))?.thickness.units else 0
  (every layer in layers { has_flat(solids, layer) and has_legs(solids, layer) })
    and (every obstruction in joint.obstructions {
      any solid in solids { is_obstruction(solid, obstruction, face) }
    })
    and every solid in solids {
      (any layer in layers { is_flat(solid, layer) or is_leg(solid, layer) })
        or any obstruction in joint.obstructions { is_obstruction(solid, obstruction, face) }
    }
}

spec fn has_flat(solids: [Solid], layer: Layer) -> Bool {
  any solid in solids { is_flat(solid, layer) }
}

spec fn is_flat(solid: Solid, layer: Layer) -> Bool {
  solid.kind == :plate
    and solid.owner == layer.plate.id
    and solid.rect == layer.rect
    and solid.low == layer.low
    and solid.high.units == layer.low.units + layer.plate.thickness.units
}

pub spec fn has_legs(solids: [Solid], layer: Layer) -> Bool {
  section = layer.plate.section
  (if section is :angle_left | :channel {
    any solid in solids { is_leg_on(true, solid, layer) }
  })
    and if section is :angle_right | :channel {
      any solid in solids { is_leg_on(false, solid, layer) }
    }
}

pub spec fn is_leg(solid: Solid, layer: Layer) -> Bool {
  section = layer.plate.section
  (section is :angle_left | :channel and is_leg_on(true, solid, layer))
    or (section is :angle_right | :channel and is_leg_on(false, solid, layer))
}

// A leg runs the whole length of one side, is as thick as its plate, and stands on the outer face.
spec fn is_leg_on(is_left: Bool, solid: Solid, layer: Layer) -> Bool {
  (plate, whole, strip) = (layer.plate, layer.rect, solid.rect)
  microns = plate.thickness.units * 100
  is_at_the_side = if is_left {
    strip.most.y == whole.most.y
  } else {
    strip.least.y == whole.least.y
  }

  is_on_the_face = if layer.side == :near {
    solid.low.units == layer.low.units + plate.thickness.units
  } else {
    solid.high == layer.low
  }

  solid.kind == :leg
    and solid.owner == plate.id
    and (strip.angle, strip.least.x, strip.most.x) == (whole.angle, whole.least.x, whole.most.x)
    and strip.most.y - strip.least.y == microns
    and solid.high.units - solid.low.units == plate.leg.units
    and is_at_the_side
    and is_on_the_face
}

// `near_face` is the level of the base plate's near face, in tenths.
spec fn is_obstruction(solid: Solid, obstruction: Obstruction, near_face: Int) -> Bool {
  gap = if obstruction.side == :near { solid.low.units - near_face } else { 0 - solid.high.units }
  solid.kind == :obstruction
    and solid.owner == obstruction.id
    and solid.rect == obstruction.outline.rect()
    and gap == obstruction.gap.units
    and solid.high.units - solid.low.units == obstruction.depth.units
}

pub spec fn is_drilled(pattern: Pattern, spot: Spot) -> Bool {
  0 <= spot.row < pattern.rows
    and 0 <= spot.line < pattern.lines
    and not pattern.undrilled.has(spot)
}

// The hole is a drilled spot in one of the plate's patterns, with what was entered for that spot.
pub spec fn is_hole_of(hole: Hole, plate: Plate) -> Bool {
  pattern = plate.patterns.get(hole.pattern) else return false
  is_drilled(pattern, hole.spot)
    and hole.size == pattern.size
    and hole.fitting == pattern.fittings.first_where(it => it.spot == hole.spot)
    and hole.at == plate.outline.to_plan(place_of(pattern, hole.spot))
    and hole.margins == plate.outline.margins(place_of(pattern, hole.spot))
}

pub spec fn has_each_spot(holes: [Hole], position: Int, pattern: Pattern) -> Bool {
  every spot: Spot {
    if is_drilled(pattern, spot) {
      any hole in holes { hole.pattern == position and hole.spot == spot }
    }
  }
}

// No hole is made up, and none is left out. `holes_in` claims this.
pub spec fn are_the_holes(holes: [Hole], plate: Plate) -> Bool {
  (every hole in holes { is_hole_of(hole, plate) })
    and every position, pattern in plate.patterns { has_each_spot(holes, position, pattern) }
}

// The bolt has a ply for each layer that lies over it, in their order, and no others.
pub spec fn has_true_plies(bolt: Bolt, layers: [Layer]) -> Bool {
  opaque
  passed = layers.filter(layer => layer.rect.covers(bolt.at))
  bolt.plies.size == passed.size
    and every i in 0..passed.size { is_ply_of(bolt.plies[i], passed[i], bolt.at, bolt.size) }
}

// The ply's hole is the layer's nearest to the axis, if that's less than a bolt's width away.
pub spec fn is_ply_of(ply: Ply, layer: Layer, axis: Point, size: BoltSize) -> Bool {
  ply.plate == layer.plate.id
    and ply.thickness == layer.plate.thickness
    and ply.low == layer.low
    and match ply.hole {
      none => every hole in layer.holes { distance(hole.at, axis) >= size.diameter }
      some(own) => layer.holes.has(own)
        and distance(own.at, axis) < size.diameter
        and every hole in layer.holes { distance(hole.at, axis) >= distance(own.at, axis) }
    }
}

// The bolt has the direction that was entered at one of its holes, or else the joint's, and the
// same goes for its washers. Should its holes disagree, the one nearest the near side is shown.
pub spec fn has_entered_fitting(bolt: Bolt, usual: Fitting) -> Bool {
  opaque
  own = bolt.plies.first_where(has_given_fitting)?.hole?.fitting?.own
  bolt.fitting.nut_side == (own?.nut_side else usual.nut_side)
    and bolt.fitting.head_washers == (own?.washers?.head else usual.head_washers)
    and bolt.fitting.nut_washers == (own?.washers?.nut else usual.nut_washers)
}

// A fitting that the hole keeps for a bolt that it's been moved off isn't this bolt's.
pub spec fn has_given_fitting(ply: Ply) -> Bool {
  ply.hole?.fitting is some(kept) and kept.standing is not :aside(_)
}
