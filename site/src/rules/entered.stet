// Ties what a review works from to the joint as it was entered. These hold of every review, clear
// or not, and they're only for proofs. They share nothing with the code but the plane geometry.
import ./bolts { Bolt, Ply }
import ./geometry { Point, distance }
import ./joint { Fitting, Joint, Pattern, Plate, Spot }
import ./review { Review }
import ./shop { BoltSize }
import ./stack { Hole, Layer, holes_in, place_of }

pub spec fn is_true_to(review: Review, joint: Joint) -> Bool {
  is_laid_out(review.layers, joint.plates) and every bolt in review.bolts {
    has_true_plies(bolt, review.layers) and has_entered_fitting(bolt, joint.fitting)
  }
}

pub spec fn is_laid_out(layers: [Layer], plates: [Plate]) -> Bool {
  layers.size == plates.size and every i in 0..plates.size {
    layers[i].plate == plates[i]
      and layers[i].rect == plates[i].outline.rect()
      and layers[i].holes == holes_in(plates[i])
  }
}

spec fn is_drilled(pattern: Pattern, spot: Spot) -> Bool {
  0 <= spot.row < pattern.rows
    and 0 <= spot.line < pattern.lines
    and not pattern.undrilled.has(spot)
}

// The hole is a drilled spot in one of the plate's patterns, with what was entered for that spot.
pub spec fn is_hole_of(hole: Hole, plate: Plate) -> Bool {
  pattern = plate.patterns.get(hole.pattern) else return false
  is_drilled(pattern, hole.spot)
    and hole.size == pattern.size
    and hole.fitting == pattern.fittings.first_where(own => own.spot == hole.spot)?.fitting
    and hole.at == plate.outline.to_plan(place_of(pattern, hole.spot))
    and hole.margins == plate.outline.margins(place_of(pattern, hole.spot))
}

pub spec fn has_each_spot(holes: [Hole], position: Int, pattern: Pattern) -> Bool {
  every spot: Spot {
    if is_drilled(pattern, spot) {
      any hole in holes { hole.pattern == position and hole.spot == spot }
    }
  }
}

// No hole is made up, and none is left out. `holes_in` claims this.
pub spec fn are_the_holes(holes: [Hole], plate: Plate) -> Bool {
  (every hole in holes { is_hole_of(hole, plate) })
    and every position, pattern in plate.patterns { has_each_spot(holes, position, pattern) }
}

// The bolt has a ply for each layer that lies over it, in their order, and no others.
pub spec fn has_true_plies(bolt: Bolt, layers: [Layer]) -> Bool {
  opaque
  passed = layers.filter(layer => layer.rect.covers(bolt.at))
  bolt.plies.size == passed.size
    and every i in 0..passed.size { is_ply_of(bolt.plies[i], passed[i], bolt.at, bolt.size) }
}

// The ply's hole is the layer's nearest to the axis, if that's less than a bolt's width away.
pub spec fn is_ply_of(ply: Ply, layer: Layer, axis: Point, size: BoltSize) -> Bool {
  ply.plate == layer.plate.id
    and ply.thickness == layer.plate.thickness
    and ply.low == layer.low
    and match ply.hole {
      none => every hole in layer.holes { distance(hole.at, axis) >= size.diameter }
      some(own) => layer.holes.has(own)
        and distance(own.at, axis) < size.diameter
        and every hole in layer.holes { distance(hole.at, axis) >= distance(own.at, axis) }
    }
}

// The bolt has the washers and the direction that were entered at one of its holes, or the joint's
// if there are none. Should its holes disagree, the one nearest the near side counts.
pub spec fn has_entered_fitting(bolt: Bolt, usual: Fitting) -> Bool {
  opaque
  match bolt.plies.first_where(ply => ply.hole?.fitting is not none) {
    some(ply) => ply.hole?.fitting == bolt.fitting
    none => bolt.fitting == usual
  }
}
