// Places a joint's plates and holes in space. Levels are measured toward the near side, from the
// far face of the base plate.
import ./entered
import ./geometry { Margins, Point, Rect, point }
import ./joint { Joint, Obstruction, Own, Pattern, Plate, Side, Spot, base_id }
import ./own_fitting { OwnFitting }
import ./shop { BoltSize }
import ./units { Mm }

pub data Hole {
  // The position of its pattern among the plate's, and its place in that.
  pattern: Size,
  spot: Spot,
  size: BoltSize,
  at: Point,
  margins: Margins,
  fitting: OwnFitting?,
}

// What the hole says that its bolt has been given.
pub fn Hole.own(self) -> Own? {
  if @fitting?.standing is some(:aside(_)) { none } else { @fitting?.own }
}

pub data Layer { plate: Plate, rect: Rect, holes: List<Hole>, low: Mm, side: Side }

pub fn Layer.high(self) -> Mm { @low + @plate.thickness }

pub fn lay_out(plates: [Plate]) -> List<Layer> {
  claim entered.is_laid_out(result, plates) and entered.is_stacked(result, plates)

  base = base_position(plates)
  lows = levels(plates, base)
  List.filled_by(plates.size, i => Layer {
    plate: plates[i],
    rect: plates[i].outline.rect(),
    holes: holes_in(plates[i]),
    low: lows[i],
    side: if i <= base { :near } else { :far },
  })
}

fn base_position(plates: [Plate]) -> Size { plates.find_where(plate => plate.id == base_id) else 0 }

// Each plate lies against the outermost of those that it overlaps on the way in to the base plate.
// So two members on one face of a gusset both lie against it, whatever their order.
fn levels(plates: [Plate], base: Size) -> List<Mm> {
  require base < plates.size or base == 0
  claim result.size == plates.size
  claim every i in 0..plates.size { entered.is_seated(plates, result, base, i) }

  rects = plates.map(plate => plate.outline.rect())
  var lows = List.filled(plates.size, Mm(0))
  for i in reverse 0..base {
    invariant every done in i..min(base + 1, plates.size) {
      entered.is_seated(plates, lows, base, done)
    }

    var low: Mm = plates[base].thickness
    for inner in i + 1..base {
      invariant entered.is_near_seat(low.units, plates, lows, base, i, inner)

      if rects[i].overlaps(rects[inner]) { low = max(low, lows[inner] + plates[inner].thickness) }
    }

    lows[i] = low
  }

  for i in base + 1..plates.size {
    invariant every done in 0..min(i, plates.size) { entered.is_seated(plates, lows, base, done) }

    var high = Mm(0)
    for inner in base + 1..i {
      invariant entered.is_far_seat(high.units, plates, lows, base, i, inner)

      if rects[i].overlaps(rects[inner]) { high = min(high, lows[inner]) }
    }

    lows[i] = high - plates[i].thickness
  }

  lows
}

pub fn holes_in(plate: Plate) -> List<Hole> {
  claim entered.are_the_holes(result, plate)

  var holes = List<Hole>()
  for index, pattern in plate.patterns {
    invariant every done in 0..index { entered.has_each_spot(holes, done, plate.patterns[done]) }

    spots = pattern.spots()
    for at, spot in spots {
      invariant every done in spots[..at] {
        pattern.undrilled.has(done)
          or any hole in holes { hole.pattern == index and hole.spot == done }
      }

      if not pattern.is_drilled(spot) { continue }
      local = place_of(pattern, spot)
      holes.push(Hole {
        pattern: index,
        spot,
        size: pattern.size,
        at: plate.outline.to_plan(local),
        margins: plate.outline.margins(local),
        fitting: pattern.fittings.first_where(it => it.spot == spot),
      })
    }
  }

  holes
}

// Where a spot is on its plate. The lines are spread evenly to each side of the pattern's middle.
pub fn place_of(pattern: Pattern, spot: Spot) -> Point {
  step = point(pattern.pitch, pattern.gauge)
  in_grid = Point { x: step.x * spot.row, y: step.y * (pattern.lines - 1 - 2 * spot.line) / 2 }
  in_grid.turned(pattern.angle).plus(point(pattern.along, pattern.across))
}

pub type SolidKind = plate | leg | obstruction

// A block of steel. `owner` is the id of the plate or the obstruction that it belongs to.
pub data Solid { owner: Int, kind: SolidKind, rect: Rect, low: Mm, high: Mm }

pub fn solids_of(joint: Joint, layers: [Layer]) -> List<Solid> {
  claim entered.is_all_the_steel(result, layers, joint)

  near_face = joint.plates.get(base_position(joint.plates))?.thickness else Mm(0)
  layers.map(flat_of)
    + layers.flat_map(legs_of)
    + joint.obstructions.map(obstruction => solid_of(obstruction, near_face))
}

pub fn flat_of(layer: Layer) -> Solid {
  Solid {
    owner: layer.plate.id,
    kind: :plate,
    rect: layer.rect,
    low: layer.low,
    high: layer.high(),
  }
}

pub fn legs_of(layer: Layer) -> List<Solid> {
  claim entered.has_legs(result, layer) and every solid in result { entered.is_leg(solid, layer) }

  (plate, rect) = (layer.plate, layer.rect)
  low = if layer.side == :near { layer.high() } else { layer.low - plate.leg }
  thickness = point(0, plate.thickness).y
  var strips = List<Rect>()
  if plate.section.has_left_leg {
    strips.push(Rect { ..rect, least: Point { ..rect.least, y: rect.most.y - thickness } })
  }

  if plate.section.has_right_leg {
    strips.push(Rect { ..rect, most: Point { ..rect.most, y: rect.least.y + thickness } })
  }

  strips.map(strip => Solid {
    owner: plate.id,
    kind: :leg,
    rect: strip,
    low,
    high: low + plate.leg,
  })
}

fn solid_of(obstruction: Obstruction, near_face: Mm) -> Solid {
  Obstruction { id, outline, side, gap, depth, .. } = obstruction
  low = if side == :near { near_face + gap } else { -gap - depth }
  Solid { owner: id, kind: :obstruction, rect: outline.rect(), low, high: low + depth }
}
