// Points and rectangles in the plan of a joint. The origin is the work point, where the members'
// work lines meet. Seen from the near side, x runs right, y runs up and angles turn anticlockwise.
//
// Turning a plate takes its holes off any grid, so points are kept in micrometres. What's measured
// between them is rounded to 0.1 mm, and so the figure that's checked is the one that's shown.
import json { Json }
import ./units { Angle, Degrees, Mm, Offset, Span }

const microns_per_tenth = 100

pub data Point { x: Int, y: Int }
pub Point is Json

pub fn point(x: Mm, y: Mm) -> Point {
  Point { x: x.units * microns_per_tenth, y: y.units * microns_per_tenth }
}

// Rounds to the nearest 0.1 mm.
pub fn to_mm(microns: Int) -> Mm {
  Mm.units((microns + microns_per_tenth / 2).floor_div(microns_per_tenth))
}

pub fn Point.plus(self, other: Point) -> Point { Point { x: @x + other.x, y: @y + other.y } }

pub fn Point.minus(self, other: Point) -> Point { Point { x: @x - other.x, y: @y - other.y } }

// Turns the point about the origin.
pub fn Point.turned(self, angle: Degrees) -> Point {
  if angle == 0 { return self }
  radians = F64(angle).to_radians()
  (sin, cos) = (radians.sin(), radians.cos())
  (x, y) = (F64(@x), F64(@y))
  Point { x: nearest_int(x * cos - y * sin), y: nearest_int(x * sin + y * cos) }
}

// The measures' types keep a joint within 200 m of its work point, so this never clamps. It's
// written so that it can't panic, which lets the promises measure any two points.
fn nearest_int(number: F64) -> Int { number.round().to_int_clamped(-(1 << 53), 1 << 53) }

pub fn distance(a: Point, b: Point) -> Mm {
  (x, y) = (F64(a.x) - F64(b.x), F64(a.y) - F64(b.y))
  Mm.units(nearest_int((x * x + y * y).sqrt() / F64(microns_per_tenth)))
}

// A rectangle that lies on a work line. It starts `along` that line from the work point, and its
// centre line is `across` to the left of it.
pub data Outline {
  length: Span,
  width: Span,
  angle: Angle = 0,
  along: Offset = 0,
  across: Offset = 0,
}

pub Outline is Json

// A local point is measured from the middle of the outline's starting end, along and then across.
pub fn Outline.to_plan(self, local: Point) -> Point {
  local.plus(point(@along, @across)).turned(@angle)
}

pub fn Outline.to_local(self, at: Point) -> Point {
  at.turned(-@angle).minus(point(@along, @across))
}

// How far a point is from the nearer end and the nearer side. It's negative beyond them.
pub data Margins { end: Mm, side: Mm }

pub fn Outline.margins(self, local: Point) -> Margins {
  size = point(@length, @width)
  Margins { end: to_mm(min(local.x, size.x - local.x)), side: to_mm(size.y / 2 - local.y.abs()) }
}

// Moves an outline in the plan, by a whole number of `step`s each way. It's none if that's too far.
pub fn Outline.moved(self, by: Point, step: Mm = 0.1) -> Outline? {
  shift = by.turned(-@angle)
  along = try Offset.of(@along + in_steps(to_mm(shift.x), step))
  across = try Offset.of(@across + in_steps(to_mm(shift.y), step))
  Outline { ..self, along, across }
}

fn in_steps(measure: Mm, step: Mm) -> Mm {
  step * (measure.units * 2 + step.units).floor_div(step.units * 2)
}

pub fn Outline.rect(self) -> Rect {
  start = point(@along, @across)
  size = point(@length, @width)
  Rect {
    angle: @angle,
    least: Point { x: start.x, y: start.y - size.y / 2 },
    most: Point { x: start.x + size.x, y: start.y + size.y / 2 },
  }
}

// The rectangle between two corners, once it's been turned about the work point.
pub data Rect { angle: Angle, least: Point, most: Point }

// This is 0 for a point on the rectangle.
pub fn Rect.distance_to(self, at: Point) -> Mm {
  unturned = at.turned(-@angle)
  nearest = Point {
    x: max(@least.x, min(unturned.x, @most.x)),
    y: max(@least.y, min(unturned.y, @most.y)),
  }

  distance(unturned, nearest)
}

pub fn Rect.covers(self, at: Point) -> Bool { @distance_to(at) == 0 }

// The corners in the plan, anticlockwise.
pub fn Rect.corners(self) -> List<Point> {
  unturned = [@least, Point { x: @most.x, y: @least.y }, @most, Point { x: @least.x, y: @most.y }]
  unturned.map(corner => corner.turned(@angle))
}

// Rectangles that only touch don't overlap. Two are apart just when one of them is wholly beyond an
// edge of the other.
pub fn Rect.overlaps(self, other: Rect) -> Bool {
  not @has_beyond_an_edge(other) and not other.has_beyond_an_edge(self)
}

fn Rect.has_beyond_an_edge(self, other: Rect) -> Bool {
  corners = other.corners().map(corner => corner.turned(-@angle))
  corners.all(it => to_mm(it.x - @least.x) <= 0)
    or corners.all(it => to_mm(it.x - @most.x) >= 0)
    or corners.all(it => to_mm(it.y - @least.y) <= 0)
    or corners.all(it => to_mm(it.y - @most.y) >= 0)
}
