// Points and rectangles in the plan of a joint. The origin is the work point, where the members'
// work lines meet. Seen from the near side, x runs right, y runs up and angles turn anticlockwise.
//
// Turning a plate takes its holes off any grid, so points are kept in micrometres. What's measured
// between them is rounded to 0.1 mm, and so the figure that's checked is the one that's shown.
import json { Json }
import ./units { Angle, Degrees, Mm, Offset, Span }

const microns_per_tenth = 100

pub data Point { x: Int, y: Int }

pub fn point(x: Mm, y: Mm) -> Point {
  Point { x: x.units * microns_per_tenth, y: y.units * microns_per_tenth }
}

// Rounds to the nearest 0.1 mm.
pub fn to_mm(microns: Int) -> Mm {
  Mm.units((microns + microns_per_tenth / 2).floor_div(microns_per_tenth))
}

pub fn Point.plus(self, other: Point) -> Point { Point { x: @x + other.x, y: @y + other.y } }

pub fn Point.minus(self, other: Point) -> Point { Point { x: @x - other.x, y: @y - other.y } }

// Turns the point about the origin.
pub fn Point.turned(self, angle: Degrees) -> Point {
  if angle == 0 { return self }
  radians = F64(angle).to_radians()
  (sin, cos) = (radians.sin(), radians.cos())
  (x, y) = (F64(@x), F64(@y))
  Point { x: nearest_int(x * cos - y * sin), y: nearest_int(x * sin + y * cos) }
}

fn nearest_int(number: F64) -> Int {
  number.round().to_int() else panic("a joint is only a few metres across")
}

pub fn distance(a: Point, b: Point) -> Mm {
  apart = a.minus(b)
  to_mm((apart.x * apart.x + apart.y * apart.y).isqrt())
}

// A rectangle that lies on a work line. It starts `along` that line from the work point, and its
// centre line is `across` to the left of it.
pub data Outline {
  length: Span,
  width: Span,
  angle: Angle = 0,
  along: Offset = 0,
  across: Offset = 0,
}

pub Outline is Json

// A local point is measured from the middle of the outline's starting end, along and then across.
pub fn Outline.to_plan(self, local: Point) -> Point {
  local.plus(point(@along, @across)).turned(@angle)
}

pub fn Outline.to_local(self, at: Point) -> Point {
  at.turned(-@angle).minus(point(@along, @across))
}

// How far a point is from the nearer end and the nearer side. It's negative beyond them.
pub data Margins { end: Mm, side: Mm }

pub fn Outline.margins(self, local: Point) -> Margins {
  size = point(@length, @width)
  Margins { end: to_mm(min(local.x, size.x - local.x)), side: to_mm(size.y / 2 - local.y.abs()) }
}

pub fn Outline.covers(self, at: Point) -> Bool {
  margins = @margins(@to_local(at))
  margins.end >= 0 and margins.side >= 0
}

// This is 0 for a point that the outline covers.
pub fn Outline.distance_to(self, at: Point) -> Mm {
  local = @to_local(at)
  size = point(@length, @width)
  nearest = Point { x: local.x.clamp(0, size.x), y: local.y.clamp(-size.y / 2, size.y / 2) }
  distance(local, nearest)
}

// The corners in the plan, anticlockwise.
pub fn Outline.corners(self) -> List<Point> {
  size = point(@length, @width)
  half = size.y / 2
  [(0, -half), (size.x, -half), (size.x, half), (0, half)].map(((x, y)) => @to_plan(Point { x, y }))
}

// Outlines that only touch don't overlap. Two rectangles are apart just when one of them is wholly
// beyond an edge of the other.
pub fn Outline.overlaps(self, other: Outline) -> Bool {
  not @has_beyond_an_edge(other) and not other.has_beyond_an_edge(self)
}

fn Outline.has_beyond_an_edge(self, other: Outline) -> Bool {
  size = point(@length, @width)
  corners = other.corners().map(corner => @to_local(corner))
  corners.all(it => to_mm(it.x) <= 0)
    or corners.all(it => to_mm(it.x - size.x) >= 0)
    or corners.all(it => to_mm(it.y + size.y / 2) <= 0)
    or corners.all(it => to_mm(it.y - size.y / 2) >= 0)
}
