// A plain model of the plane geometry, in millimetres and with no rounding. The real code turns a
// point into a plate's own frame. This stays in the plan, and works from each plate's corners.
import ./geometry { Outline, Point }
import ./joint { Pattern, Spot }

// The real code keeps its points to a micrometre, and turns each up to three times.
pub const slop = 0.004

pub data Xy { x: F64, y: F64 }

pub const origin = Xy { x: 0.0, y: 0.0 }

pub fn xy_of(point: Point) -> Xy { Xy { x: F64(point.x) / 1000.0, y: F64(point.y) / 1000.0 } }

// Faces along a bearing, and then goes forward and to the left.
pub fn Xy.walk(self, degrees: F64, forward: F64, left: F64) -> Xy {
  (ahead, aside) = (degrees.to_radians(), (degrees + 90.0).to_radians())
  Xy {
    x: @x + forward * ahead.cos() + left * aside.cos(),
    y: @y + forward * ahead.sin() + left * aside.sin(),
  }
}

pub fn Xy.distance(self, other: Xy) -> F64 { (@x - other.x).hypot(@y - other.y) }

pub data Edge { from: Xy, to: Xy }

// How far a point is to the left of the edge's line.
pub fn Edge.depth(self, at: Xy) -> F64 {
  cross = (@to.x - @from.x) * (at.y - @from.y) - (@to.y - @from.y) * (at.x - @from.x)
  cross / @from.distance(@to)
}

// The edges go anticlockwise: the right side, the far end, the left side and the starting end.
pub data Shape { edges: List<Edge> }

fn start_of(outline: Outline) -> Xy {
  origin.walk(F64(outline.angle), F64(outline.along), F64(outline.across))
}

// The part of an outline that's between two distances to the left of its centre line.
pub fn strip_of(outline: Outline, right: F64, left: F64) -> Shape {
  length = F64(outline.length)
  corners = [(0.0, right), (length, right), (length, left), (0.0, left)].map(
    ((along, across)) => start_of(outline).walk(F64(outline.angle), along, across)
  )
  Shape { edges: List.filled_by(4, i => Edge { from: corners[i], to: corners[(i + 1) % 4] }) }
}

pub fn shape_of(outline: Outline) -> Shape {
  strip_of(outline, F64(outline.width) / -2.0, F64(outline.width) / 2.0)
}

pub fn Shape.end_margin(self, at: Xy) -> F64 { min(@edges[1].depth(at), @edges[3].depth(at)) }

pub fn Shape.side_margin(self, at: Xy) -> F64 { min(@edges[0].depth(at), @edges[2].depth(at)) }

pub fn Shape.distance(self, at: Xy) -> F64 {
  min(@end_margin(at), 0.0).hypot(min(@side_margin(at), 0.0))
}

// How far one of two shapes would have to move to be clear of the other. It's negative if they are.
pub fn overlap(a: Shape, b: Shape) -> F64 {
  var least = 1e9
  for (shape, other) in [(a, b), (b, a)] {
    for edge in shape.edges {
      var deepest = -1e9
      for corner in other.edges { deepest = max(deepest, edge.depth(corner.from)) }
      least = min(least, deepest)
    }
  }

  least
}

// Line 0 is the leftmost.
pub fn centre_of(outline: Outline, pattern: Pattern, spot: Spot) -> Xy {
  gauge = F64(pattern.gauge)
  start_of(outline)
    .walk(F64(outline.angle), F64(pattern.along), F64(pattern.across))
    .walk(
      F64(outline.angle) + F64(pattern.angle),
      F64(pattern.pitch) * F64(spot.row),
      gauge * F64(pattern.lines - 1) / 2.0 - gauge * F64(spot.line),
    )
}
