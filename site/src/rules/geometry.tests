import ./plane { shape_of, slop, xy_of }

const diagonal = Outline { length: 400, width: 100, angle: 90, along: 50, across: 10 }

fn overlap(a: Outline, b: Outline) -> Bool { a.rect().overlaps(b.rect()) }

test "distances are rounded to the nearest tenth" {
  expect distance(point(1, 2), point(31, 42)) == 50
  expect distance(point(0, 0), point(1, 1)) == 1.4
  expect distance(point(0, 0), point(2, 3)) == 3.6
  expect distance(point(0, 0), point(3, 5)) == 5.8
  expect distance(point(0, 0), point(2, 4)) == 4.5
}

test "an outline is offset along its work line and to the left of it" {
  expect diagonal.rect().corners()
    == [point(40, 50), point(40, 450), point(-60, 450), point(-60, 50)]
  expect diagonal.margins(point(370, -20)) == Margins { end: 30, side: 30 }
}

test "an outline covers its edge, and nothing past it" {
  expect diagonal.rect().covers(point(40, 450))
  expect not diagonal.rect().covers(point(40.1, 100))
  expect not diagonal.rect().covers(point(0, 49.9))
}

test "the distance to an outline is to its nearest edge or corner" {
  expect diagonal.rect().distance_to(point(0, 100)) == 0
  expect diagonal.rect().distance_to(point(-72, 100)) == 12
  expect diagonal.rect().distance_to(point(70, 490)) == 50
}

test "turning a plate changes nothing that's measured on it" (
  outline: Outline,
  x: Offset,
  y: Offset,
  pitch: Span,
) {
  (first, second) = (outline.to_plan(point(x, y)), outline.to_plan(point(x + pitch, y)))
  expect distance(first, second) == pitch
  back = outline.to_local(first)
  expect (to_mm(back.x), to_mm(back.y)) == (x, y)
}

test "plates that butt don't overlap, at any angle" (outline: Outline) {
  first = Outline { ..outline, along: 0, length: 200 }
  expect not overlap(first, Outline { ..first, along: 200 })
  expect overlap(first, Outline { ..first, along: 199.8 })
}

test "plates overlap when they cross, though neither covers a corner of the other" {
  flat = Outline { length: 400, width: 50, along: -200 }
  expect overlap(flat, Outline { ..flat, angle: 90 })
  expect overlap(flat, flat)
}

test "a diagonal that clears a corner doesn't overlap, though their bounding boxes do" {
  square = Outline { length: 100, width: 100, across: 50 }
  brace = Outline { length: 20, width: 300, angle: 45, along: 142 }
  expect not overlap(square, brace)
  expect overlap(square, Outline { ..brace, along: 141 })
}

test "an outline moves along its own work line, in steps" {
  upright = Outline { length: 100, width: 50, angle: 90, along: 3 }
  expect upright.moved(point(12, 8), step: 5) == Outline { ..upright, along: 13, across: -10 }
  expect upright.moved(point(0, 4997.1)) is none
}

test "any distance is a plain model's, to the nearest tenth" (
  outline: Outline,
  x: Offset,
  y: Offset,
) {
  at = point(x, y)
  for corner in outline.rect().corners() {
    expect (F64(distance(at, corner)) - xy_of(at).distance(xy_of(corner))).abs() <= 0.05 + slop
  }

  expected = shape_of(outline).distance(xy_of(at))
  expect (F64(outline.rect().distance_to(at)) - expected).abs() <= 0.05 + slop
}

test "any two outlines overlap just when a plain model has them half a tenth deep" (
  a: Outline,
  b: Outline,
) {
  depth = plane.overlap(shape_of(a), shape_of(b))
  if overlap(a, b) { expect depth >= 0.05 - slop } else { expect depth <= 0.05 + slop }
}
