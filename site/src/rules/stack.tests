import ./geometry { Outline }
import ./plane { centre_of, shape_of, slop, xy_of }
import ./units { Offset, Thickness }

fn strip(id: Int, thickness: Thickness, along: Offset) -> Plate {
  Plate { id, name: "", thickness, outline: Outline { length: 100, width: 80, along } }
}

const gusset = Plate {
  id: 0,
  name: "",
  thickness: 12,
  outline: Outline { length: 500, width: 200 },
}

fn lows(plates: [Plate]) -> List<Mm> { lay_out(plates).map(layer => layer.low) }

test "members side by side each lie against the base plate" {
  plates = [strip(1, 8, 0), strip(2, 10, 100), gusset, strip(3, 6, 0), strip(4, 15, 100)]
  expect lows(plates) == [12, 12, 0, -6, -15]
}

test "a plate that bridges two others lies on the thicker one" {
  expect lows([strip(5, 5, 50), strip(1, 8, 0), strip(2, 10, 100), gusset]) == [22, 12, 12, 0]
  expect lows([gusset, strip(3, 15, 0), strip(4, 6, 100), strip(5, 5, 50)]) == [0, -15, -6, -20]
}

test "a pattern is a grid about its middle, less the holes that aren't drilled" {
  undrilled: List<Spot> = [Spot { row: 1, line: 0 }]
  pattern = Pattern { along: 40, across: 10, rows: 2, lines: 2, pitch: 60, gauge: 75, undrilled }
  holes = holes_in(Plate { ..gusset, patterns: [pattern] })
  expect holes.map(hole => hole.at) == [point(40, 47.5), point(40, -27.5), point(100, -27.5)]
  expect holes[0].margins == Margins { end: 40, side: 52.5 }
}

test "holes turn with their pattern, and then move and turn with their plate" {
  pattern = Pattern { along: 40, angle: 90, rows: 2, pitch: 60 }
  outline = Outline { length: 500, width: 200, angle: 90, along: 100 }
  holes = holes_in(Plate { ..gusset, outline, patterns: [pattern] })
  expect holes.map(hole => hole.at) == [point(0, 140), point(-60, 140)]
}

test "legs and obstructions stand away from the base plate" {
  outline = Outline { length: 10, width: 10 }
  joint = Joint {
    mark: "",
    plates: [
      Plate { ..strip(1, 8, 0), section: :angle_left, leg: 70 },
      gusset,
      Plate { ..strip(2, 6, 0), section: :angle_right, leg: 50 },
    ],
    obstructions: [
      Obstruction { id: 3, name: "", outline, gap: 20, depth: 30 },
      Obstruction { id: 4, name: "", outline, side: :far, gap: 20, depth: 30 },
    ],
  }

  solids = solids_of(joint, lay_out(joint.plates)).filter(solid => solid.kind != :plate)
  expect solids.map(solid => (solid.low, solid.high)) == [(20, 90), (-56, -6), (32, 62), (-50, -20)]
  expect (solids[0].rect.least, solids[0].rect.most) == (point(0, 32), point(100, 40))
  expect (solids[1].rect.least, solids[1].rect.most) == (point(0, -40), point(100, -34))
}

test "any pattern's holes are where a plain model has them, and as far from the edges" (
  outline: Outline,
  pattern: Pattern,
) {
  shape = shape_of(outline)
  for hole in holes_in(Plate { ..gusset, outline, patterns: [pattern] }) {
    centre = centre_of(outline, pattern, hole.spot)
    expect xy_of(hole.at).distance(centre) <= slop
    expect (F64(hole.margins.end) - shape.end_margin(centre)).abs() <= 0.05 + slop
    expect (F64(hole.margins.side) - shape.side_margin(centre)).abs() <= 0.05 + slop
  }
}
