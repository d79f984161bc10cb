// What the drawings share. They're drawn in millimetres, with y running down as it does in SVG.
import ../rules/geometry { Point }
import ../rules/joint { base_id }

pub data Dot { x: F64, y: F64 }

pub fn dot(at: Point) -> Dot { Dot { x: F64(at.x) / 1000.0, y: F64(-at.y) / 1000.0 } }

pub fn Dot.moved(self, x: F64, y: F64) -> Dot { Dot { x: @x + x, y: @y + y } }

// The text of a polygon's `points`.
pub fn points(dots: [Dot]) -> Text {
  dots.map(it => "{it.x.to_fixed(1)},{it.y.to_fixed(1)}").join(" ")
}

pub fn hexagon(centre: Dot, across_flats: F64) -> List<Dot> {
  radius = across_flats / (3.0).sqrt()
  List.filled_by(6, corner => {
    angle = (60.0 * F64(corner)).to_radians()
    centre.moved(radius * angle.cos(), radius * angle.sin())
  })
}

// The part of the paper that a drawing shows.
pub data Frame { left: F64, top: F64, width: F64, height: F64 }

fn bounds_of(dots: [Dot]) -> Frame {
  (xs, ys) = (dots.map(it => it.x), dots.map(it => it.y))
  (left, top) = (xs.min() else 0.0, ys.min() else 0.0)
  Frame { left, top, width: (xs.max() else 0.0) - left, height: (ys.max() else 0.0) - top }
}

// How many times wider than tall the dots are spread.
pub fn aspect_of(dots: [Dot]) -> F64 {
  bounds = bounds_of(dots)
  bounds.width / max(bounds.height, 1.0)
}

// A frame of the given proportions that has all the dots in it. `margin` is the share that's added.
pub fn frame_round(dots: [Dot], aspect: F64, margin: F64 = 0.14) -> Frame {
  bounds = bounds_of(dots)
  width = max(max(bounds.width, bounds.height * aspect), 100.0) * (1.0 + margin)
  height = width / aspect
  Frame {
    left: bounds.left + (bounds.width - width) / 2.0,
    top: bounds.top + (bounds.height - height) / 2.0,
    width,
    height,
  }
}

// Lettering is sized in hundredths of the frame's width, so it reads the same for any size of
// joint.
pub fn Frame.unit(self) -> F64 { @width / 100.0 }

// The style sheet has a colour for each tint. The base plate's is 0.
pub fn tint_of(plate: Int) -> Int {
  if plate == base_id { 0 } else { (plate - 1).floor_mod(7) + 1 }
}

test "a frame keeps its proportions, and has the dots in its middle" {
  frame = frame_round([Dot { x: 100.0, y: 0.0 }, Dot { x: 200.0, y: 500.0 }], 2.0)
  expect [frame.left, frame.top, frame.width, frame.height].map(it => it.round())
    == [-420.0, -35.0, 1140.0, 570.0]
}
