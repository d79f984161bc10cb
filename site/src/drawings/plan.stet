// The joint as it's seen from the near side.
import ../rules/bolts { Bolt }
import ../rules/geometry { Outline, point }
import ../rules/joint { Joint, Obstruction }
import ../rules/review { Review }
import ../rules/shop { Shop }
import ../rules/stack { Layer, legs_of }
import ../rules/units { Mm, figure }
import ./pen { Dot, Frame, dot, frame_round, hexagon, points, tint_of }

pub fn plan_frame(review: Review) -> Frame {
  frame_round(corners_of(review) + holes_of(review), 1.45)
}

pub fn corners_of(review: Review) -> List<Dot> {
  review.solids.flat_map(solid => solid.rect.corners()).map(dot)
}

pub fn holes_of(review: Review) -> List<Dot> {
  review.layers.flat_map(layer => layer.holes.map(hole => dot(hole.at)))
}

// A bolt's head, with its number written on it, so it's plain which hole that's for.
pub data Head { centre: Dot, across_flats: F64, font_size: F64 }

pub fn head_to_scale(bolt: Bolt) -> Head {
  across_flats = F64(bolt.size.across_flats)
  Head { centre: dot(bolt.at), across_flats, font_size: across_flats * 0.6 }
}

// `part` and `bolt` are what's selected, if anything is. A click on one is only a shortcut, since
// the form and the bolt's panel can select them by the keyboard.
pub view Plan(
  joint: Joint,
  review: Review,
  shop: Shop,
  frame: Frame,
  head_of: fn(Bolt) -> Head,
  part: Int? = none,
  bolt: Int? = none,
  on.part: Int,
  on.bolt: Int,
  children: view() = view() {},
) {
  unit = frame.unit()

  <svg
    class="drawing plan"
    viewBox="{frame.left} {frame.top} {frame.width} {frame.height}"
    role="img"
    aria-label="Plan of joint {joint.mark}"
    font-size={unit * 1.9}
  >
    for obstruction in joint.obstructions if obstruction.side == :far {
      <Block obstruction={obstruction} on.click={on.part(obstruction.id)}/>
    }
    for layer in review.layers.reversed() key layer.plate.id {
      <Steel layer={layer} on.click={on.part(layer.plate.id)}/>
    }
    for obstruction in joint.obstructions if obstruction.side == :near {
      <Block obstruction={obstruction} on.click={on.part(obstruction.id)}/>
    }
    <WorkLines joint={joint} unit={unit}/>
    for layer in review.layers key layer.plate.id { <Holes layer={layer} shop={shop}/> }
    if part is some(id) and joint.outline_of(id) is some(outline) {
      <Dimensions outline={outline} unit={unit}/>
    }
    for each in review.bolts {
      <BoltMark
        number={each.number}
        head={head_of(each)}
        is_faulty={review.is_faulty(each)}
        socket={if each.number == bolt { shop.wrench_diameter(each.size) } else { none }}
        on.click={on.bolt(each.number)}
      />
    }
    children()
  </svg>
}

view Steel(layer: Layer, on.click) {
  <g
    class="steel"
    role="presentation"
    class.far={layer.side == :far}
    data-tint={tint_of(layer.plate.id)}
    on.click={on.click()}
  >
    <title>{layer.plate.name}</title>
    <polygon class="flat" points={points(layer.rect.corners().map(dot))}/>
    for i, leg in legs_of(layer) key i {
      <polygon class="leg" points={points(leg.rect.corners().map(dot))}/>
    }
  </g>
}

view Block(obstruction: Obstruction, on.click) {
  corners = obstruction.outline.rect().corners().map(dot)

  <g class="block" role="presentation" class.far={obstruction.side == :far} on.click={on.click()}>
    <title>{obstruction.name}</title>
    <polygon points={points(corners)}/>
    <polyline points={points([corners[0], corners[2], corners[1], corners[3]])}/>
  </g>
}

view WorkLines(joint: Joint, unit: F64) {
  for plate in joint.plates {
    outline = Outline { ..plate.outline, across: 0 }
    start = dot(outline.to_plan(point(min(0, -outline.along), 0)))
    end = dot(outline.to_plan(point(max(outline.length, -outline.along), 0)))
    <polyline class="work-line" points={points([start, end])}/>
  }
  <circle class="work-point" cx="0" cy="0" r={unit * 0.6}><title>"Work point"</title></circle>
}

view Holes(layer: Layer, shop: Shop) {
  <g class="holes" data-plate={layer.plate.id}>
    for i, hole in layer.holes key i {
      centre = dot(hole.at)
      <circle cx={centre.x} cy={centre.y} r={F64(shop.hole_diameter(hole.size)) / 2.0}/>
    }
  </g>
}

// A selected bolt has its `socket` drawn round it.
view BoltMark(number: Int, head: Head, is_faulty: Bool, socket: Mm?, on.click) {
  Head { centre, across_flats, font_size } = head

  <g
    class="bolt"
    class.faulty={is_faulty}
    role="presentation"
    data-bolt={number}
    on.click={on.click()}
  >
    if socket is some(diameter) {
      <circle class="socket" cx={centre.x} cy={centre.y} r={F64(diameter) / 2.0}/>
    }
    <polygon points={points(hexagon(centre, across_flats))}/>
    <text x={centre.x} y={centre.y} font-size={font_size}>"{number}"</text>
  </g>
}

view Dimensions(outline: Outline, unit: F64) {
  corners = outline.rect().corners().map(dot)

  <g class="dimensions">
    <polygon points={points(corners)}/>
    <Dimension from={corners[2]} to={corners[3]} size={outline.length} unit={unit}/>
    <Dimension from={corners[1]} to={corners[2]} size={outline.width} unit={unit}/>
  </g>
}

// A dimension line stands outside an edge that runs anticlockwise, with its figure the right way
// up.
view Dimension(from: Dot, to: Dot, size: Mm, unit: F64) {
  (run, fall) = ((to.x - from.x) / F64(size), (to.y - from.y) / F64(size))
  (out_x, out_y) = (-fall * unit, run * unit)
  middle =
    Dot { x: (from.x + to.x) / 2.0, y: (from.y + to.y) / 2.0 }.moved(out_x * 3.2, out_y * 3.2)
  slope = if run.abs() < 0.001 { -90.0 } else { (fall / run).atan().to_degrees() }

  <polyline
    points={points([
      from,
      from.moved(out_x * 1.7, out_y * 1.7),
      to.moved(out_x * 1.7, out_y * 1.7),
      to,
    ])}
  />
  <text x={middle.x} y={middle.y} transform="rotate({slope} {middle.x} {middle.y})">
    {figure(size)}
  </text>
}
