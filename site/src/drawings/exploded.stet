// The stack seen from an angle and pulled apart, with the near side on top. Each bolt is a line
// through the holes that it has to pass.
import ../rules/bolts { Bolt }
import ../rules/geometry { Point }
import ../rules/joint { Joint, Side, base_id }
import ../rules/readings { is_misaligned }
import ../rules/review { Review }
import ../rules/shop { Shop }
import ../rules/stack { Layer, Solid }
import ../rules/units { Mm }
import ./pen { Dot, dot, frame_round, hexagon, points, tint_of }

// The sine and cosine of the angle that the stack is looked down on from.
const squash = 0.5
const rise = 0.866

// `turn` is in degrees, and `spread` is the millimetres that each tier is lifted from the last.
pub data Camera { turn: F64, spread: F64 }

fn Camera.project(self, at: Point, level: Mm, tier: Int) -> Dot {
  flat = dot(at)
  (sin, cos) = (@turn.to_radians().sin(), @turn.to_radians().cos())
  height = F64(level) + F64(tier) * @spread
  Dot { x: flat.x * cos - flat.y * sin, y: (flat.x * sin + flat.y * cos) * squash - height * rise }
}

fn Camera.face(self, solid: Solid, level: Mm, tier: Int) -> List<Dot> {
  solid.rect.corners().map(corner => @project(corner, level, tier))
}

// The base plate's tier is 0, and plates that lie against the same level share a tier. An
// obstruction moves with the outermost plates on its side.
fn tier_of(part: Int, joint: Joint, layers: [Layer]) -> Int {
  if part == base_id { return 0 }
  layer: read Layer? = layers.first_where(it => it.plate.id == part)
  side = layer?.side else joint.obstruction(part)?.side else Side.near
  seats = layers.filter(it => it.side == side and it.plate.id != base_id).map(seat_of)
  reached = if layer is some(own) { seats.filter(seat => seat <= seat_of(own)) } else { seats }
  Set.of(reached).size * if side == :near { 1 } else { -1 }
}

// How far out a layer's inner face is.
fn seat_of(layer: Layer) -> Mm {
  if layer.side == :near { layer.low } else { -layer.high() }
}

data Piece { solid: Solid, tier: Int }

// In the order that they're painted: from the bottom up, and then from the back.
fn pieces_of(joint: Joint, review: Review, camera: Camera) -> List<Piece> {
  pieces =
    review.solids.map(solid => Piece { solid, tier: tier_of(solid.owner, joint, review.layers) })
  pieces.sorted_by(piece => {
    depth = camera.face(piece.solid, 0, 0).sum(corner => corner.y)
    (piece.tier, piece.solid.high.units, depth.to_int() else 0)
  })
}

pub view Exploded(
  joint: Joint,
  review: Review,
  shop: Shop,
  camera: Camera,
  part: Int,
  bolt: Int?,
  on.part: Int,
  on.bolt: Int,
) {
  pieces = pieces_of(joint, review, camera)
  corners = pieces.flat_map(
    it => camera.face(it.solid, it.solid.low, it.tier)
      + camera.face(it.solid, it.solid.high, it.tier)
  )
  frame = frame_round(corners, 1.45)

  <svg
    class="drawing exploded"
    viewBox="{frame.left} {frame.top} {frame.width} {frame.height}"
    role="img"
    aria-label="The stack of joint {joint.mark}, pulled apart"
  >
    for i, piece in pieces key i {
      owner = piece.solid.owner
      <Block
        piece={piece}
        camera={camera}
        class.selected={owner == part}
        on.click={on.part(owner)}
      />
      if piece.solid.kind == :plate
          and review.layers.first_where(it => it.plate.id == owner) is some(layer) {
        <Holes layer={layer} tier={piece.tier} camera={camera} shop={shop}/>
        for each in review.bolts {
          position = each.plies.find_where(ply => ply.plate == owner) else continue
          <Stem
            bolt={each}
            position={position}
            tier={piece.tier}
            tier_above={tier_of(each.plies[max(position - 1, 0)].plate, joint, review.layers)}
            camera={camera}
            shop={shop}
            class.faulty={review.is_faulty(each)}
            class.selected={each.number == bolt}
          />
        }
      }
    }
    for each in review.bolts {
      top = each.plies.first() else continue
      <Tag
        bolt={each}
        foot={camera.project(each.at, top.high(), tier_of(top.plate, joint, review.layers))}
        lift={camera.spread * 0.2}
        class.faulty={review.is_faulty(each)}
        class.selected={each.number == bolt}
        on.click={on.bolt(each.number)}
      />
    }
  </svg>
}

view Block(piece: Piece, camera: Camera, ...g) {
  Piece { solid, tier } = piece
  (top, bottom) = (camera.face(solid, solid.high, tier), camera.face(solid, solid.low, tier))

  <g
    class="solid {solid.kind}"
    role="presentation"
    data-tint={if solid.kind == :obstruction { none } else { tint_of(solid.owner) }}
    ...
  >
    for i in 0..4 {
      next = (i + 1) % 4
      // The corners go anticlockwise, so the edges that run to the right are the ones in front.
      if top[next].x > top[i].x {
        <polygon class="edge" points={points([top[i], top[next], bottom[next], bottom[i]])}/>
      }
    }
    <polygon class="top" points={points(top)}/>
  </g>
}

view Holes(layer: Layer, tier: Int, camera: Camera, shop: Shop) {
  for i, hole in layer.holes key i {
    centre = camera.project(hole.at, layer.high(), tier)
    radius = F64(shop.hole_diameter(hole.size)) / 2.0
    <ellipse class="hole" cx={centre.x} cy={centre.y} rx={radius} ry={radius * squash}/>
  }
}

// The part of a bolt's line from one ply up to the next.
view Stem(
  bolt: Bolt,
  position: Size,
  tier: Int,
  tier_above: Int,
  camera: Camera,
  shop: Shop,
  ...g,
) {
  ply = bolt.plies[position]
  foot = camera.project(bolt.at, ply.high(), tier)
  radius = F64(bolt.size.diameter)
  is_out = is_misaligned(ply, bolt, shop)

  <g class="stem" ...>
    if ply.hole is none or is_out {
      <ellipse
        class="flaw"
        class.missing={not is_out}
        cx={foot.x}
        cy={foot.y}
        rx={radius}
        ry={radius * squash}
      />
    }
    if position > 0 {
      <polyline
        points={points([foot, camera.project(bolt.at, bolt.plies[position - 1].low, tier_above)])}
      />
    }
  </g>
}

// A bolt's number stands over its top ply. These are painted last, so that no leg hides one.
view Tag(bolt: Bolt, foot: Dot, lift: F64, ...g) {
  diameter = F64(bolt.size.diameter)
  centre = foot.moved(0.0, -diameter - lift)

  <g class="stem tag" role="presentation" ...>
    <polyline points={points([foot, centre])}/>
    <polygon points={points(hexagon(centre, diameter * 1.6))}/>
    <text x={centre.x} y={centre.y} font-size={diameter}>"{bolt.number}"</text>
  </g>
}
