// A section along one bolt, with the near side on the left. Any steel that's close to the bolt is
// swung into the section, at its true distance from the axis.
import ../rules/bolts { Bolt, Ply }
import ../rules/geometry { distance }
import ../rules/readings {
  Envelope, entry_envelope, is_blocked, is_misaligned, is_ply, length_of, spanner_envelope,
  wrench_envelope,
}
import ../rules/shop { Shop }
import ../rules/stack { Solid }
import ../rules/units { Mm, figure }
import ./pen { Dot, frame_round, points, tint_of }

fn x_of(level: Mm) -> F64 { F64(-level) }

pub view Section(bolt: Bolt, solids: [Solid], shop: Shop) {
  (wrench, entry) = (wrench_envelope(bolt, shop), entry_envelope(bolt, shop))
  half_height = F64(wrench.radius) * 2.2
  frame = frame_round(
    [
      Dot { x: x_of(max(wrench.high, entry.high)), y: -half_height },
      Dot { x: x_of(min(wrench.low, entry.low)), y: half_height },
    ],
    1.75,
  )
  reach = frame.height * 0.33

  <svg
    class="drawing section"
    viewBox="{frame.left} {frame.top} {frame.width} {frame.height}"
    role="img"
    aria-label="Section through bolt {bolt.mark()}"
    font-size={frame.unit() * 3.0}
  >
    for i, solid in solids key i {
      if not is_ply(solid, bolt) { <NearbySteel solid={solid} bolt={bolt} reach={reach}/> }
    }
    <Room envelope={wrench} label="wrench" bolt={bolt} solids={solids}/>
    <Room envelope={entry} label="way in" bolt={bolt} solids={solids}/>
    <Room envelope={spanner_envelope(bolt, shop)} label="" bolt={bolt} solids={solids}/>
    for ply in bolt.plies key ply.plate {
      <CutPly ply={ply} bolt={bolt} shop={shop} reach={reach}/>
    }
    <Hardware bolt={bolt} shop={shop} dimension_y={reach * 1.12}/>
    for ply in bolt.plies key ply.plate {
      if ply.hole is none {
        <Band class="undrilled" from={ply.low} to={ply.high()} diameter={bolt.size.diameter}/>
      } else if is_misaligned(ply, bolt, shop) {
        <Band class="misaligned" from={ply.low} to={ply.high()} diameter={bolt.size.diameter}/>
      }
    }
    <text class="note" x={x_of(bolt.near_face() + bolt.far_face()) / 2.0} y={-reach * 1.25}>
      "grip {figure(bolt.grip)}"
    </text>
    <text class="side" x={frame.left + frame.unit() * 10.0} y={-reach * 1.25}>"← near"</text>
    <text class="side" x={frame.left + frame.unit() * 91.0} y={-reach * 1.25}>"far →"</text>
  </svg>
}

// A cylinder on the bolt's axis, between two levels.
view Band(from: Mm, to: Mm, diameter: Mm, ...rect) {
  <rect
    x={x_of(max(from, to))}
    y={F64(-diameter) / 2.0}
    width={F64((to - from).abs())}
    height={F64(diameter)}
    ...
  />
}

view NearbySteel(solid: Solid, bolt: Bolt, reach: F64) {
  away = F64(solid.rect.distance_to(bolt.at))

  if away < reach {
    <rect
      class="nearby"
      data-tint={if solid.kind == :obstruction { none } else { tint_of(solid.owner) }}
      x={x_of(solid.high)}
      y={-reach}
      width={F64(solid.high - solid.low)}
      height={if away == 0.0 { reach * 2.0 } else { reach - away }}
    />
  }
}

view Room(envelope: Envelope, label: Str, bolt: Bolt, solids: [Solid]) {
  <g class="room" class.blocked={is_blocked(bolt, envelope, solids)} data-check={envelope.check}>
    <Band from={envelope.low} to={envelope.high} diameter={envelope.radius * 2}/>
    <text x={x_of(envelope.low + envelope.high) / 2.0} y={F64(envelope.radius)} dy="0.9em">
      {label}
    </text>
  </g>
}

// A hole that's out of line is drawn that far above the axis.
view CutPly(ply: Ply, bolt: Bolt, shop: Shop, reach: F64) {
  (x, width) = (x_of(ply.high()), F64(ply.thickness))

  <g class="ply" data-tint={tint_of(ply.plate)}>
    <rect class="steel" x={x} y={-reach} width={width} height={reach * 2.0}/>
    if ply.hole is some(hole) {
      diameter = F64(shop.hole_diameter(hole.size))
      top = -F64(distance(hole.at, bolt.at)) - diameter / 2.0
      <rect class="hole" x={x} y={top} width={width} height={diameter}/>
    }
  </g>
}

view Hardware(bolt: Bolt, shop: Shop, dimension_y: F64) {
  (size, entries, fitting) = (bolt.size, shop.table_for(bolt.size), bolt.fitting)
  is_nut_near = fitting.nut_side == :near
  toward_nut = if is_nut_near { 1 } else { -1 }
  head_face = if is_nut_near { bolt.far_face() } else { bolt.near_face() }
  nut_face = if is_nut_near { bolt.near_face() } else { bolt.far_face() }
  washer = entries.washer * toward_nut
  nut_washers = fitting.nut_washers + bolt.packing()
  under_head = head_face - washer * fitting.head_washers
  under_nut = nut_face + washer * nut_washers
  length = length_of(bolt, shop)
  tip = under_head + length * toward_nut

  <g class="hardware">
    <Band class="shank" from={under_head} to={tip} diameter={size.diameter}/>
    <Thread
      from={tip - min(entries.thread, length) * toward_nut}
      to={tip}
      diameter={size.diameter}
    />
    <Hexagon
      class="head"
      from={under_head}
      to={under_head - size.head_height * toward_nut}
      width={size.across_flats}
    />
    <Hexagon
      class="nut"
      from={under_nut}
      to={under_nut + entries.nut * toward_nut}
      width={size.across_flats}
    />
    for i in 0..fitting.head_washers {
      <Band
        class="washer"
        from={head_face - washer * i}
        to={head_face - washer * (i + 1)}
        diameter={size.washer_diameter}
      />
    }
    for i in 0..nut_washers {
      <Band
        class="washer"
        from={nut_face + washer * i}
        to={nut_face + washer * (i + 1)}
        diameter={size.washer_diameter}
      />
    }
  </g>
  <LengthLine from={x_of(under_head)} to={x_of(tip)} y={dimension_y}>
    if bolt.choice is none { "needs {figure(length)}" } else { "length {figure(length)}" }
  </LengthLine>
}

view Hexagon(from: Mm, to: Mm, width: Mm, ...g) {
  <g ...>
    <Band from={from} to={to} diameter={width}/>
    <Band from={from} to={to} diameter={width.div(2, :down)}/>
  </g>
}

view Thread(from: Mm, to: Mm, diameter: Mm) {
  (start, radius) = (x_of(max(from, to)), F64(diameter) / 2.0)
  half_turns = (to - from).abs().to_int(:down) * 2 / 3
  crests = List.filled_by(half_turns + 1, i => Dot {
    x: start + F64(i) * 1.5,
    y: if i % 2 == 0 { radius } else { -radius },
  })

  <polyline class="thread" points={points(crests)}/>
}

view LengthLine(from: F64, to: F64, y: F64, children: view()) {
  ends = [
    Dot { x: from, y: y * 0.93 },
    Dot { x: from, y },
    Dot { x: to, y },
    Dot { x: to, y: y * 0.93 },
  ]

  <polyline class="length-line" points={points(ends)}/>
  <text class="note" x={(from + to) / 2.0} y={y} dy="0.9em">children()</text>
}
