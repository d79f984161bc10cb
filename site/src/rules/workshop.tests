// Makes up joints and tables for tests. A joint of random figures is never near to being sound, so
// these are detailed as a person would, with sizes close to the limits, and then may be spoiled.
import random { Rng }
import ./geometry { Outline }
import ./joint {
  Fitting, Grade, Joint, Obstruction, Own, Pattern, Plate, Section, Side, Spot, base_id,
}
import ./own_fitting { OwnFitting, Standing }
import ./plane { Xy, centre_of, origin }
import ./shop { BoltSize, Shop, SizeTable, typical_shop }
import ./units { Angle, Degrees, Mm }

pub fn made_up(seed: Int) -> (Joint, Shop) {
  var rng = random.new(seed)
  shop = any_shop(edit rng)
  var joint = any_node(edit rng, shop)
  if rng.chance(0.5) { spoil(edit rng, edit joint) }
  joint.has_one_length = rng.chance(0.3)
  (joint, shop)
}

fn one_of<T: Copy>(edit rng: Rng, choices: [T]) -> T { choices[rng.below(choices.size)] }

fn between(edit rng: Rng, least: Mm, most: Mm) -> Mm {
  Mm.units(rng.between(least.units, most.units))
}

// What's to spare over a limit. Now and then it's nothing, or the least amount too little.
fn slack(edit rng: Rng) -> Mm {
  match rng.below(30) {
    0 => -0.1
    1 | 2 => 0
    else => between(edit rng, 0.2, 20)
  }
}

fn any_angle(edit rng: Rng) -> Angle {
  Degrees.units(if rng.chance(0.3) { 900 * rng.between(-4, 4) } else { rng.between(-3600, 3600) })
}

fn wrapped(angle: Degrees) -> Angle { Degrees.units(angle.units % 3600) }

fn any_shop(edit rng: Rng) -> Shop {
  var shop = Shop {
    ..typical_shop(),
    tolerance: between(edit rng, 0.1, 2),
    most_packing: rng.between(0, 4),
    spare_percent: one_of(edit rng, [0, 5, 10, 33, 100]),
  }

  for size in BoltSize.all {
    shop.table_for(size) = any_entries(edit rng, shop.table_for(size))
  }

  shop
}

// Some of these limits are too lax to count, so that the bolt's own size has to set them.
fn any_entries(edit rng: Rng, typical: SizeTable) -> SizeTable {
  var entries = SizeTable {
    clearance: between(edit rng, 0.2, 4),
    end_distance: between(edit rng, 5, typical.end_distance + 10),
    edge_distance: between(edit rng, 5, typical.edge_distance + 10),
    spacing: between(edit rng, 20, typical.spacing + 20),
    socket_diameter: typical.socket_diameter + between(edit rng, -25, 8),
    wrench_length: between(edit rng, 10, 200),
    spanner_diameter: typical.spanner_diameter + between(edit rng, -25, 8),
    washer: between(edit rng, 2, 5),
    nut: typical.nut + between(edit rng, -2, 2),
    stick_out: between(edit rng, 0, 6),
    thread: typical.thread + between(edit rng, 2, 8),
    stock: [],
  }

  for length in 20..200 by 5 {
    if rng.chance(0.8) { entries.stock.push(Mm(length)) }
  }

  rng.shuffle(edit entries.stock)
  entries
}

fn any_fitting(edit rng: Rng) -> Fitting {
  Fitting {
    nut_side: one_of(edit rng, Side.all),
    head_washers: rng.between(0, 4),
    nut_washers: rng.between(0, 4),
  }
}

fn any_own(edit rng: Rng) -> Own {
  fitting = any_fitting(edit rng)
  match rng.below(3) {
    0 => Own { nut_side: fitting.nut_side }
    1 => Own { washers: fitting.washers() }
    else => Own { nut_side: fitting.nut_side, washers: fitting.washers() }
  }
}

fn any_spot(edit rng: Rng, pattern: Pattern) -> Spot {
  Spot { row: rng.below(pattern.rows), line: rng.below(pattern.lines) }
}

// Up to three members meet on a gusset, each on its near side, its far side or both.
fn any_node(edit rng: Rng, shop: Shop) -> Joint {
  outline = Outline {
    length: 1400,
    width: 1400,
    angle: any_angle(edit rng),
    along: -700,
    across: between(edit rng, -20, 20),
  }

  gusset = Plate { id: base_id, name: "Gusset", thickness: between(edit rng, 6, 25), outline }
  var joint = Joint {
    mark: "G",
    grade: one_of(edit rng, Grade.all),
    fitting: any_fitting(edit rng),
    plates: [gusset],
  }

  var bearing = any_angle(edit rng)
  for _ in 0..rng.between(1, 3) {
    add_member(edit rng, edit joint, shop, bearing)
    bearing = wrapped(bearing + Degrees.units(one_of(edit rng, [900, rng.between(500, 1300)])))
  }

  for edit plate in joint.plates {
    for edit pattern in plate.patterns {
      if rng.chance(0.2) {
        pattern.fittings.push(OwnFitting {
          spot: any_spot(edit rng, pattern),
          own: any_own(edit rng),
          standing: if rng.chance(0.1) {
            one_of(edit rng, [Standing.doubtful(:on_its_way), :aside(none)])
          } else {
            :sure
          },
        })
      }
    }
  }

  joint
}

fn add_member(edit rng: Rng, edit joint: Joint, shop: Shop, angle: Angle) {
  size = one_of(edit rng, BoltSize.all)
  entries = shop.table_for(size)
  tool = max(max(entries.socket_diameter, entries.spanner_diameter), size.washer_diameter)
  spacing = max(entries.spacing, (tool + size.washer_diameter).div(2, :up))
  radius = (size.diameter + entries.clearance).div(2, :up)
  holes = Pattern {
    size,
    along: max(entries.end_distance, radius) + slack(edit rng),
    across: one_of(edit rng, [0, between(edit rng, -8, 8)]),
    angle: Degrees.units(if rng.chance(0.2) { rng.between(-50, 50) } else { 0 }),
    rows: rng.between(1, 3),
    lines: rng.between(1, 2),
    pitch: spacing + slack(edit rng),
    gauge: spacing + slack(edit rng),
  }

  // Each side has one plate or two, and the outer of two may cover just the first row.
  (along, across) = (between(edit rng, 130, 220), between(edit rng, -15, 15))
  sides = one_of(edit rng, [[Side.near, :near], [:far, :far], [:near, :far]])
  for side in Set.of(sides).keys() {
    layers = rng.between(1, 2)
    for layer in 0..layers {
      thickness = between(edit rng, 4, 20)
      section = if layer == layers - 1 and rng.chance(0.5) {
        one_of(edit rng, Section.all)
      } else {
        :flat
      }

      pattern = Pattern {
        ..holes,
        rows: if layer == 1 and rng.chance(0.5) { 1 } else { holes.rows },
      }

      edge = if section == :flat {
        max(entries.edge_distance, radius)
      } else {
        thickness + tool.div(2, :up)
      }

      length = holes.along * 2 + holes.pitch * (pattern.rows - 1)
      width = holes.gauge * (holes.lines - 1) + (edge + holes.across.abs() + slack(edit rng)) * 2
      id = joint.free_id()
      outline = Outline { length, width, angle, along, across }
      plate = Plate {
        id,
        name: "Plate {id}",
        thickness,
        outline,
        section,
        leg: between(edit rng, 5, 120),
        patterns: [pattern],
      }

      if side == :near { joint.plates.insert(0, plate) } else { joint.plates.push(plate) }
    }
  }

  member = Outline { length: 1, width: 1, angle, along, across }
  if edit joint.plate(base_id) is some(gusset) {
    gusset.patterns.push(copied(holes, member, gusset.outline))
  }

  if rng.chance(0.5) {
    add_obstruction(
      edit rng,
      edit joint,
      centre_of(member, holes, any_spot(edit rng, holes)),
      size,
      entries,
    )
  }
}

// How far a point is along a line through the work point, and how far to its left.
fn measured(at: Xy, angle: Angle) -> (Mm, Mm) {
  (ahead, aside) = (origin.walk(F64(angle), 1.0, 0.0), origin.walk(F64(angle), 0.0, 1.0))
  (nearest_mm(at.x * ahead.x + at.y * ahead.y), nearest_mm(at.x * aside.x + at.y * aside.y))
}

fn nearest_mm(mm: F64) -> Mm {
  Mm.units((mm * 10.0).round().to_int() else panic("it's finite"))
}

// The same holes, as they're entered on another plate.
fn copied(pattern: Pattern, from: Outline, to: Outline) -> Pattern {
  middle = centre_of(from, Pattern { ..pattern, lines: 1 }, Spot { row: 0, line: 0 })
  (along, across) = measured(middle, to.angle)
  Pattern {
    ..pattern,
    along: along - to.along,
    across: across - to.across,
    angle: wrapped(pattern.angle + from.angle - to.angle),
  }
}

// The block is about as far from the hole as one of the bolt's tools needs.
fn add_obstruction(edit rng: Rng, edit joint: Joint, hole: Xy, size: BoltSize, entries: SizeTable) {
  diameter = one_of(edit rng, [
    entries.socket_diameter,
    entries.spanner_diameter,
    size.washer_diameter,
    size.diameter + entries.clearance,
  ])
  angle = any_angle(edit rng)
  (along, across) = measured(hole, angle)
  outline = Outline {
    length: between(edit rng, 1, 40),
    width: between(edit rng, 1, 40),
    angle,
    along: along + diameter.div(2, :up) + between(edit rng, -0.3, 0.3),
    across: across + between(edit rng, -3, 3),
  }

  gap = one_of(edit rng, [0, between(edit rng, 0, 60), between(edit rng, 0, 250)])
  id = joint.free_id()
  joint.obstructions.push(Obstruction {
    id,
    name: "Block {id}",
    outline,
    side: one_of(edit rng, Side.all),
    gap,
    depth: between(edit rng, 1, 60),
  })
}

// Makes one of the slips that a detailer might.
fn spoil(edit rng: Rng, edit joint: Joint) {
  if rng.chance(0.2) { return rng.shuffle(edit joint.plates) }
  if rng.chance(0.1) { return pull_out(edit rng, edit joint) }
  edit plate = joint.plates[rng.below(joint.plates.size)]
  at = rng.below(plate.patterns.size)
  pattern = copy plate.patterns[at]
  match rng.below(12) {
    0 | 1 => plate.outline.along += between(edit rng, -2, 2)
    2 => plate.outline.across += between(edit rng, -40, 40)
    3 => plate.outline.angle = wrapped(plate.outline.angle + Degrees.units(rng.between(-5, 5)))
    4 => plate.patterns[at].undrilled.push(any_spot(edit rng, pattern))
    5 => plate.patterns[at].size = one_of(edit rng, BoltSize.all)
    6 => plate.patterns[at].rows += 1
    7 => plate.patterns.push(Pattern {
      ..pattern,
      rows: 1,
      along: pattern.along + between(edit rng, 0, 40),
    })
    8 => plate.thickness = between(edit rng, 100, 200)
    9 => plate.section = one_of(edit rng, Section.all)
    10 => plate.outline.length += between(edit rng, 0, 100)
    else => {
      plate.patterns.clear()
      if rng.chance(0.5) { plate.outline.along += 2000 }
    }
  }
}

// Takes a member's plates off the gusset together, so that they're bolted only to each other.
fn pull_out(edit rng: Rng, edit joint: Joint) {
  angle = joint.plates[rng.below(joint.plates.size)].outline.angle
  for edit plate in joint.plates {
    if plate.id != base_id and plate.outline.angle == angle { plate.outline.along += 2000 }
  }
}
