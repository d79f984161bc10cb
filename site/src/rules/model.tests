// A slow, plain model of a whole review, written from the rules in README.md. It calls none of the
// code that it checks. Its measures are in tenths of a millimetre.
import ./joint { Fitting, Joint, Own, Plate, Section, Spot }
import ./plane { Shape, Xy, centre_of, overlap, shape_of, slop, strip_of }
import ./review { Finding, Review }
import ./readings { Subject }
import ./shop { BoltSize, Shop, SizeTable }

// `length` is 0 if nothing in stock fits.
pub data Fastener {
  size: BoltSize,
  plates: List<Int>,
  grip: Int,
  fitting: Fitting,
  length: Int,
  packing: Int,
}

// The faults are in words, as in "B2 wrench leg 3", and are sorted.
pub data Verdict { bolts: List<Fastener>, faults: List<Text> }

// This is none if a measure is so near half a tenth that the verdict could fairly go either way.
pub fn verdict_on(joint: Joint, shop: Shop) -> Verdict? {
  verdict = Model { joint, shop, bias: slop }.verdict()
  if verdict == Model { joint, shop, bias: -slop }.verdict() { verdict } else { none }
}

// Puts a real review in the model's terms.
pub fn verdict_of(review: Review) -> Verdict {
  bolts = review.bolts.map(bolt => Fastener {
    size: bolt.size,
    plates: bolt.plies.map(ply => ply.plate),
    grip: bolt.grip.units,
    fitting: bolt.fitting,
    length: bolt.choice?.length.units else 0,
    packing: bolt.choice?.packing else 0,
  })

  Verdict { bolts, faults: Set.of(review.findings.map(words_for)).keys().sorted() }
}

fn words_for(finding: Finding) -> Text {
  fault = match finding.fault {
    :missing_hole(plate) => "missing {plate}"
    :wrong_size(plate, _) => "size {plate}"
    :out_of_limits(reading) => "{reading.check.name} {name_of(reading.subject)}"
    :gap(nearer, farther, width) => "gap {nearer} {farther} {width.units}"
    :single_ply => "single"
    :fittings_differ => "fittings"
    :fitting_in_doubt => "doubt"
    :no_length(..) => "length"
    :too_long(..) => "overlong"
    :stray_hole(plate, _) => "stray {plate}"
    :unbolted(plate) => "unbolted {plate}"
    :loose(plates) => "loose {plates.map(id => "{id}").join(" ")}"
    :clash(a, b) => clash_of(name_of(a), name_of(b))
    :no_bolts => "empty"
    :no_mark => "unmarked"
    :shared_mark(..) => "shared"
  }

  if finding.bolt is some(number) { "B{number} {fault}" } else { fault }
}

fn name_of(subject: Subject) -> Text {
  match subject {
    :part(id) => "{id}"
    :leg_of(id) => "leg {id}"
    :next_bolt => "bolt"
  }
}

fn clash_of(a: Str, b: Str) -> Text {
  if a < b { "clash {a}, {b}" } else { "clash {b}, {a}" }
}

// `bias` is added to each measure before it's rounded.
data Model { joint: Joint, shop: Shop, bias: F64 }

// `plate` is a position in the stack, and `id` tells a hole from another in the same place.
data Drilled { id: Int, plate: Int, at: Xy, size: BoltSize, fitting: Own?, is_in_doubt: Bool }

data Block {
  owner: Int,
  name: Text,
  is_obstruction: Bool = false,
  shape: Shape,
  low: Int,
  high: Int,
}

fn Model.tenths(self, mm: F64) -> Int {
  ((mm + @bias) * 10.0).round().to_int() else panic("it's finite")
}

fn Model.apart(self, a: Xy, b: Xy) -> Int { @tenths(a.distance(b)) }

fn Model.overlaps(self, a: Shape, b: Shape) -> Bool { @tenths(overlap(a, b)) > 0 }

fn Model.shape(self, plate: Int) -> Shape { shape_of(@joint.plates[plate].outline) }

fn Model.covers(self, plate: Int, at: Xy) -> Bool { @tenths(@shape(plate).distance(at)) == 0 }

fn Model.thickness(self, plate: Int) -> Int { @joint.plates[plate].thickness.units }

fn Model.base(self) -> Int {
  @joint.plates.find_where(it => it.id == 0) else panic("there's a base")
}

fn Model.entries(self, size: BoltSize) -> SizeTable {
  [@shop.m12, @shop.m16, @shop.m20, @shop.m24, @shop.m27, @shop.m30][Int(size)]
}

// How much steel or air there is between a plate and the base plate's face on its side.
fn Model.lift(self, plate: Int) -> Int {
  var lift = 0
  for inner in min(plate, @base()) + 1..max(plate, @base()) {
    if @overlaps(@shape(plate), @shape(inner)) {
      lift = max(lift, @lift(inner) + @thickness(inner))
    }
  }

  lift
}

fn Model.low(self, plate: Int) -> Int {
  if plate == @base() { return 0 }
  if plate < @base() {
    @thickness(@base()) + @lift(plate)
  } else {
    -@lift(plate) - @thickness(plate)
  }
}

fn Model.high(self, plate: Int) -> Int { @low(plate) + @thickness(plate) }

fn Model.blocks(self) -> List<Block> {
  var blocks = List<Block>()
  for i, plate in @joint.plates {
    Plate { id, outline, section, .. } = plate
    blocks.push(Block { owner: id, name: "{id}", shape: @shape(i), low: @low(i), high: @high(i) })
    (half, thick, leg) = (F64(outline.width) / 2.0, F64(plate.thickness), plate.leg.units)
    (low, high) = if i <= @base() { (@high(i), @high(i) + leg) } else { (@low(i) - leg, @low(i)) }
    for (angle, right) in [(Section.angle_left, half - thick), (Section.angle_right, -half)] {
      if section == angle or section == :channel {
        blocks.push(Block {
          owner: id,
          name: "leg {id}",
          shape: strip_of(outline, right, right + thick),
          low,
          high,
        })
      }
    }
  }

  for it in @joint.obstructions {
    (from, to, face) = (it.gap.units, it.gap.units + it.depth.units, @thickness(@base()))
    (low, high) = if it.side == :near { (face + from, face + to) } else { (-to, -from) }
    blocks.push(Block {
      owner: it.id,
      name: "{it.id}",
      is_obstruction: true,
      shape: shape_of(it.outline),
      low,
      high,
    })
  }

  blocks
}

// The base plate's holes come first, and then the rest from the near side.
fn Model.holes(self) -> List<Drilled> {
  var holes = List<Drilled>()
  for i, plate in @joint.plates {
    for pattern in plate.patterns {
      for row in 0..pattern.rows {
        for line in 0..pattern.lines {
          spot = Spot { row, line }
          if pattern.undrilled.has(spot) { continue }
          at = centre_of(plate.outline, pattern, spot)
          kept = pattern.fittings.first_where(it => it.spot == spot)
          fitting = if kept?.standing is some(:aside(_)) { none } else { kept?.own }
          is_in_doubt = kept?.standing is some(:doubtful(_))
          holes.push(Drilled {
            id: holes.size,
            plate: i,
            at,
            size: pattern.size,
            fitting,
            is_in_doubt,
          })
        }
      }
    }
  }

  holes.filter(it => it.plate == @base()) + holes.filter(it => it.plate != @base())
}

fn Model.belongs(self, hole: Drilled, axis: Drilled) -> Bool {
  @apart(hole.at, axis.at) < axis.size.diameter.units
}

fn Model.verdict(self) -> Verdict {
  (holes, blocks) = (@holes(), @blocks())
  var axes = List<Drilled>()
  for hole in holes {
    if @covers(hole.plate, hole.at) and not axes.any(axis => @belongs(hole, axis)) {
      axes.push(hole)
    }
  }

  stacks = axes.map(axis => {
    passed =
      List.filled_by(@joint.plates.size, plate => plate).filter(plate => @covers(plate, axis.at))
    own = passed.filter_map(plate => {
      holes
        .filter(it => it.plate == plate and @belongs(it, axis))
        .min_by(it => @apart(it.at, axis.at))
    })

    (passed, own, @fastener(axis.size, passed, own))
  })

  var bolts = List<Fastener>(), faults = List<Text>(), filled = Set<Int>()
  for i, axis in axes {
    (passed, own, unticked) = stacks[i]
    for hole in own { filled.add(hole.id) }
    bolt = if @joint.has_one_length { @ticked(unticked, stacks.map(it => it.2)) } else { unticked }
    found = @stack_faults(axis, passed, own)
      + @room_faults(axis, bolt, passed, blocks)
      + @spacing_faults(axis, axes)
    for fault in found { faults.push("B{i + 1} {fault}") }
    if bolt.length == 0 { faults.push("B{i + 1} length") }
    if bolt.length > 0 and not @is_tight(bolt) { faults.push("B{i + 1} overlong") }
    bolts.push(bolt)
  }

  for hole in holes {
    if not filled.has(hole.id) { faults.push("stray {@joint.plates[hole.plate].id}") }
  }

  if @joint.mark.is_blank() { faults.push("unmarked") }
  if bolts.is_empty() {
    faults.push("empty")
  } else {
    for plate in @joint.plates {
      if not bolts.any(bolt => bolt.plates.has(plate.id)) { faults.push("unbolted {plate.id}") }
    }
  }

  loose = loose_among(bolts)
  if not loose.is_empty() { faults.push("loose {loose.map(id => "{id}").join(" ")}") }
  Verdict { bolts, faults: Set.of(faults + @clashes(blocks)).keys().sorted() }
}

// Each bolt makes one heap of all those that have one of its plates.
fn loose_among(bolts: [Fastener]) -> List<Int> {
  var heaps = List<List<Int>>()
  for bolt in bolts {
    met = heaps.filter(heap => heap.any(id => bolt.plates.has(id)))
    heaps.retain(heap => not met.has(heap))
    heaps.push(Set.of(met.flat_map(heap => heap) + bolt.plates).keys())
  }

  heaps.filter(heap => not heap.has(0)).flat_map(heap => heap).sorted()
}

fn Model.fastener(self, size: BoltSize, passed: [Int], own: [Drilled]) -> Fastener {
  entries = @entries(size)
  var fitting = copy @joint.fitting
  if own.filter_map(hole => hole.fitting).first() is some(given) {
    if given.nut_side is some(side) { fitting.nut_side = side }
    if given.washers is some(washers) {
      (fitting.head_washers, fitting.nut_washers) = (washers.head, washers.nut)
    }
  }

  grip = passed.sum(plate => @thickness(plate))
  var fits = List<(Int, Int)>()
  for length in entries.stock {
    for packing in 0..=@shop.most_packing {
      washers = fitting.head_washers + fitting.nut_washers + packing
      bare = length.units - grip - washers * entries.washer.units
      if bare - entries.nut.units >= entries.stick_out.units and bare <= entries.thread.units {
        fits.push((packing, length.units))
      }
    }
  }

  (packing, length) = fits.min() else (0, 0)
  Fastener {
    size,
    plates: passed.map(plate => @joint.plates[plate].id),
    grip,
    fitting,
    length,
    packing,
  }
}

// The bolt takes the longest length of its size, and then the first packing that lets it be done
// up.
fn Model.ticked(self, bolt: Fastener, unticked: [Fastener]) -> Fastener {
  if bolt.length == 0 { return bolt }
  var longer = copy bolt
  for other in unticked {
    if other.size == bolt.size and other.length > longer.length { longer.length = other.length }
  }

  for packing in 0..=@shop.most_packing {
    if @is_tight(Fastener { ..longer, packing }) { return Fastener { ..longer, packing } }
  }

  longer
}

fn Model.is_tight(self, bolt: Fastener) -> Bool {
  entries = @entries(bolt.size)
  washers = bolt.fitting.head_washers + bolt.fitting.nut_washers + bolt.packing
  under_nut = bolt.grip + washers * entries.washer.units
  thread_starts = bolt.length - entries.thread.units
  thread_starts <= under_nut
    and under_nut + entries.nut.units + entries.stick_out.units <= bolt.length
}

fn Model.stack_faults(self, axis: Drilled, passed: [Int], own: [Drilled]) -> List<Text> {
  entries = @entries(axis.size)
  bore = axis.size.diameter.units + entries.clearance.units
  var faults = List<Text>()
  if passed.size < 2 { faults.push("single") }
  if Set.of(own.filter_map(hole => hole.fitting)).size > 1 {
    faults.push("fittings")
  } else if own.any(hole => hole.is_in_doubt) {
    faults.push("doubt")
  }

  for i, plate in passed {
    id = @joint.plates[plate].id
    if i > 0 and @low(passed[i - 1]) != @high(plate) {
      width = (@low(passed[i - 1]) - @high(plate)).abs()
      faults.push("gap {@joint.plates[passed[i - 1]].id} {id} {width}")
    }

    hole = own.first_where(it => it.plate == plate) else {
      faults.push("missing {id}")
      continue
    }

    offset = @apart(hole.at, axis.at)
    end = @tenths(@shape(plate).end_margin(hole.at))
    side = @tenths(@shape(plate).side_margin(hole.at))
    if hole.size != axis.size { faults.push("size {id}") }
    if offset > @shop.tolerance.units or offset * 2 > entries.clearance.units {
      faults.push("alignment {id}")
    }

    if end < entries.end_distance.units or end * 2 < bore { faults.push("end_distance {id}") }
    if side < entries.edge_distance.units or side * 2 < bore { faults.push("edge_distance {id}") }
  }

  faults
}

fn Model.spacing_faults(self, axis: Drilled, axes: [Drilled]) -> List<Text> {
  entries = @entries(axis.size)
  tool =
    max(max(entries.socket_diameter, entries.spanner_diameter), axis.size.washer_diameter).units
  axes
    .filter(other => {
      apart = @apart(axis.at, other.at)
      other.id != axis.id
        and (apart < entries.spacing.units or apart * 2 < tool + other.size.washer_diameter.units)
    })
    .map(_ => Text("spacing bolt"))
}

fn Model.room_faults(
  self,
  axis: Drilled,
  bolt: Fastener,
  passed: [Int],
  blocks: [Block],
) -> List<Text> {
  (size, fitting, entries) = (bolt.size, bolt.fitting, @entries(bolt.size))
  (near, far) = (@high(passed[0]), @low(passed[passed.size - 1]))
  (washer, head) = (entries.washer.units, size.head_height.units)

  // With nothing in stock, the room is checked for the shortest bolt that would do.
  washers = washer * (fitting.head_washers + fitting.nut_washers)
  least = bolt.grip + washers + entries.nut.units + entries.stick_out.units
  length = if bolt.length > 0 { bolt.length } else { least }

  // Each room reaches out from a face, and one that goes to the far side has a negative reach.
  (nut_face, head_face, out) = if fitting.nut_side == :near {
    (near, far, 1)
  } else {
    (far, near, -1)
  }

  rooms = [
    (
      "wrench",
      max(entries.socket_diameter, size.washer_diameter).units,
      nut_face,
      out * max(entries.wrench_length.units, length - bolt.grip),
    ),
    (
      "spanner",
      entries.spanner_diameter.units,
      head_face,
      -out * (head + washer * fitting.head_washers),
    ),
    ("entry", size.washer_diameter.units, head_face, -out * (length + head)),
    ("shank", size.diameter.units + entries.clearance.units, far, near - far),
  ]
  var faults = List<Text>()
  for (name, diameter, face, reach) in rooms {
    for block in blocks {
      is_own = bolt.plates.any(id => block.name == "{id}")
      is_level = max(block.low, min(face, face + reach)) < min(block.high, max(face, face + reach))
      if is_level and not is_own and @tenths(block.shape.distance(axis.at)) * 2 < diameter {
        faults.push("{name} {block.name}")
      }
    }
  }

  faults
}

fn Model.clashes(self, blocks: [Block]) -> List<Text> {
  var faults = List<Text>()
  for a in blocks {
    for b in blocks {
      may_meet = a.owner == b.owner or (a.is_obstruction and b.is_obstruction)
      if not may_meet and max(a.low, b.low) < min(a.high, b.high) and @overlaps(a.shape, b.shape) {
        faults.push(clash_of(a.name, b.name))
      }
    }
  }

  faults
}
