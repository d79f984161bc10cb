// A joint as the detailer enters it. Nothing here is worked out or checked.
import json { Json }
import ./geometry { Outline }
import ./own_fitting { OwnFitting }
import ./shop { BoltSize, WasherCount }
import ./units { Allowance, Angle, Offset, Span, Thickness }

// Every joint has a base plate, which is usually its gusset. The rest are stacked out from that.
pub const base_id = 0

pub const longest_name = 60

pub type Name = Text where it.char_count() <= longest_name
pub type RowCount = Int where 1 <= it <= 12

pub table Side | label: Str {
  near         | "Near side"
  far          | "Far side"
}

pub Side is Json

pub fn Side.opposite(self) -> Side {
  if self == :near { :far } else { :near }
}

pub table Grade | label: Str {
  g8_8          | "8.8"
  g10_9         | "10.9"
}

pub Grade is Json

// Which way round a bolt goes, and the washers that it's given.
pub data Fitting {
  nut_side: Side = :near,
  head_washers: WasherCount = 0,
  nut_washers: WasherCount = 1,
}

pub Fitting is Json

pub data Washers { head: WasherCount, nut: WasherCount }
pub Washers is Json

pub fn Fitting.washers(self) -> Washers { Washers { head: @head_washers, nut: @nut_washers } }

// What one bolt has been given. Whichever is none follows the joint's.
pub data Own { nut_side: Side? = none, washers: Washers? = none }
pub Own is Json

pub fn Own.over(self, usual: Fitting) -> Fitting {
  washers = @washers else usual.washers()
  Fitting {
    nut_side: @nut_side else usual.nut_side,
    head_washers: washers.head,
    nut_washers: washers.nut,
  }
}

// What a bolt has of its own once it's been changed to `wanted`.
pub fn Own.changed_to(self, wanted: Fitting, usual: Fitting) -> Own {
  claim result.over(usual) == wanted

  // The half that wasn't changed stays as it was, and one that's set back to the joint's follows
  // it.
  claim if wanted.nut_side == @over(usual).nut_side {
    result.nut_side == @nut_side
  } else {
    (result.nut_side is none) == (wanted.nut_side == usual.nut_side)
  }

  claim if wanted.washers() == @over(usual).washers() {
    result.washers == @washers
  } else {
    (result.washers is none) == (wanted.washers() == usual.washers())
  }

  shown = @over(usual)
  var own = copy self
  if wanted.nut_side != shown.nut_side {
    own.nut_side = if wanted.nut_side == usual.nut_side { none } else { wanted.nut_side }
  }

  if wanted.washers() != shown.washers() {
    own.washers = if wanted.washers() == usual.washers() { none } else { wanted.washers() }
  }

  own
}

// A place in a pattern. Rows are counted along it and lines across it, both from 0.
pub data Spot { row: Int, line: Int }
pub Spot is Json

// A grid of holes. `along` and `across` place the middle of its first row, from the middle of the
// plate's starting end, and `angle` turns it about that point.
pub data Pattern {
  size: BoltSize = :m20,
  along: Offset,
  across: Offset = 0,
  angle: Angle = 0,
  rows: RowCount = 1,
  lines: RowCount = 1,
  pitch: Span = 70,
  gauge: Span = 70,
  undrilled: List<Spot> = [],
  fittings: List<OwnFitting> = [],
}

pub Pattern is Json

// A rolled section is a plate with legs along its sides, which stand away from the base plate.
pub table Section | label: Str                | has_left_leg: Bool | has_right_leg: Bool {
  flat            | "Flat plate"              | false              | false
  angle_left      | "Angle, leg on the left"  | true               | false
  angle_right     | "Angle, leg on the right" | false              | true
  channel         | "Channel"                 | true               | true
}

pub Section is Json

pub data Plate {
  key id: Int,
  name: Name,
  thickness: Thickness,
  outline: Outline,
  section: Section = :flat,
  // How far a leg stands out from the plate's outer face.
  leg: Span = 80,
  patterns: List<Pattern> = [],
}

pub Plate is Json

// Anything else that a wrench could hit. It begins `gap` from the base plate's face on its side.
pub data Obstruction {
  key id: Int,
  name: Name,
  outline: Outline,
  side: Side = :near,
  gap: Allowance = 0,
  depth: Span = 100,
}

pub Obstruction is Json

pub data Joint {
  mark: Name,
  title: Name = "",
  grade: Grade = :g8_8,
  // Each bolt follows this in whatever it hasn't been given itself.
  fitting: Fitting = Fitting {},
  // If so, the bolts of each size all take the longest length that any of them would have had.
  has_one_length: Bool = false,
  // These are in order from the near side to the far side.
  plates: List<Plate>,
  obstructions: List<Obstruction> = [],
}

pub Joint is Json

pub fn Pattern.spots(self) -> List<Spot> {
  claim every spot: Spot {
    result.has(spot) == (0 <= spot.row < @rows and 0 <= spot.line < @lines)
  }

  var spots = List<Spot>()
  for row in 0..@rows {
    for line in 0..@lines { spots.push(Spot { row, line }) }
  }

  spots
}

pub fn Pattern.is_drilled(self, spot: Spot) -> Bool { not @undrilled.has(spot) }

pub fn Pattern.has_hole(self, spot: Spot) -> Bool {
  0 <= spot.row < @rows and 0 <= spot.line < @lines and @is_drilled(spot)
}

pub fn Pattern.toggle(edit self, spot: Spot) {
  if @is_drilled(spot) { @undrilled.push(spot) } else { @undrilled.retain(it => it != spot) }
}

// These keep the checks quick enough to run at every edit.
pub const most_parts = 30
pub const most_holes = 800

pub fn Joint.is_too_large(self) -> Bool {
  holes = @plates.sum(plate => plate.patterns.sum(pattern => pattern.rows * pattern.lines))
  @plates.size + @obstructions.size > most_parts or holes > most_holes
}

pub fn Joint.ids(self) -> List<Int> { @plates.map(it => it.id) + @obstructions.map(it => it.id) }

// Anything that's saved or opened has to be one of these.
pub type WellFormed = Joint where is_well_formed(it)

pub fn is_well_formed(joint: Joint) -> Bool {
  ids = joint.ids()
  not joint.is_too_large()
    and joint.plates.any(plate => plate.id == base_id)
    and Set.of(ids).size == ids.size
    and ids.all(id => 0 <= id <= most_parts)
}

pub fn Joint.free_id(self) -> Int {
  ids = @ids()
  var id = base_id + 1
  while ids.has(id) { id += 1 }
  id
}

pub fn Joint.fittings(self) -> List<OwnFitting> {
  @plates.flat_map(plate => plate.patterns.flat_map(pattern => pattern.fittings))
}

pub fn Joint.plate(self, id: Int) -> edit Plate? { @plates.first_where(it => it.id == id) }

pub fn Joint.obstruction(self, id: Int) -> edit Obstruction? {
  @obstructions.first_where(it => it.id == id)
}

pub fn Joint.position_of(self, id: Int) -> Size? { @plates.find_where(it => it.id == id) }

// The name of a plate or an obstruction.
pub fn Joint.name_of(self, id: Int) -> Text {
  name = @plate(id)?.name else @obstruction(id)?.name else ""
  if name.is_blank() { "Unnamed part" } else { name }
}

pub fn Joint.outline_of(self, id: Int) -> Outline? {
  if @plate(id) is some(plate) { plate.outline } else { @obstruction(id)?.outline }
}
