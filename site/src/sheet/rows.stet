// The rows of the sheet's tables, in the words that the crew reads.
import fields
import ../rules/bag { Item, Line, bolt_count, used_by }
import ../rules/bolts { Bolt }
import ../rules/geometry { to_mm }
import ../rules/issues { marks_of }
import ../rules/joint { Grade, Joint }
import ../rules/units { figure }

pub data ScheduleRow {
  marks: Text,
  count: Int,
  bolt: Text,
  through: Text,
  grip: Text,
  head_washers: Int,
  nut_washers: Int,
  nut_side: Text,
}

pub ScheduleRow is fields.Fields

// All that the row says of a bolt is true of this one.
spec fn is_row_for(row: ScheduleRow, bolt: Bolt, joint: Joint) -> Bool {
  opaque
  row.bolt == bolt.description()
    and row.through == plates_of(bolt, joint)
    and row.grip == figure(bolt.grip)
    and row.head_washers == bolt.fitting.head_washers
    and row.nut_washers == bolt.fitting.nut_washers + (bolt.choice?.packing else 0)
    and row.nut_side == bolt.fitting.nut_side.label
}

spec fn lists_its_bolts(row: ScheduleRow, bolts: [Bolt], joint: Joint) -> Bool {
  own = bolts.filter(bolt => is_row_for(row, bolt, joint))
  row.count == own.size and row.count > 0 and row.marks == marks_of(own.map(bolt => bolt.number))
}

// Bolts that are fitted alike, through the same plates, share a row.
pub fn schedule(bolts: [Bolt], joint: Joint) -> List<ScheduleRow> {
  // Each bolt has one row, and each row names and counts just its own bolts.
  claim every bolt in bolts { result.count(row => is_row_for(row, bolt, joint)) == 1 }
  claim every row in result { lists_its_bolts(row, bolts, joint) }
  claim result.sum(row => row.count) == bolts.size

  alike = bolts.group_by(bolt => unmarked_row(bolt, joint))
  prove every row, own in alike {
    own == bolts.filter(bolt => unmarked_row(bolt, joint) == row)
  }

  prove every row, _ in alike { row == unmarked(row) }
  prove every row, own in alike { own == bolts.filter(bolt => is_row_for(row, bolt, joint)) }
  proof sum_by_groups(bolts, bolt => unmarked_row(bolt, joint), alike, bolt => 1)
  prove alike.entry_list().sum(it => it.value.size) == bolts.size
  var rows = List<ScheduleRow>()
  for row, own in alike {
    invariant rows.sum(it => it.count) + _rest.entry_list().sum(it => it.value.size) == bolts.size
    invariant every bolt in bolts {
      rows.count(it => is_row_for(it, bolt, joint))
        == if _rest.has(unmarked_row(bolt, joint)) { 0 } else { 1 }
    }

    invariant every it in rows { lists_its_bolts(it, bolts, joint) }

    rows.push(ScheduleRow { ..row, marks: marks_of(own.map(bolt => bolt.number)), count: own.size })
  }

  rows
}

spec fn unmarked(row: ScheduleRow) -> ScheduleRow { ScheduleRow { ..row, marks: "", count: 0 } }

fn plates_of(bolt: Bolt, joint: Joint) -> Text {
  bolt.plies.map(ply => "{joint.name_of(ply.plate)} ({figure(ply.thickness)})").join(" + ")
}

fn unmarked_row(bolt: Bolt, joint: Joint) -> ScheduleRow {
  claim every row: ScheduleRow { is_row_for(row, bolt, joint) == (unmarked(row) == result) }
  claim result == unmarked(result)

  ScheduleRow {
    marks: "",
    count: 0,
    bolt: bolt.description(),
    through: plates_of(bolt, joint),
    grip: figure(bolt.grip),
    head_washers: bolt.fitting.head_washers,
    nut_washers: bolt.fitting.nut_washers + bolt.packing(),
    nut_side: bolt.fitting.nut_side.label,
  }
}

pub data PlaceRow { mark: Text, right: Text, up: Text }
pub PlaceRow is fields.Fields

pub fn place_rows(bolts: [Bolt]) -> List<PlaceRow> {
  bolts.map(bolt => PlaceRow {
    mark: bolt.mark(),
    right: figure(to_mm(bolt.at.x)),
    up: figure(to_mm(bolt.at.y)),
  })
}

pub data BagRow { count: Int, item: Text, marks: Text }
pub BagRow is fields.Fields

// There's a row for each line, with its item and its count. A bolt's row names the holes that take
// it.
pub spec fn are_rows_for(rows: [BagRow], lines: [Line], bolts: [Bolt], joint: Joint) -> Bool {
  rows.size == lines.size and every i, line in lines {
    users =
      bolts.filter(bolt => line.item is :bolt(..) and used_by(bolt, joint.grade, line.item) > 0)
    rows[i].count == line.count
      and rows[i].item == describe(line.item)
      and rows[i].marks == marks_of(users.map(bolt => bolt.number))
  }
}

// Pass no bolts for the spares, which are for no holes.
pub fn bag_rows(lines: [Line], bolts: [Bolt], joint: Joint) -> List<BagRow> {
  claim are_rows_for(result, lines, bolts, joint)

  lines.map(line => {
    users = bolts.filter(
      bolt => bolt.choice is some(choice)
        and line.item == :bolt(bolt.size, choice.length, joint.grade)
    )
    BagRow {
      count: line.count,
      item: describe(line.item),
      marks: marks_of(users.map(bolt => bolt.number)),
    }
  })
}

pub fn describe(item: Item) -> Text {
  match item {
    :bolt(size, length, grade) => "Bolt {size.label} × {figure(length)}, grade {grade.label}"
    :nut(size, grade) => "Nut {size.label}, grade {nut_grade(grade)}"
    :washer(size) => "Washer {size.label}"
  }
}

table nut_grade(bolt_grade: Grade) -> Str {
  :g8_8  => "8"
  :g10_9 => "10"
}

// The number of bolts among the lines, which leaves out the nuts and washers.
pub fn bolts_in(lines: [Line]) -> Int {
  claim result == bolt_count(lines)

  lines.sum(line => if line.item is :bolt(..) { line.count } else { 0 })
}
