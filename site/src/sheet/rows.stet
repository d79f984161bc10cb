// The rows of the sheet's tables, in the words that the crew reads.
import fields
import ../rules/bag { Item, Line }
import ../rules/bolts { Bolt }
import ../rules/issues { marks_of }
import ../rules/joint { Joint }
import ../rules/units { figure }

pub data ScheduleRow {
  marks: Text,
  count: Int,
  bolt: Text,
  through: Text,
  grip: Text,
  head_washers: Int,
  nut_washers: Int,
  nut_side: Text,
}

pub ScheduleRow is fields.Fields

// Bolts that are fitted alike, through the same plates, share a row.
pub fn schedule(bolts: [Bolt], joint: Joint) -> List<ScheduleRow> {
  var alike = Map<ScheduleRow, List<Int>>()
  for bolt in bolts {
    alike.get_or_insert(unmarked_row(bolt, joint), []).push(bolt.number)
  }

  alike.map((row, numbers) => ScheduleRow { ..row, marks: marks_of(numbers), count: numbers.size })
}

fn unmarked_row(bolt: Bolt, joint: Joint) -> ScheduleRow {
  ScheduleRow {
    marks: "",
    count: 0,
    bolt: bolt.description(),
    through: bolt.plies
      .map(ply => "{joint.name_of(ply.plate)} ({figure(ply.thickness)})")
      .join(" + "),
    grip: figure(bolt.grip),
    head_washers: bolt.fitting.head_washers,
    nut_washers: bolt.fitting.nut_washers + bolt.packing(),
    nut_side: bolt.fitting.nut_side.label,
  }
}

pub data BagRow { count: Int, item: Text, marks: Text }
pub BagRow is fields.Fields

// A bolt's row says which holes it's for. Pass no bolts for the spares, which are for none.
pub fn bag_rows(lines: [Line], bolts: [Bolt], joint: Joint) -> List<BagRow> {
  lines.map(line => {
    users = bolts.filter(
      bolt => bolt.choice is some(choice) and line.item == :bolt(bolt.size, choice.length)
    )
    BagRow {
      count: line.count,
      item: describe(line.item, joint),
      marks: marks_of(users.map(bolt => bolt.number)),
    }
  })
}

fn describe(item: Item, joint: Joint) -> Text {
  match item {
    :bolt(size, length) => "Bolt {size.label} × {figure(length)}, grade {joint.grade.label}"
    :nut(size) => "Nut {size.label}"
    :washer(size) => "Washer {size.label}"
  }
}

// The number of bolts among the lines, which leaves out the nuts and washers.
pub fn bolts_in(lines: [Line]) -> Int {
  lines.sum(line => if line.item is :bolt(..) { line.count } else { 0 })
}
