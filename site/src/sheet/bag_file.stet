// The bag list as a CSV file, for the stores.
import ../paper/csv_file { csv_file }
import ../rules/bag { Line }
import ../rules/joint { Joint }
import ../rules/release { Sheet }
import ./rows { BagRow, bag_rows, describe }

pub fn bag_csv(joint: Joint, sheet: Sheet, revision: Int) -> Text {
  // The file has no stamp to show that it's held, so there's only one for a released joint.
  proved require sheet.status == :released

  csv_file(
    ["Joint", "Rev", "Bag", "Qty", "Item", "Holes"],
    [:words],
    records_of(joint, sheet, revision),
  )
}

// The record has the line's own count and item, and says which bag they go in.
spec fn is_record_of(cells: [Text], line: Line, bag: Str, joint: Joint, revision: Int) -> Bool {
  cells.size == 6
    and cells[0] == joint.mark
    and cells[1] == "{revision}"
    and cells[2] == bag
    and cells[3] == "{line.count}"
    and cells[4] == describe(line.item)
}

fn records_of(joint: Joint, sheet: Sheet, revision: Int) -> List<List<Text>> {
  spec needed = sheet.bag.needed
  claim result.size == needed.size + sheet.bag.spares.size
  claim every i, line in needed { is_record_of(result[i], line, "Joint", joint, revision) }
  claim every i, line in sheet.bag.spares {
    is_record_of(result[needed.size + i], line, "Spares", joint, revision)
  }

  for_joint = bag_rows(sheet.bag.needed, sheet.review.bolts, joint)
  spares = bag_rows(sheet.bag.spares, [], joint)
  for_joint.map(row => cells_of(row, "Joint", joint, revision))
    + spares.map(row => cells_of(row, "Spares", joint, revision))
}

fn cells_of(row: BagRow, bag: Str, joint: Joint, revision: Int) -> List<Text> {
  [joint.mark, "{revision}", bag, "{row.count}", row.item, row.marks]
}
