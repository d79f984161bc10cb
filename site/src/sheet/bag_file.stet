// The bag list as a CSV file, for the stores.
import csv
import ../rules/joint { Joint }
import ../rules/release { Sheet }
import ./rows { bag_rows }

pub fn bag_csv(joint: Joint, sheet: Sheet, revision: Int) -> Text {
  var writer = csv.Writer.for_people(',', [:words])
  writer.write_row(["Joint", "Rev", "Bag", "Qty", "Item", "Holes"])
  bags = [
    ("Joint", bag_rows(sheet.bag.needed, sheet.review.bolts, joint)),
    ("Spares", bag_rows(sheet.bag.spares, [], joint)),
  ]
  for (bag, rows) in bags {
    for row in rows {
      writer.write_row([joint.mark, "{revision}", bag, "{row.count}", row.item, row.marks])
    }
  }

  // Excel needs this mark to read the file as UTF-8.
  "\u{feff}{writer.take_text()}"
}
