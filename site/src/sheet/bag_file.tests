import csv
import time
import ../rules/joint { Fitting, Name }
import ../rules/release { Releases, Signature, sheet_for }
import ../rules/samples { doubler, lap_joint }
import ../rules/shop { Shop, typical_shop }

// Releases the joint, and reads its file as the stores would.
fn file_for(joint: Joint, shop: Shop) -> List<List<Text>> {
  var releases = Releases {}
  today = time.Date.of(2027, 1, 9) else panic("that's a date")
  expect releases.sign(joint, shop, [], Signature { by: "Ines", on: today })
  sheet = sheet_for(joint, shop, releases, [])
  if sheet.status != :released { panic("it was just signed") }
  csv.rows(bag_csv(joint, sheet, 3), ',')
    .map(cells => cells.map(cell => csv.unescape_formula(cell)))
}

test "the file has every line of both bags, each with its own count" {
  var joint = Joint {
    ..lap_joint(),
    grade: :g10_9,
    fitting: Fitting { head_washers: 1, nut_washers: 2 },
  }

  joint.plates.push(doubler())
  expect file_for(joint, Shop { ..typical_shop(), spare_percent: 40 }).map(cells => cells.join("|"))
    == [
      "Joint|Rev|Bag|Qty|Item|Holes",
      "T1|3|Joint|1|Bolt M20 × 55, grade 10.9|B1",
      "T1|3|Joint|1|Bolt M20 × 65, grade 10.9|B2",
      "T1|3|Joint|2|Nut M20, grade 10|",
      "T1|3|Joint|6|Washer M20|",
      "T1|3|Spares|1|Bolt M20 × 55, grade 10.9|",
      "T1|3|Spares|1|Bolt M20 × 65, grade 10.9|",
      "T1|3|Spares|2|Nut M20, grade 10|",
      "T1|3|Spares|3|Washer M20|",
    ]
}

fn expect_counts_in_place(mark: Name) {
  (joint, shop) = (Joint { ..lap_joint(), mark }, Shop { ..typical_shop(), spare_percent: 0 })

  // A joint with no mark has no file.
  if mark.is_blank() {
    expect sheet_for(joint, shop, Releases {}, []).status == :held
    return
  }

  records = file_for(joint, shop)
  expect records[1..].map(cells => (cells.size, cells[0], cells[3]))
    == List.filled(3, (6, mark, Text("2")))
}

test "no mark can push a count out of its column" (mark: Name) { expect_counts_in_place(mark) }

test "a mark that's written like CSV or a formula stays in its cell of the bag list" {
  expect_counts_in_place(each("N4,9", `N"4`, "N4\r\n1", "=1+1", "007", ""))
}
