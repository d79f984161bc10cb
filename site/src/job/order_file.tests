import csv
import ../rules/drawer { Drawer }
import ../rules/joint { Name }
import ../rules/order { order_for }
import ../rules/samples { drawer_of, listed, sign }

// Reads the file as the stores would.
fn file_for(job: Str, drawer: Drawer) -> List<List<Text>> {
  order = order_for(listed(drawer), drawer.shop.spare_percent) else panic("a joint is released")
  csv.rows(order_csv(job, order), ',').map(cells => cells.map(cell => csv.unescape_formula(cell)))
}

test "the file has both bags, and then each counted joint that's left out" {
  var drawer = drawer_of(["L10", "L2", "Unsigned", "Changed", "", "Not counted"])
  for id in [0, 1, 3] { sign(edit drawer, id) }
  drawer.folders[3].joint.title = "Another"
  drawer.set_count(0, 999)
  drawer.set_count(5, 0)
  expect file_for("Depot roof", drawer).map(cells => cells.join("|")) == [
    "Job|Bag|Qty|Item|Joints",
    "Depot roof|Erection|2000|Bolt M20 × 50, grade 8.8|2 for L2; 1,998 for L10",
    "Depot roof|Erection|2000|Nut M20, grade 8|2 for L2; 1,998 for L10",
    "Depot roof|Erection|2000|Washer M20|2 for L2; 1,998 for L10",
    "Depot roof|Spares|100|Bolt M20 × 50, grade 8.8|",
    "Depot roof|Spares|100|Nut M20, grade 8|",
    "Depot roof|Spares|100|Washer M20|",
    "Depot roof|Left out||Held|No mark",
    "Depot roof|Left out||Changed since Rev 1|Changed",
    "Depot roof|Left out||Unsigned|Unsigned",
  ]
}

fn expect_cells_in_place(name: Name) {
  // The joint that's released needs a mark of its own.
  var drawer = drawer_of([drawer_of([name]).free_mark("L"), name])
  sign(edit drawer, 0)
  records = file_for(name, drawer)[1..]
  expect records.all(cells => cells.size == 5 and cells[0] == name)
  expect records.map(cells => cells[2]) == ["2", "2", "2", "1", "1", "1", ""]
  expect records[6][4] == if name.is_blank() { "No mark" } else { name }
}

test "no job's name or mark can push a count out of its column" (name: Name) {
  expect_cells_in_place(name)
}

test "a job's name or a mark that's written like CSV or a formula stays in its cell of the order" {
  expect_cells_in_place(each("N4,9", `N"4`, "N4\r\n1", "=1+1", "007", ""))
}
