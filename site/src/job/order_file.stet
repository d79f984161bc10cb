// The bolt order as a CSV file, for the stores.
import ../paper/csv_file { csv_file }
import ../rules/bag { Line }
import ../rules/order { Order }
import ../rules/register { Entry }
import ../sheet/rows { describe }
import ./job_rows { joints_for, shown_mark, status_of }

pub fn order_csv(job: Str, order: Order) -> Text {
  csv_file(
    ["Job", "Bag", "Qty", "Item", "Joints"],
    [:words, :general, :general, :general, :words],
    records_of(order).map(it => [Text(job), it.bag, it.count, it.item, it.joints]),
  )
}

data Record { bag: Text, count: Text, item: Text, joints: Text }

fn records_of(order: Order) -> List<Record> {
  spec needed = order.bag.needed
  spec spares = order.bag.spares
  claim result.size == needed.size + spares.size + order.left_out.size
  claim every i, line in needed {
    (result[i].bag, result[i].count, result[i].item)
      == ("Erection", "{line.count}", describe(line.item))
  }

  claim every i, line in spares {
    result[needed.size + i]
      == Record { bag: "Spares", count: "{line.count}", item: describe(line.item), joints: "" }
  }

  claim every i, entry in order.left_out {
    result[needed.size + spares.size + i] == Record {
      bag: "Left out",
      count: "",
      item: status_of(entry.stage),
      joints: shown_mark(entry.mark),
    }
  }

  order.bag.needed.map(line => record_for("Erection", line, joints_for(order, line.item)))
    + order.bag.spares.map(line => record_for("Spares", line, ""))
    + order.left_out.map(left_out)
}

fn record_for(bag: Str, line: Line, joints: Str) -> Record {
  Record { bag, count: "{line.count}", item: describe(line.item), joints }
}

fn left_out(entry: Entry) -> Record {
  Record {
    bag: "Left out",
    count: "",
    item: status_of(entry.stage),
    joints: shown_mark(entry.mark),
  }
}
