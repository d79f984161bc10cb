// The rows of the job's tables, in the words that the office and the stores read.
import fields
import ../rules/bag { Item, Line }
import ../rules/order { Order }
import ../rules/register { Entry, Stage }
import ../sheet/rows { describe }

pub fn status_of(stage: Stage) -> Text {
  match stage {
    :held => "Held"
    :unsigned => "Unsigned"
    :changed(since) => "Changed since Rev {since}"
    :released(..) => "Released"
  }
}

// A joint from a file may have no mark, and still has to be named.
pub fn shown_mark(mark: Str) -> Text {
  if mark.is_blank() { "No mark" } else { mark }
}

pub fn shown_name(job_name: Str) -> Text {
  if job_name.is_blank() { "Unnamed job" } else { job_name }
}

pub data RegisterRow { id: Int, mark: Text, title: Text, count: Int, bolts: Int, stage: Stage }
pub RegisterRow is fields.Fields

pub fn register_row(entry: Entry) -> RegisterRow {
  RegisterRow {
    id: entry.id,
    mark: shown_mark(entry.mark),
    title: entry.title,
    count: entry.count,
    bolts: entry.bolts,
    stage: entry.stage,
  }
}

pub fn heading_of(order: Order) -> Str {
  if order.is_complete() { "Complete order" } else { "Part order" }
}

pub data OrderRow { count: Text, item: Text, joints: Text }
pub OrderRow is fields.Fields

// There's a row for each line, with its item and its count.
spec fn are_rows_for(rows: [OrderRow], lines: [Line]) -> Bool {
  rows.size == lines.size and every i, line in lines {
    rows[i].count == line.count.with_commas() and rows[i].item == describe(line.item)
  }
}

pub fn erection_rows(order: Order) -> List<OrderRow> {
  claim are_rows_for(result, order.bag.needed)

  order.bag.needed.map(line => row_for(line, joints_for(order, line.item)))
}

pub fn spares_rows(order: Order) -> List<OrderRow> {
  claim are_rows_for(result, order.bag.spares)

  order.bag.spares.map(line => row_for(line, ""))
}

fn row_for(line: Line, joints: Str) -> OrderRow {
  OrderRow { count: line.count.with_commas(), item: describe(line.item), joints }
}

// Says how many of the item go to each mark.
pub fn joints_for(order: Order, item: Item) -> Text {
  order.shares_of(item).map(share => "{share.count.with_commas()} for {share.mark}").join("; ")
}

pub fn why_no_order(entries: [Entry]) -> Str {
  if entries.any(entry => entry.stage is :released(..)) {
    "There's nothing to order, since every released joint has a count of 0."
  } else {
    "There's nothing to order, since no joint is released."
  }
}
