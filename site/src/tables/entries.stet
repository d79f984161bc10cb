// The rows of the shop's tables, as they're shown and typed.
import ../rules/shop { SizeTable }
import ../rules/units { Mm, Range, Span, figure }

pub table Entry    | label: Str            | range: Range | meaning: Str {
  clearance        | "Hole clearance"      | :allowance   | "The hole's diameter, less the bolt's"
  end_distance     | "End distance"        | :span        | "Least, from a hole's centre to a plate's end"
  edge_distance    | "Edge distance"       | :span        | "Least, from a hole's centre to a plate's side"
  spacing          | "Spacing"             | :span        | "Least, between the centres of two bolts"
  socket_diameter  | "Socket diameter"     | :span        | "The width that the wrench needs, and never less than a washer's"
  wrench_length    | "Wrench length"       | :span        | "The room that it needs out from the plate"
  spanner_diameter | "Spanner diameter"    | :span        | "The width that's needed to hold the head"
  washer           | "Washer thickness"    | :thickness   | "Of one washer"
  nut              | "Nut height"          | :thickness   | "Of one nut"
  stick_out        | "Thread past the nut" | :allowance   | "Least, once the nut is tight"
  thread           | "Usable thread"       | :span        | "How far a nut may run on from the bolt's tip"
}

pub fn Entry.of(self, sizes: SizeTable) -> Mm {
  match self {
    :clearance => sizes.clearance
    :end_distance => sizes.end_distance
    :edge_distance => sizes.edge_distance
    :spacing => sizes.spacing
    :socket_diameter => sizes.socket_diameter
    :wrench_length => sizes.wrench_length
    :spanner_diameter => sizes.spanner_diameter
    :washer => sizes.washer
    :nut => sizes.nut
    :stick_out => sizes.stick_out
    :thread => sizes.thread
  }
}

pub fn Entry.set(self, edit sizes: SizeTable, measure: Mm) {
  require @range.least <= measure <= @range.most
  claim every entry: Entry {
    entry.of(sizes) == if entry == self { measure } else { entry.of(old sizes) }
  }

  match self {
    :clearance => sizes.clearance = measure
    :end_distance => sizes.end_distance = measure
    :edge_distance => sizes.edge_distance = measure
    :spacing => sizes.spacing = measure
    :socket_diameter => sizes.socket_diameter = measure
    :wrench_length => sizes.wrench_length = measure
    :spanner_diameter => sizes.spanner_diameter = measure
    :washer => sizes.washer = measure
    :nut => sizes.nut = measure
    :stick_out => sizes.stick_out = measure
    :thread => sizes.thread = measure
  }
}

pub fn stock_text(stock: [Span]) -> Text { stock.map(length => figure(length)).join(", ") }

// Reads lengths with commas or spaces between them, and puts them in order.
pub fn read_stock(typed: Str) -> List<Span>? {
  var stock = List<Span>()
  for word in typed.replace(",", " ").words() {
    length: Span = try Range.span.read(word)
    if not stock.has(length) { stock.push(length) }
  }

  stock.sorted()
}

test "stock is read in any order, but not with a mistake in it" {
  expect read_stock("60, 45,50  45").map(stock => stock_text(stock)) == "45, 50, 60"
  expect read_stock(" ")?.size == 0
  expect read_stock("45, 5O") is none
}
