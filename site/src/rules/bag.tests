import ./geometry { point }
import ./joint { Fitting }
import ./length { Choice }
import ./units { Span }

fn sample(size: BoltSize, choice: Choice?) -> Bolt {
  Bolt { number: 1, at: point(0, 0), size, plies: [], grip: 20, fitting: Fitting {}, choice }
}

fn counts(lines: [Line]) -> List<(Item, Int)> { lines.map(line => (line.item, line.count)) }

test "like items share a line, in order of size, and packing washers are counted" {
  long = sample(:m20, Choice { length: 100, packing: 2 })
  short = sample(:m20, Choice { length: 55, packing: 0 })
  small = sample(:m16, Choice { length: 55, packing: 0 })
  expect counts(pack([long, short, small, short], :g8_8, 5).needed) == [
    (:bolt(:m16, 55, :g8_8), 1),
    (:nut(:m16, :g8_8), 1),
    (:washer(:m16), 1),
    (:bolt(:m20, 55, :g8_8), 2),
    (:bolt(:m20, 100, :g8_8), 1),
    (:nut(:m20, :g8_8), 3),
    (:washer(:m20), 5),
  ]
}

test "spares are rounded up, and there are none at 0%" {
  bolt = sample(:m20, Choice { length: 55, packing: 0 })
  expect pack(List.filled(20, bolt), :g8_8, 5).spares.map(line => line.count) == [1, 1, 1]
  expect pack(List.filled(21, bolt), :g8_8, 5).spares.map(line => line.count) == [2, 2, 2]
  expect pack([bolt], :g8_8, 0).spares == []
  expect pack([], :g8_8, 5) == Bag { needed: [], spares: [] }
}

test "a bolt with no washers puts none in the bag" {
  bare = Bolt {
    ..sample(:m20, Choice { length: 55, packing: 0 }),
    fitting: Fitting { nut_washers: 0 },
  }

  expect counts(pack([bare], :g8_8, 5).needed)
    == [(:bolt(:m20, 55, :g8_8), 1), (:nut(:m20, :g8_8), 1)]
}

fn of_length(length: Span) -> Bolt { sample(:m20, Choice { length, packing: 0 }) }

test "each spare bolt has a nut, and a washer unless the washers' own share is more" {
  bolts = [of_length(50), of_length(55), of_length(65)]
  expect pack(bolts, :g8_8, 5).spares.map(line => line.count) == [1, 1, 1, 3, 3]
  stacked = bolts.map(bolt => Bolt { ..bolt, fitting: Fitting { head_washers: 4, nut_washers: 4 } })
  expect pack(stacked, :g8_8, 20).spares.map(line => line.count) == [1, 1, 1, 3, 5]
}

test "a size that needs no washers has no spare ones, and a bolt with no length has no spare nut" {
  bare = Bolt { ..of_length(50), fitting: Fitting { nut_washers: 0 } }
  expect counts(pack([bare, sample(:m16, none)], :g10_9, 5).spares)
    == [(:washer(:m16), 1), (:bolt(:m20, 50, :g10_9), 1), (:nut(:m20, :g10_9), 1)]
}
