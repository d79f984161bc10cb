// Chooses a bolt's length from stock.
import ./shop { SizeTable, WasherCount }
import ./units { Mm, Span }

// `packing` is the number of washers that are added under the nut, so that it stays on the thread.
pub data Choice { length: Span, packing: WasherCount }

// The shortest bolt that would do, if every length were in stock.
pub fn needed_length(entries: SizeTable, grip: Mm, washers: Int) -> Mm {
  grip + entries.washer * washers + entries.nut + entries.stick_out
}

// Past this length, the nut would run out of thread before it was tight.
pub fn most_length(entries: SizeTable, grip: Mm, washers: Int) -> Mm {
  grip + entries.washer * washers + entries.thread
}

// A bolt fits if enough of it shows past the nut, and the nut tightens before its thread ends.
pub spec fn fits(entries: SizeTable, grip: Mm, washers: Int, length: Mm) -> Bool {
  past_the_washers = length.units - grip.units - entries.washer.units * washers
  entries.nut.units + entries.stick_out.units <= past_the_washers <= entries.thread.units
}

// Uses as few packing washers as it can, and then the shortest bolt. The lengths may be in any
// order.
pub fn choose(
  lengths: [Span],
  entries: SizeTable,
  grip: Mm,
  washers: Int,
  most_packing: WasherCount,
) -> Choice? {
  claim if result is some(choice) {
    lengths.has(choice.length)
      and choice.packing <= most_packing
      and fits(entries, grip, washers + choice.packing, choice.length)
  }

  claim every packing in 0..=most_packing {
    every length in lengths {
      if fits(entries, grip, washers + packing, length) {
        result is some(choice)
          and (choice.packing < packing or (choice.packing == packing and choice.length <= length))
      }
    }
  }

  for packing in 0..=most_packing {
    if shortest_fit(lengths, entries, grip, washers + packing) is some(length) {
      return Choice { length, packing }
    }
  }

  none
}

fn shortest_fit(lengths: [Span], entries: SizeTable, grip: Mm, washers: Int) -> Span? {
  claim if result is some(length) { lengths.has(length) and fits(entries, grip, washers, length) }

  claim every length in lengths {
    if fits(entries, grip, washers, length) { result is some(shortest) and shortest <= length }
  }

  shortest = needed_length(entries, grip, washers)
  longest = most_length(entries, grip, washers)
  lengths.filter(length => shortest <= length <= longest).min()
}
