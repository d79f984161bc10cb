// The job's bolt order: what its released joints need, times their counts.
import ./bag { Bag, Item, Line, add_times, bag_of, count_of, has_its_spares, is_tidy }
import ./register { Entry }
import ./shop { Percent }

pub data Order { covered: List<Entry>, left_out: List<Entry>, bag: Bag }

pub fn Order.is_complete(self) -> Bool { @left_out.is_empty() }

// How many of an item all of the entry's joints are to be sent.
pub spec fn due_to(entry: Entry, item: Item) -> Int {
  if entry.stage is :released(..) { entry.count * count_of(entry.needed, item) } else { 0 }
}

// There's no order if it would cover no joint.
pub fn order_for(entries: [Entry], spare_percent: Percent) -> Order? {
  claim (result is none)
    == every entry in entries { entry.stage is not :released(..) or entry.count == 0 }
  claim if result is some(order) {
    order.covered == entries.filter(entry => entry.count > 0 and entry.stage is :released(..))
      and order.left_out
        == entries.filter(entry => entry.count > 0 and entry.stage is not :released(..))
      and (every item: Item {
        count_of(order.bag.needed, item) == entries.sum(entry => due_to(entry, item))
      })
      and is_tidy(order.bag.needed)
      and has_its_spares(order.bag.needed, order.bag.spares, spare_percent)
  }

  var covered = List<Entry>(), left_out = List<Entry>(), needed = List<Line>()
  for entry in entries {
    if entry.count == 0 { continue }
    if entry.stage is :released(..) {
      covered.push(entry)
      add_times(edit needed, entry.needed, entry.count)
    } else {
      left_out.push(entry)
    }
  }

  if covered.is_empty() { return none }
  Order { covered, left_out, bag: bag_of(needed, spare_percent) }
}

// How many of a line go to the joints that have one mark.
pub data Share { mark: Text, count: Int }

pub fn Order.shares_of(self, item: Item) -> List<Share> {
  @covered.filter_map(entry => {
    line = try entry.needed.first_where(it => it.item == item)
    Share { mark: entry.mark, count: line.count * entry.count }
  })
}
