// The job's bolt order: what its released joints need, times their counts.
import ./bag { Bag, Item, Line, add_times, bag_of, count_of, has_its_spares, is_tidy, used_by }
import ./drawer { Drawer, Folder }
import ./register { Entry, entries_of, is_entry_for, nothing_is_stale, recounted, register_of }
import ./shop { Percent }

pub data Order { covered: List<Entry>, left_out: List<Entry>, bag: Bag }

pub fn Order.is_complete(self) -> Bool { @left_out.is_empty() }

// How many of an item all of the entry's joints are to be sent.
pub spec fn due_to(entry: Entry, item: Item) -> Int {
  if entry.stage is :released(..) { entry.count * count_of(entry.needed, item) } else { 0 }
}

// There's no order if it would cover no joint.
pub fn order_for(entries: [Entry], spare_percent: Percent) -> Order? {
  claim (result is none)
    == every entry in entries { entry.stage is not :released(..) or entry.count == 0 }
  claim if result is some(order) {
    order.covered == entries.filter(entry => entry.count > 0 and entry.stage is :released(..))
      and order.left_out
        == entries.filter(entry => entry.count > 0 and entry.stage is not :released(..))
      and (every item: Item {
        count_of(order.bag.needed, item) == entries.sum(entry => due_to(entry, item))
      })
      and is_tidy(order.bag.needed)
      and has_its_spares(order.bag.needed, order.bag.spares, spare_percent)
  }

  var covered = List<Entry>(), left_out = List<Entry>(), needed = List<Line>()
  for entry in entries {
    if entry.count == 0 { continue }
    if entry.stage is :released(..) {
      covered.push(entry)
      add_times(edit needed, entry.needed, entry.count)
    } else {
      left_out.push(entry)
    }
  }

  if covered.is_empty() { return none }
  Order { covered, left_out, bag: bag_of(needed, spare_percent) }
}

// How many of a line go to the joints that have one mark.
pub data Share { mark: Text, count: Int }

pub fn Order.shares_of(self, item: Item) -> List<Share> {
  spec users = @covered.filter(entry => count_of(entry.needed, item) > 0)
  claim result.size == users.size
  claim every i, entry in users {
    result[i].mark == entry.mark and result[i].count == entry.count * count_of(entry.needed, item)
  }

  @covered
    .filter(entry => quantity(entry.needed, item) > 0)
    .map(entry => Share { mark: entry.mark, count: entry.count * quantity(entry.needed, item) })
}

fn quantity(lines: [Line], item: Item) -> Int {
  claim result == count_of(lines, item)

  lines.sum(line => if line.item == item { line.count } else { 0 })
}

// What goes into the holes of all of a folder's joints, if its own sheet is stamped.
spec fn wanted_by(folder: Folder, drawer: Drawer, item: Item) -> Int {
  sheet = drawer.sheet(folder.id, folder.joint)
  in_one = sheet.review.bolts.sum(bolt => used_by(bolt, folder.joint.grade, item))
  if sheet.status == :released { folder.count * in_one } else { 0 }
}

// This follows the page's steps from what's saved to the order. No hole goes without its bolt
// unless the order names its joint, and nothing is ordered for a joint that has no stamp.
pub proof fn the_order_is_for_the_saved_job(drawer: Drawer, order: Order) {
  require every folder in drawer.folders { drawer.sheet(folder.id, folder.joint) returns _ }
  require order_for(register_of(drawer, entries_of(drawer.uncounted())), drawer.shop.spare_percent)
    == order
  claim every item: Item {
    count_of(order.bag.needed, item)
      == drawer.folders.sum(folder => wanted_by(folder, drawer, item))
  }

  claim every folder in drawer.folders {
    if folder.count > 0 and drawer.sheet(folder.id, folder.joint).status != :released {
      not order.is_complete()
        and any entry in order.left_out { is_entry_for(entry, folder, drawer) }
    }
  }

  checked = entries_of(drawer.uncounted())
  (entries, register) = (recounted(drawer, checked), register_of(drawer, checked))
  nothing_is_stale(drawer, drawer.uncounted(), checked, entries)
  prove is_permutation(register, entries)
  prove every item: Item {
    register.sum(entry => due_to(entry, item))
      == drawer.folders.sum(folder => wanted_by(folder, drawer, item))
  } by {
    entries_add_up(entries, drawer.folders, drawer, item)
  }

  prove every i, folder in drawer.folders {
    register.has(entries[i]) and is_entry_for(entries[i], folder, drawer)
  }
}

proof fn entries_add_up(entries: [Entry], folders: [Folder], drawer: Drawer, item: Item) {
  require entries.size == folders.size
  require every folder in folders { drawer.sheet(folder.id, folder.joint) returns _ }
  require every i, folder in folders { is_entry_for(entries[i], folder, drawer) }
  claim entries.sum(entry => due_to(entry, item))
    == folders.sum(folder => wanted_by(folder, drawer, item))

  if folders.size > 0 {
    last = folders.size - 1
    prove due_to(entries[last], item) == wanted_by(folders[last], drawer, item)
    entries_add_up(entries[..last], folders[..last], drawer, item)
  }
}
