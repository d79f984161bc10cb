// What the browser has saved, and each way of changing that. A change is saved at once, and is made
// to the newest save, which another tab may have written since this one last heard.
import storage
import ../rules/drawer { Job, first_drawer, read_drawer }
import ../rules/joint { Joint, WellFormed }
import ../rules/release { Releases, Signature }
import ../rules/shop { Shop }
import ./history { Version }

// Undo mustn't erase what another tab has done.
live slot =
  storage.slot("drawer", first_drawer(), from_text: read_drawer, on.outside_change: history.clear())

pub live drawer = @slot.value
pub live is_unreadable = @slot.is_unreadable

// The folder that's open in this tab.
pub var open_id = @slot.value.last_opened

pub fn open(id: Int) {
  @open_id = id
  @slot.change(drawer => drawer.last_opened = id)
}

pub fn find_or_add(joint: WellFormed, releases: Releases) -> Int {
  @slot.change(drawer => drawer.find_or_add(joint, releases))
}

pub fn delete_joint(id: Int) { @slot.change(drawer => drawer.delete(id)) }

// `job_for` is given the tables that are saved.
pub fn replace_job(job_for: pure fn(Shop) -> Job) {
  @slot.change(drawer => drawer.replace_job(job_for(drawer.shop)))
  @open_id = @slot.value.last_opened
}

pub fn sign(id: Int, joint: Joint, shop: Shop, signature: Signature) {
  @slot.change(drawer => drawer.sign(id, joint, shop, signature))
}

// Saves a step from `seen`, which is what this tab was showing.
pub fn save(id: Int, seen: Version, next: Version) {
  @slot.change(drawer => {
    // These two are always written, so what's saved is the pair that this tab checks together. If
    // another tab has changed either one unheard, this tab's is the one that's kept.
    drawer.set_joint(id, next.joint)
    drawer.shop = next.shop

    // No check depends on these, so another tab's stand unless this step has changed them.
    if next.job_name != seen.job_name { drawer.name = next.job_name }
    for counted, count in next.counts {
      if seen.counts.get(counted) != count { drawer.set_count(counted, count) }
    }
  })
}
