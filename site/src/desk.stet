// The joint on the desk. Every change is saved as it's made.
import locale
import storage
import extra/undo { History }
import widgets/toasts
import ./desk/drag
import ./desk/selection
import ./rules/drawer { Count, Job, blank_job, first_drawer, read_drawer }
import ./rules/issues { issues_of }
import ./rules/joint { Joint, Name, Plate, WellFormed, most_holes, most_parts }
import ./rules/release { Releases, Signature }
import ./rules/shop { Shop }
import ./rules/tracking { edited }

// What Undo goes back over. Releases aren't part of it, since a sheet that's gone out can't be
// unsent.
data Version { joint: WellFormed, shop: Shop, job_name: Text, counts: Map<Int, Count> }

pub table Screen | label: Str {
  joint          | "Joint"
  tables         | "Shop tables"
  sheet          | "Release sheet"
  job            | "Job"
}

pub var screen = Screen.joint

var history = History<Version>.new(max_steps: 200)

// Undo mustn't erase what another tab has done.
live store = storage.slot(
  "drawer",
  first_drawer(),
  from_text: read_drawer,
  on.outside_change: @history.clear(),
)

var open_id = @store.value.last_opened

pub live drawer = @store.value
pub live job_name = @store.value.name
pub live folders = @store.value.folders
pub live folder = @store.value.folder(@open_id)

// This is the joint as it's shown, which differs from the folder's during a drag.
pub live joint: Joint = drag.moved else @folder.joint
pub live shop = @store.value.shop
pub live sheet = @store.value.sheet(@open_id, @joint)
pub live review = @sheet.review
pub live issues = issues_of(@review.findings)
pub live can_undo = @history.can_undo()
pub live can_redo = @history.can_redo()
pub live is_save_unreadable = @store.is_unreadable

live version = Version {
  joint: @folder.joint,
  shop: @shop,
  job_name: @job_name,
  counts: Map.of(@folders, it => (it.id, it.count)),
}

pub fn show(screen: Screen) {
  drag.cancel()
  @screen = screen
}

pub fn open(id: Int) {
  is_another = id != @folder.id
  @open_id = id
  @store.change(drawer => drawer.last_opened = id)
  if is_another { start_on_joint() }
}

pub fn go_to(id: Int) {
  open(id)
  show(:joint)
}

// Undo doesn't carry from one joint to another. But the tables, the counts and the name are the
// whole job's, so it keeps the steps that changed those.
fn start_on_joint() {
  drag.cancel()
  selection.reset()
  var step = copy @version, kept: List<Version> = [@version]
  while @history.undo(edit step) {
    // A joint may have been added or deleted since that step.
    counts = Map.of(@folders, it => (it.id, step.counts.get(it.id) else it.count))
    earlier = Version { ..step, joint: @folder.joint, counts }
    if kept.last() != earlier { kept.push(earlier) }
  }

  @history.clear()
  for earlier in reverse kept[1..] { @history.record(earlier) }
}

pub fn add_joint(joint: WellFormed, releases: Releases = Releases {}) {
  go_to(@store.change(drawer => drawer.find_or_add(joint, releases)))
}

pub fn add_copy() {
  add_joint(Joint { ..@folder.joint, mark: free_mark("{@joint.mark}-") })
}

pub fn free_mark(prefix: Str) -> Name { @store.value.free_mark(prefix) }

pub fn delete_joint(id: Int) {
  @store.change(drawer => drawer.delete(id))
  start_on_joint()
}

pub fn change(make_change: fn(edit Joint)) {
  if WellFormed.of(edited(@folder.joint, make_change)) is some(valid) {
    step_to(Version { ..@version, joint: valid })
  } else {
    toasts.show(
      "A joint can have {most_parts} parts and {most_holes} holes at most.",
      kind: :warning,
    )
  }
}

pub fn change_plate(id: Int, make_change: fn(edit Plate)) {
  change(joint => if edit joint.plate(id) is some(plate) { make_change(edit plate) })
}

pub fn change_shop(make_change: fn(edit Shop)) {
  var next = copy @version
  make_change(edit next.shop)
  step_to(next)
}

pub fn stamps_lost_to(shop: Shop) -> Int { @store.value.stamps_lost_to(shop) }

pub fn replace_shop(shop: Shop) { change_shop(it => it = copy shop) }

pub fn name_job(job_name: Str) { step_to(Version { ..@version, job_name }) }

pub fn set_count(id: Int, count: Count) {
  var next = copy @version
  if edit next.counts.get(id) is some(kept) { kept = count }
  step_to(next)
}

pub fn open_job(job: Job) {
  @store.change(drawer => drawer.replace_job(job))
  start_on_job()
}

pub fn start_job() {
  @store.change(drawer => drawer.replace_job(blank_job(drawer.shop)))
  start_on_job()
}

fn start_on_job() {
  @history.clear()
  @open_id = @store.value.last_opened
  start_on_joint()
  show(:job)
}

fn step_to(next: Version) {
  if next == @version { return }
  @history.record(@version)
  save(next)
}

pub fn undo() {
  var earlier = copy @version
  if @history.undo(edit earlier) { go_back_to(earlier) }
}

pub fn redo() {
  var later = copy @version
  if @history.redo(edit later) { go_back_to(later) }
}

// The tables, the counts and the name are the whole job's, so they mustn't change out of sight.
fn go_back_to(version: Version) {
  if version.shop != @shop and @screen != :tables { toasts.show("That changed the shop's tables.") }
  if @screen != :job {
    if version.counts != @version.counts { toasts.show("That changed a joint's count.") }
    if version.job_name != @job_name { toasts.show("That changed the job's name.") }
  }

  save(version)
}

// The signature is for what's on this screen. If another tab has just changed the joint, the
// release won't match that, and so it won't be stamped.
pub fn release(by: Name) {
  (id, seen) = (@folder.id, @version)
  today = locale.local_date(Clock.now()) else panic("the clock is outside the calendar")
  signature = Signature { by, on: today }
  @store.change(drawer => drawer.sign(id, seen.joint, seen.shop, signature))
  Window.focus("released")
}

fn save(next: Version) {
  (id, seen) = (@folder.id, @version)
  @store.change(drawer => {
    drawer.set_joint(id, next.joint)
    drawer.shop = next.shop
    if next.job_name != seen.job_name { drawer.name = next.job_name }
    for counted, count in next.counts {
      if seen.counts.get(counted) != count { drawer.set_count(counted, count) }
    }
  })
}
