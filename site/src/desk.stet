// What's on the desk, and the ways to change it. The files in desk/ have the saving, Undo, the
// selection and the drag.
import widgets/toasts
import ./desk/drag
import ./desk/history
import ./desk/selection
import ./desk/store
import ./rules/drawer { Count, Job, blank_job }
import ./rules/issues { issues_of }
import ./rules/joint { Joint, Name, Plate, WellFormed, most_holes, most_parts }
import ./rules/release { Releases }
import ./rules/shop { Shop }
import ./rules/tracking { edited }

pub table Screen | label: Str {
  joint          | "Joint"
  tables         | "Shop tables"
  sheet          | "Release sheet"
  job            | "Job"
}

pub var screen = Screen.joint

pub live job_name = store.drawer.name
pub live shop = store.drawer.shop
pub live folders = store.drawer.folders
pub live folder = store.drawer.folder(store.open_id)

// This is the joint as it's shown, which differs from the folder's during a drag.
pub live joint: Joint = drag.moved else @folder.joint
pub live sheet = store.drawer.sheet(store.open_id, @joint)
pub live review = @sheet.review
pub live issues = issues_of(@review.findings)

pub fn show(screen: Screen) {
  drag.cancel()
  @screen = screen
}

pub fn change(make_change: fn(edit Joint)) {
  if WellFormed.of(edited(@folder.joint, make_change)) is some(valid) {
    history.step(it => it.joint = valid)
  } else {
    toasts.show(
      "A joint can have {most_parts} parts and {most_holes} holes at most.",
      kind: :warning,
    )
  }
}

pub fn change_plate(id: Int, make_change: fn(edit Plate)) {
  change(joint => if edit joint.plate(id) is some(plate) { make_change(edit plate) })
}

pub fn change_shop(make_change: fn(edit Shop)) { history.step(it => make_change(edit it.shop)) }

pub fn replace_shop(shop: Shop) { change_shop(it => it = copy shop) }

pub fn name_job(job_name: Str) { history.step(it => it.job_name = job_name) }

pub fn set_count(id: Int, count: Count) {
  history.step(it => if edit it.counts.get(id) is some(kept) { kept = count })
}

pub fn open(id: Int) {
  is_another = id != @folder.id
  store.open(id)
  if is_another {
    put_down_joint()
    history.keep_only_job_steps()
  }
}

pub fn go_to(id: Int) {
  open(id)
  show(:joint)
}

pub fn add_joint(joint: WellFormed, releases: Releases = Releases {}) {
  go_to(store.find_or_add(joint, releases))
}

pub fn add_copy() {
  add_joint(Joint { ..@folder.joint, mark: free_mark("{@joint.mark}-") })
}

pub fn free_mark(prefix: Str) -> Name { store.drawer.free_mark(prefix) }

pub fn delete_joint(id: Int) {
  store.delete_joint(id)
  put_down_joint()
  history.keep_only_job_steps()
}

pub fn open_job(job: Job) { replace_job(_ => job) }

pub fn start_job() { replace_job(blank_job) }

fn replace_job(job_for: pure fn(Shop) -> Job) {
  store.replace_job(job_for)
  put_down_joint()
  history.clear()
  show(:job)
}

// A drag or a selection doesn't carry to the next joint.
fn put_down_joint() {
  drag.cancel()
  selection.reset()
}
