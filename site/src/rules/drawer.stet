// Everything that the page saves: the job's name, the shop's tables, and a folder for each joint.
import json { Json }
import unicode
import ./examples { blank_joint, truss_node }
import ./joint { Joint, Name, WellFormed, is_well_formed }
import ./release { Checked, Releases, Sheet, Signature, sheet_for }
import ./shop { Shop, typical_shop }
import ./tracking { catch_up }

pub const most_count = 999

// How many times a joint is built in the job. It's kept beside the joint, so it isn't signed.
pub type Count = Int where 0 <= it <= most_count

pub data Folder {
  key id: Int,
  joint: WellFormed,
  releases: Releases = Releases {},
  count: Count = 1,
}

pub Folder is Json

pub type Folders = List<Folder> where not it.is_empty()

pub data Drawer { name: Text = "", shop: Shop, folders: Folders, last_opened: Int, next_id: Int }
pub Drawer is Json { is_saved = true }

// A job as it goes from one desk to another. Nothing has a default, so a file that has lost a count
// is refused.
pub data Job { name: Text, shop: Shop, joints: JobJoints }
pub Job is Json

pub type JobJoints = List<JobJoint> where not it.is_empty()

pub data JobJoint { joint: WellFormed, releases: Releases, count: Count }
pub JobJoint is Json

pub fn blank_job(shop: Shop) -> Job {
  Job {
    name: "",
    shop,
    joints: [JobJoint { joint: blank_joint("J1"), releases: Releases {}, count: 1 }],
  }
}

pub fn first_drawer() -> Drawer {
  Drawer {
    shop: typical_shop(),
    folders: [Folder { id: 1, joint: truss_node("N4") }],
    last_opened: 1,
    next_id: 2,
  }
}

pub fn read_drawer(text: Str) -> Drawer? {
  var drawer = try json.try_decode<Drawer>(text)
  for edit folder in drawer.folders {
    (folder.joint, folder.releases) = caught_up(folder.joint, folder.releases)
  }

  drawer
}

pub fn Job.caught_up(take self) -> Job {
  for edit each in @joints {
    (each.joint, each.releases) = caught_up(each.joint, each.releases)
  }

  self
}

// What was signed is caught up along with the joint, so that the two still match.
pub fn caught_up(take joint: Joint, take releases: Releases) -> (WellFormed, Releases) {
  catch_up(edit joint)
  if edit releases.latest is some(signed) and is_well_formed(signed.joint) {
    catch_up(edit signed.joint)
  }

  (joint, releases)
}

// Another tab may have deleted the folder, and then the first one stands in.
pub fn Drawer.folder(self, id: Int) -> read Folder { @folders[@position_of(id) else 0] }

fn Drawer.position_of(self, id: Int) -> Size? { @folders.find_where(it => it.id == id) }

// The sheet of a folder, with `joint` for its joint, since that may have a part that's being
// dragged.
pub fn Drawer.sheet(self, id: Int, joint: Joint) -> Sheet {
  claim if result.status != :held { @is_only_one(@position_of(id) else 0, joint.mark) }

  // Once the mark is its own again, the other joints make no difference to it.
  claim if @is_only_one(@position_of(id) else 0, joint.mark) {
    result == sheet_for(joint, @shop, @folder(id).releases, [])
  }

  sheet_for(joint, @shop, @folder(id).releases, @namesakes(@position_of(id) else 0, joint.mark))
}

// Just what the joints' sheets depend on, which is the same whatever the name and the counts are.
pub fn Drawer.uncounted(self) -> Drawer {
  Drawer {
    ..self,
    name: "",
    last_opened: 0,
    folders: @folders.map(it => Folder { ..it, count: 1 }),
  }
}

pub proof fn counts_change_no_sheet(drawer: Drawer, uncounted: Drawer, id: Int, joint: Joint) {
  require uncounted == drawer.uncounted()
  claim uncounted.folder(id).releases == drawer.folder(id).releases
  claim uncounted.sheet(id, joint) == drawer.sheet(id, joint)

  prove uncounted.position_of(id) == drawer.position_of(id)

  same_revisions(uncounted.folders, drawer.folders, drawer.position_of(id) else 0, joint.mark)
}

// How many joints are released now, and wouldn't be under these tables.
pub fn Drawer.stamps_lost_to(self, shop: Shop) -> Int {
  claim result
    == @folders.count(it => @is_released(it.id) and not Drawer { ..self, shop }.is_released(it.id))

  changed = Drawer { ..self, shop }
  @folders.count(it => @is_released(it.id) and not changed.is_released(it.id))
}

fn Drawer.is_released(self, id: Int) -> Bool { @sheet(id, @folder(id).joint).status == :released }

// The latest revision of each joint that has the mark, but for the one at that position.
fn Drawer.namesakes(self, position: Int, mark: Str) -> List<Int> {
  claim result.is_empty() == @is_only_one(position, mark)
  claim result == revisions_of(@folders, position, mark)

  var revisions = List<Int>()
  for at, other in @folders {
    if at != position and other.has_mark(mark) { revisions.push(other.releases.signatures.size) }
  }

  revisions
}

spec fn revisions_of(folders: [Folder], position: Int, mark: Str) -> [Int] {
  last = folders.last() else return []
  at = folders.size - 1
  is_namesake = at != position and unicode.name_key(last.joint.mark) == unicode.name_key(mark)
  revisions_of(folders[..at], position, mark)
    + if is_namesake { [last.releases.signatures.size] } else { [] }
}

proof fn same_revisions(a: [Folder], b: [Folder], position: Int, mark: Str) {
  require a.size == b.size
  require every i in 0..a.size { a[i].joint == b[i].joint and a[i].releases == b[i].releases }
  claim revisions_of(a, position, mark) == revisions_of(b, position, mark)

  if a.size > 0 {
    same_revisions(a[..a.size - 1], b[..b.size - 1], position, mark)
  }
}

fn Folder.has_mark(self, mark: Str) -> Bool {
  unicode.name_key(@joint.mark) == unicode.name_key(mark)
}

// No folder has the mark, in any capitals, unless it's the one at that position.
spec fn Drawer.is_only_one(self, position: Int, mark: Str) -> Bool {
  every at, other in @folders {
    at == position or unicode.name_key(other.joint.mark) != unicode.name_key(mark)
  }
}

pub fn Drawer.set_joint(edit self, id: Int, joint: WellFormed) {
  if @position_of(id) is some(at) { @folders[at].joint = joint }
}

pub fn Drawer.set_count(edit self, id: Int, count: Count) {
  // No joint, release or table changes, and so no stamp does.
  claim @shop == old @shop and @folders.size == old @folders.size
  claim every at, before in old @folders {
    @folders[at]
      == if (old self).position_of(id) == at { Folder { ..before, count } } else { before }
  }

  if @position_of(id) is some(at) { @folders[at].count = count }
}

pub fn Drawer.sign(edit self, id: Int, joint: Joint, shop: Shop, signature: Signature) {
  // A folder either stays as it was, or is the one that's named and records just what was signed.
  claim @shop == old @shop and @folders.size == old @folders.size
  claim every at, before in old @folders {
    signed = @folders[at].releases
    @folders[at] == before
      or (@folders[at] == Folder { ..before, releases: signed }
        and before.id == id
        and (old self).is_only_one(at, joint.mark)
        and signed.signatures == before.releases.signatures + [signature]
        and signed.latest == Checked { joint, shop })
  }

  at = @position_of(id) else return
  namesakes = @namesakes(at, joint.mark)
  _ = @folders[at].releases.sign(joint, shop, namesakes, signature)
}

// Returns the new folder's id.
fn Drawer.add(edit self, joint: WellFormed, releases: Releases) -> Int {
  id = @next_id
  @next_id += 1
  @folders.push(Folder { id, joint, releases })
  id
}

// Returns the id of a folder that has just this joint and these releases, which it adds if need be.
pub fn Drawer.find_or_add(edit self, joint: WellFormed, releases: Releases) -> Int {
  claim any folder in @folders {
    folder.id == result and folder.joint == joint and folder.releases == releases
  }

  claim identical(self, old self)
    or @folders == old @folders + [Folder { id: result, joint, releases, count: 1 }]
  claim if any folder in old @folders { folder.joint == joint and folder.releases == releases } {
    identical(self, old self)
  }

  same = @folders.first_where(it => it.joint == joint and it.releases == releases)?.id
  same else @add(joint, releases)
}

// There's always a joint to show, so deleting the last one leaves a blank one.
pub fn Drawer.delete(edit self, id: Int) {
  at = @position_of(id) else return
  if @folders.size == 1 { _ = @add(blank_joint("J1"), Releases {}) }
  _ = @folders.remove(at)
}

pub fn Drawer.job(self) -> Job {
  joints = @folders.map(it => JobJoint { joint: it.joint, releases: it.releases, count: it.count })
  Job { name: @name, shop: @shop, joints }
}

// The new joints get ids that haven't been used, so nothing that another tab meant for one of the
// old joints can land on them.
pub fn Drawer.replace_job(edit self, job: Job) {
  claim @name == job.name and @shop == job.shop and @folders.size == job.joints.size
  claim every i, it in job.joints {
    @folders[i]
      == Folder { id: old @next_id + i, joint: it.joint, releases: it.releases, count: it.count }
  }

  first = @next_id
  folders = List.filled_by(job.joints.size, i => {
    JobJoint { joint, releases, count } = job.joints[i]
    Folder { id: first + i, joint, releases, count }
  })

  self = Drawer {
    name: job.name,
    shop: job.shop,
    folders,
    last_opened: first,
    next_id: first + folders.size,
  }
}

// The first of "J1", "J2" and so on that no joint has.
pub fn Drawer.free_mark(self, prefix: Str) -> Name {
  claim every folder in @folders {
    unicode.name_key(folder.joint.mark) != unicode.name_key(result)
  }

  // This leaves room in a Name for the number.
  stem = prefix.first_bytes(50)
  var number = 1
  while @folders.any(it => it.has_mark("{stem}{number}")) { number += 1 }
  "{stem}{number}"
}
