// The job's register: each joint, how many times it's built, and how far it has got.
import extra/text_order
import ./bag { Line, is_tidy }
import ./drawer { Count, Drawer, Folder, counts_change_no_sheet }
import ./release { Releases, Signature, Status }

pub type Stage =
  | held
  | unsigned
  | changed(since: Int)
  | released(revision: Int, signature: Signature)

// `bolts` and `needed` are for one joint.
pub type Entry {
  pub readonly id: Int,
  pub readonly mark: Text,
  pub readonly title: Text,
  pub readonly count: Count,
  pub readonly bolts: Int,
  pub readonly needed: List<Line>,
  pub readonly stage: Stage,
}
  claim is_tidy(@needed)

// The entry says just what the joint's own sheet does.
pub spec fn is_entry_for(entry: Entry, folder: Folder, drawer: Drawer) -> Bool {
  sheet = drawer.sheet(folder.id, folder.joint)
  (entry.id, entry.count) == (folder.id, folder.count)
    and (entry.mark, entry.title) == (folder.joint.mark, folder.joint.title)
    and entry.bolts == sheet.review.bolts.size
    and entry.needed == sheet.bag.needed
    and is_stage_of(entry.stage, sheet.status, drawer.folder(folder.id).releases.signatures)
}

pub spec fn are_entries_of(entries: [Entry], drawer: Drawer) -> Bool {
  entries.size == drawer.folders.size
    and every i, folder in drawer.folders { is_entry_for(entries[i], folder, drawer) }
}

spec fn is_stage_of(stage: Stage, status: Status, signatures: [Signature]) -> Bool {
  was_signed = any signature in signatures { not signature.by.is_blank() }
  match stage {
    :held => status == :held
    :unsigned => status == :ready and not was_signed
    :changed(since) => status == :ready and was_signed and since == signatures.size
    :released(revision, signature) =>
      status == :released and revision == signatures.size and signatures.last() == signature
  }
}

// This checks every joint, which is slow if they're large.
pub fn entries_of(drawer: Drawer) -> List<Entry> {
  claim are_entries_of(result, drawer)
  claim every folder in drawer.folders { drawer.sheet(folder.id, folder.joint) returns _ }

  drawer.folders.map(folder => entry_for(folder, drawer))
}

// The entries go by mark, ignoring capitals, with N2 before N10. `checked` is those of the drawer
// without its counts, so the page needn't check every joint again when a count is changed.
pub fn register_of(drawer: Drawer, checked: [Entry]) -> List<Entry> {
  claim is_permutation(result, recounted(drawer, checked))

  recounted(drawer, checked).sorted_by(entry => text_order.sort_key(entry.mark))
}

pub fn recounted(drawer: Drawer, checked: [Entry]) -> List<Entry> {
  List.filled_by(drawer.folders.size, i => Entry { ..checked[i], count: drawer.folders[i].count })
}

// Putting the counts back gives just what checking every joint afresh would.
pub proof fn nothing_is_stale(
  drawer: Drawer,
  uncounted: Drawer,
  checked: [Entry],
  entries: [Entry],
) {
  require uncounted == drawer.uncounted(),
    are_entries_of(checked, uncounted),
    entries == recounted(drawer, checked)
  require every folder in drawer.folders { drawer.sheet(folder.id, folder.joint) returns _ }
  require every folder in uncounted.folders { uncounted.sheet(folder.id, folder.joint) returns _ }
  claim are_entries_of(entries, drawer)

  prove every i, folder in drawer.folders { is_entry_for(entries[i], folder, drawer) } by {
    prove is_entry_for(checked[i], uncounted.folders[i], uncounted)
    counts_change_no_sheet(drawer, uncounted, folder.id, folder.joint)
  }
}

fn entry_for(folder: Folder, drawer: Drawer) -> Entry {
  claim is_entry_for(result, folder, drawer)

  sheet = drawer.sheet(folder.id, folder.joint)
  Entry {
    id: folder.id,
    mark: folder.joint.mark,
    title: folder.joint.title,
    count: folder.count,
    bolts: sheet.review.bolts.size,
    needed: sheet.bag.needed,
    stage: stage_of(sheet.status, drawer.folder(folder.id).releases),
  }
}

// A file may have a signature with no name, which never released anything.
fn stage_of(status: Status, releases: Releases) -> Stage {
  revision = releases.signatures.size
  match status {
    :held => :held
    :ready => if releases.signatures.all(it => it.by.is_blank()) {
      :unsigned
    } else {
      :changed(revision)
    }
    :released => :released(revision, releases.signatures.last() else panic("a release is signed"))
  }
}
