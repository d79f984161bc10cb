// Undo and Redo, and the steps that they go over.
import extra/undo { History }
import widgets/toasts
import ../desk
import ../rules/drawer { Count }
import ../rules/joint { WellFormed }
import ../rules/shop { Shop }
import ./store

// What a step can change. Releases aren't part of it, since a sheet that's gone out can't be
// unsent.
pub data Version { joint: WellFormed, shop: Shop, job_name: Text, counts: Map<Int, Count> }

var steps = History<Version>.new(max_steps: 200)

live current = Version {
  joint: desk.folder.joint,
  shop: desk.shop,
  job_name: desk.job_name,
  counts: Map.of(desk.folders, it => (it.id, it.count)),
}

pub live can_undo = @steps.can_undo()
pub live can_redo = @steps.can_redo()

// Makes a change as one step, and saves it.
pub fn step(make_change: fn(edit Version)) {
  var next = copy @current
  make_change(edit next)
  if next == @current { return }
  @steps.record(@current)
  save(next)
}

pub fn undo() {
  var earlier = copy @current
  if @steps.undo(edit earlier) { go_back_to(earlier) }
}

pub fn redo() {
  var later = copy @current
  if @steps.redo(edit later) { go_back_to(later) }
}

// The tables, the counts and the name are the whole job's, so they mustn't change out of sight.
fn go_back_to(version: Version) {
  if version.shop != @current.shop and desk.screen != :tables {
    toasts.show("That changed the shop's tables.")
  }

  if desk.screen != :job {
    if version.counts != @current.counts { toasts.show("That changed a joint's count.") }
    if version.job_name != @current.job_name { toasts.show("That changed the job's name.") }
  }

  save(version)
}

fn save(next: Version) { store.save(desk.folder.id, @current, next) }

pub fn clear() { @steps.clear() }

// Undo doesn't carry from one joint to another. So this rebuilds it round the joint that's open
// now, from just the steps that changed the tables, the counts or the name. Redo is left empty.
pub fn keep_only_job_steps() {
  var undone = copy @current, kept: List<Version> = [@current]
  while @steps.undo(edit undone) {
    // A joint may have been added or deleted since that step.
    counts = Map.of(desk.folders, it => (it.id, undone.counts.get(it.id) else it.count))
    earlier = Version { ..undone, joint: desk.folder.joint, counts }
    if kept.last() != earlier { kept.push(earlier) }
  }

  @steps.clear()
  for earlier in reverse kept[1..] { @steps.record(earlier) }
}
