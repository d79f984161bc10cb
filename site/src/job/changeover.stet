// Putting the whole job away, for one from a file or for a blank one.
import widgets/dialog
import ../desk
import ../rules/drawer { Job }

pub fn ask_to_open(job: Job) {
  name = if job.name.is_blank() { "the file's job" } else { "the job {job.name}" }
  if await ask("Open {name}?", "The file's tables will replace the shop's.", "Open") {
    desk.open_job(job)
  }
}

pub action ask_to_start() {
  skip if running

  if await ask("Start a new job?", "The shop's tables will stay.", "Start") { desk.start_job() }
}

// Returns false if the answer is no. Should another tab change how many joints would go while the
// question is open, it's asked again.
fn ask(question: Str, tables: Str, accept: Str) -> Bool {
  loop {
    joints = desk.folders.size
    detail = "{joints.with_noun("joint", "joints")} will go, with any releases. {tables} This can't be undone."
    if not await dialog.confirm(question, detail: detail, accept: accept, is_destructive: true) {
      return false
    }

    if desk.folders.size == joints { return true }
  }
}
