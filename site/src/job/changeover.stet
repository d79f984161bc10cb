// Putting the whole job away, for one from a file or for a blank one.
import ../asking { ask }
import ../desk
import ../rules/drawer { Job }

pub fn ask_to_open(job: Job) {
  name = if job.name.is_blank() { "the file's job" } else { "the job {job.name}" }
  if await ask("Open {name}?", "Open", () => cost("The file's tables will replace the shop's.")) {
    desk.open_job(job)
  }
}

pub action ask_to_start() {
  skip if running

  if await ask("Start a new job?", "Start", () => cost("The shop's tables will stay.")) {
    desk.start_job()
  }
}

fn cost(tables: Str) -> Text {
  "{desk.folders.size.with_noun("joint", "joints")} will go, with any releases. {tables} This can't be undone."
}
