// Saving to files and opening them, which is how a job, a joint or a shop's tables get to another
// desk.
import browser
import json { Json }
import widgets/toasts
import ./desk
import ./desk/store
import ./job/changeover { ask_to_open }
import ./job/job_rows { heading_of }
import ./job/order_file { order_csv }
import ./rules/drawer { Job, caught_up }
import ./rules/joint { WellFormed }
import ./rules/order { Order }
import ./rules/release { Releases }
import ./rules/shop { Shop }
import ./sheet/bag_file { bag_csv }
import ./tables/replacing { ask_to_replace }

data JointFile { joint: WellFormed, releases: Releases = Releases {} }
JointFile is Json

type Contents = bolted_joint(JointFile) | shop_tables(Shop) | job(Job)
Contents is Json { is_saved = true }

pub fn save_joint() {
  contents =
    Contents.bolted_joint(JointFile { joint: desk.folder.joint, releases: desk.folder.releases })
  download(json.encode(contents), "joint {desk.joint.mark}.json")
}

pub fn save_tables() {
  download(json.encode(Contents.shop_tables(desk.shop)), "shop tables.json")
}

pub fn save_job() {
  download(json.encode(Contents.job(store.drawer.job())), "{named("job")}.json")
}

pub fn save_bag_list() {
  if desk.sheet.status != :released { return }
  revision = desk.folder.releases.signatures.size
  download(
    bag_csv(desk.joint, desk.sheet, revision),
    "bag list {desk.joint.mark} rev {revision}.csv",
  )
}

// The heading is in the file's name, since its rows have no place for it.
pub fn save_order(order: Order) {
  download(order_csv(desk.job_name, order), "{named(heading_of(order).lower_ascii())}.csv")
}

fn named(kind: Str) -> Text { "{kind} {desk.job_name}".trim() }

fn download(text: Str, name: Str) { Files.download(File([text], name)) }

pub action open_file(file: File) {
  queue if running

  text = (await Files.read_text(file)) else ""
  match json.try_decode<Contents>(text) {
    some(:bolted_joint(saved)) => {
      (joint, releases) = caught_up(saved.joint, saved.releases)
      desk.add_joint(joint, releases)
    }
    some(:shop_tables(shop)) => await open_tables(shop)
    some(:job(job)) => await ask_to_open(job.caught_up())
    none =>
      toasts.show("That file isn't a job, a joint or a set of tables from this page.", kind: :error)
  }
}

fn open_tables(shop: Shop) {
  if shop == desk.shop {
    desk.show(:tables)
    toasts.show("The tables in that file are the same as the shop's.")
  } else if await ask_to_replace(shop, "Replace the shop's tables with the file's?", "Replace") {
    desk.show(:tables)
    toasts.show("The shop's tables were replaced. Undo brings back the old ones.")
  }
}
