// Everything that the page saves: the shop's tables, and a folder for each joint.
import json { Json }
import ./examples { truss_node }
import ./joint { Joint, WellFormed }
import ./release { Releases, Signature }
import ./shop { Shop, typical_shop }

pub data Folder { key id: Int, joint: WellFormed, releases: Releases = Releases {} }
pub Folder is Json

pub type Folders = List<Folder> where not it.is_empty()

pub data Drawer { shop: Shop, folders: Folders, last_opened: Int }
pub Drawer is Json

pub fn first_drawer() -> Drawer {
  Drawer {
    shop: typical_shop(),
    folders: [Folder { id: 1, joint: truss_node("N4") }],
    last_opened: 1,
  }
}

// Another tab may have deleted the folder, and then the first one stands in.
pub fn Drawer.folder(self, id: Int) -> read Folder { @folders[@position_of(id) else 0] }

fn Drawer.position_of(self, id: Int) -> Size? { @folders.find_where(it => it.id == id) }

pub fn Drawer.set_joint(edit self, id: Int, joint: WellFormed) {
  if @position_of(id) is some(at) { @folders[at].joint = joint }
}

pub fn Drawer.sign(edit self, id: Int, joint: Joint, shop: Shop, signature: Signature) {
  if @position_of(id) is some(at) { _ = @folders[at].releases.sign(joint, shop, signature) }
}
