import ./issues { explain }
import ./release { Status }
import ./samples { drawer_of, sign }

fn mark(edit drawer: Drawer, id: Int, mark: Name) {
  drawer.set_joint(id, Joint { ..drawer.folder(id).joint, mark })
}

fn statuses(drawer: Drawer) -> List<Status> {
  drawer.folders.map(it => drawer.sheet(it.id, it.joint).status)
}

fn told(drawer: Drawer, id: Int) -> List<Text> {
  joint = drawer.folder(id).joint
  drawer.sheet(id, joint).review.findings.map(it => explain(it.fault, joint))
}

test "marks that differ only in capitals, or in spaces at their ends, are the same" {
  for other in ["Ü 4", "ü 4", " Ü 4  ", "\u{a0}ü 4\u{3000}"] {
    expect statuses(drawer_of(["Ü 4", "N5", other])) == [:held, :ready, :held]
  }

  for other in ["Ü4", "U 4", "Ü 40"] {
    expect statuses(drawer_of(["Ü 4", other])) == [:ready, :ready]
  }
}

test "a signature that comes just after another tab has taken the mark isn't recorded" {
  var drawer = drawer_of(["N4", "n4"])
  sign(edit drawer, 0)
  expect drawer == drawer_of(["N4", "n4"])
}

test "the issue gives each joint's latest revision, and deleting the others brings the stamp back" {
  var drawer = drawer_of(["N4", "A", "B"])
  sign(edit drawer, 0)
  sign(edit drawer, 2)
  mark(edit drawer, 2, "C")
  sign(edit drawer, 2)
  for id in [1, 2] { mark(edit drawer, id, "N4") }
  expect told(drawer, 0) == [
    "Other joints have the mark N4. This one is at Rev 1, and the others are unreleased and at Rev 2. Rename or delete all but one.",
  ]
  drawer.delete(2)
  expect told(drawer, 1) == [
    "Another joint has the mark N4. This one is unreleased, and the other is at Rev 1. Rename or delete all but one.",
  ]
  drawer.delete(1)
  expect statuses(drawer) == [:released]
}

test "joints with no mark are only told that they need one" {
  expect told(drawer_of(["", " "]), 0) == ["The crew needs a mark to find the joint by."]
}

test "a joint is added unless one here has both it and its releases" {
  var drawer = drawer_of(["N4"])
  unsigned = copy drawer.folders[0]
  sign(edit drawer, 0)
  signed = copy drawer.folders[0]
  for _ in 0..2 {
    expect drawer.find_or_add(signed.joint, signed.releases) == 0
    expect drawer.find_or_add(unsigned.joint, unsigned.releases) == 1
  }

  expect statuses(drawer) == [:held, :held]
}

test "only the joints that have a stamp now can lose it" {
  var drawer = drawer_of(["Signed", "Also signed", "Changed", "Shared", "Unsigned"])
  for id in 0..4 { sign(edit drawer, id) }
  mark(edit drawer, 2, "Changed since")
  mark(edit drawer, 4, "shared")
  expect drawer.stamps_lost_to(Shop { ..typical_shop(), spare_percent: 6 }) == 2
  expect drawer.stamps_lost_to(typical_shop()) == 0
}

test "tables that don't reach a joint cost it no stamp, and one that they bring back isn't counted" {
  var drawer = drawer_of(["Signed at 5%", "Signed at 6%"]), shop = typical_shop()
  sign(edit drawer, 0)
  shop.m30.stock = []
  expect drawer.stamps_lost_to(shop) == 0
  drawer.shop.spare_percent = 6
  sign(edit drawer, 1)
  expect drawer.stamps_lost_to(shop) == 1
}
