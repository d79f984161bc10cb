import ./joint { Spot }
import ./samples { lap_joint }
import ./shop { typical_shop }

fn signature() -> Signature {
  Signature { by: "Ines", on: time.Date.of(2027, 1, 9) else panic("that's a date") }
}

test "a clear joint is released once" {
  (joint, shop) = (lap_joint(), typical_shop())
  var releases = Releases {}
  expect sheet_for(joint, shop, releases).status == :ready
  expect releases.sign(joint, shop, signature())
  expect sheet_for(joint, shop, releases).status == :released
  expect not releases.sign(joint, shop, signature())
  expect releases.signatures.size == 1
}

test "a change to the joint or to the tables needs a new release" {
  (joint, shop) = (lap_joint(), typical_shop())
  var releases = Releases {}
  expect releases.sign(joint, shop, signature())
  expect sheet_for(Joint { ..joint, grade: :g10_9 }, shop, releases).status == :ready
  expect sheet_for(joint, Shop { ..shop, spare_percent: 10 }, releases).status == :ready
}

test "a missing hole blocks release, even if a file says that it was signed" {
  var joint = lap_joint()
  joint.plates[1].patterns[0].undrilled = [Spot { row: 0, line: 0 }]
  shop = typical_shop()
  var releases = Releases {}
  expect not releases.sign(joint, shop, signature())
  forged = Releases { signatures: [signature()], latest: Checked { joint, shop } }
  expect sheet_for(joint, shop, forged).status == :held
}
