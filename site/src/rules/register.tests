import json
import ./drawer { read_drawer }
import ./samples { drawer_of, listed, sign, signature }

fn stages(drawer: Drawer) -> List<Stage> { listed(drawer).map(entry => entry.stage) }

test "the register goes by mark, ignoring capitals, with N2 before N10" {
  expect listed(drawer_of(["N10", "S1", "n2", "N4"])).map(entry => entry.mark)
    == ["n2", "N4", "N10", "S1"]
  expect listed(drawer_of(["N4-10", "N40", "b", "N4-2", "N4", "A"])).map(entry => entry.mark)
    == ["A", "b", "N4", "N4-2", "N4-10", "N40"]
}

test "a joint is held, unsigned, changed since its last revision, or released" {
  var drawer = drawer_of(["A", "B", "C", "D"])
  for id in [0, 2, 3] { sign(edit drawer, id) }
  for id in [2, 3] { drawer.folders[id].joint.title = "Second" }
  for id in [2, 3] { sign(edit drawer, id) }
  drawer.folders[0].joint.plates[0].outline.along += 3
  drawer.folders[2].joint.title = "Third"
  expect stages(drawer) == [:held, :unsigned, :changed(2), :released(2, signature())]
}

test "a signature with no name leaves a joint unsigned" {
  var drawer = drawer_of(["A"])
  sign(edit drawer, 0)
  drawer.folders[0].releases.signatures[0].by = " "
  expect stages(drawer) == [:unsigned]
}

test "a count changes neither the stamp nor the bolts in one joint" (count: Count) {
  var drawer = drawer_of(["B", "A"])
  sign(edit drawer, 0)
  drawer.set_count(0, count)
  expect listed(drawer).map(entry => (entry.count, entry.bolts)) == [(1, 2), (count, 2)]
  expect stages(drawer) == [:unsigned, :released(1, signature())]
}

test "joints that were saved with no counts count 1, in a job with no name" {
  var drawer = drawer_of(["A"])
  sign(edit drawer, 0)
  before = json.encode(drawer).replace(`,"count":1`, "").replace(`"name":"",`, "")
  expect not before.contains("count") and before.starts_with(`{"shop"`)
  expect read_drawer(before) == drawer
}
