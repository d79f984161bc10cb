import ./examples { blank_joint, chord_splice, truss_node }
import ./geometry { Outline }
import ./joint { Pattern, Plate }
import ./samples { lap_joint, numbers_in, reviewed, wide_lap }

fn told(joint: Joint) -> List<Text> {
  issues_of(reviewed(joint).findings).map(issue => {
    "{marks_of(issue.bolts)}: {headline(issue.fault)}. {explain(issue.fault, joint)}"
  })
}

test "runs of bolts are shortened" {
  expect marks_of([1, 2, 3, 7, 9, 10]) == "B1–B3, B7, B9–B10"
  expect marks_of([]) == ""
}

test "marks name just the bolts that they were given" (is_given: [Bool; 12]) {
  numbers = List.filled_by(12, i => i + 1).filter(number => is_given[number - 1])
  expect numbers_in(marks_of(numbers)) == numbers
}

test "the truss node has its three mistakes, and no others" {
  expect told(truss_node("N4")) == [
    "B4–B5: Wrench can't reach. Tie beam flange is on the bolt's axis. The wrench needs 27 mm clear all round.",
    "B11–B13: Holes don't line up. The hole in Diagonal D2 is 3 mm out. The most allowed is 1.",
    "B17: Hole missing. Gusset is in the way, and isn't drilled here.",
  ]
}

test "the splice needs a packer on its thin side" {
  expect told(chord_splice("S1"))
    == ["B7–B12: Gap in the stack. There's 5 mm of air between Right chord and Far cover."]
}

test "a blank joint says what to do first" {
  expect told(blank_joint("J1")) == [": No bolts yet. Overlap two plates, and give them holes."]
}

test "a bolt that's midway between a channel's legs is named once" {
  var joint = lap_joint()
  joint.plates[0].section = :channel
  joint.plates[0].outline.width = 70
  expect told(joint) == [
    "B1–B2: Wrench can't reach. Strap's leg is 25 mm from the bolt's axis. The wrench needs 27 mm clear all round.",
  ]
}

test "two plates that are bolted only to each other hold the joint" {
  var joint = wide_lap()
  outline = Outline { length: 300, width: 100, angle: 90, along: 500 }
  for (id, name) in [(2, "Post"), (3, "Packer")] {
    joint.plates.insert(0, Plate {
      id,
      name,
      thickness: 8,
      outline,
      patterns: [Pattern { along: 50, rows: 2 }],
    })
  }

  expect told(joint) == [
    ": Joint is in pieces. No bolts join Post and Packer to Gusset, directly or through other plates.",
  ]
}

test "a plate that's joined to the base plate through another doesn't" {
  var joint = wide_lap()
  joint.plates[0].outline.length = 460
  joint.plates[0].patterns.push(Pattern { along: 340, rows: 2 })
  outline = Outline { length: 300, width: 100, along: 350 }
  joint.plates.insert(0, Plate {
    id: 2,
    name: "Tie",
    thickness: 8,
    outline,
    patterns: [Pattern { along: 50, rows: 2 }],
  })

  expect told(joint) == []
  expect reviewed(joint).bolts.map(bolt => bolt.description())
    == ["M20 × 50", "M20 × 50", "M20 × 45", "M20 × 45"]
}
