import ./examples { blank_joint, chord_splice, truss_node }
import ./review { review }
import ./samples { lap_joint, numbers_in }
import ./shop { typical_shop }

fn told(joint: Joint) -> List<Text> {
  issues_of(review(joint, typical_shop()).findings).map(issue => {
    "{marks_of(issue.bolts)}: {headline(issue.fault)}. {explain(issue.fault, joint)}"
  })
}

test "runs of bolts are shortened" {
  expect marks_of([1, 2, 3, 7, 9, 10]) == "B1–B3, B7, B9–B10"
  expect marks_of([]) == ""
}

test "marks name just the bolts that they were given" (is_given: [Bool; 12]) {
  numbers = List.filled_by(12, i => i + 1).filter(number => is_given[number - 1])
  expect numbers_in(marks_of(numbers)) == numbers
}

test "the truss node has its three mistakes, and no others" {
  expect told(truss_node("N4")) == [
    "B4–B5: Wrench can't reach. Tie beam flange is on the bolt's axis. The wrench needs 27 mm clear all round.",
    "B11–B13: Holes don't line up. The hole in Diagonal D2 is 3 mm out. The most allowed is 1.",
    "B17: Hole missing. Gusset is in the way, and isn't drilled here.",
  ]
}

test "the splice needs a packer on its thin side" {
  expect told(chord_splice("S1"))
    == ["B7–B12: Gap in the stack. There's 5 mm of air between Right chord and Far cover."]
}

test "a blank joint says what to do first" {
  expect told(blank_joint("J1")) == [": No bolts yet. Overlap two plates, and give them holes."]
}

test "a bolt that's midway between a channel's legs is named once" {
  var joint = lap_joint()
  joint.plates[0].section = :channel
  joint.plates[0].outline.width = 70
  expect told(joint) == [
    "B1–B2: Wrench can't reach. Strap's leg is 25 mm from the bolt's axis. The wrench needs 27 mm clear all round.",
  ]
}
