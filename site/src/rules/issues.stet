// Puts a review's findings into words. Bolts that have the same fault share one issue.
import ./joint { Joint, base_id }
import ./readings { Reading, Subject }
import ./review { Fault, Finding }
import ./units { figure }

pub data Issue { fault: Fault, bolts: List<Int> }

spec fn names_its_bolts(fault: Fault, bolts: [Int], findings: [Finding]) -> Bool {
  every number: Int {
    bolts.count(it => it == number)
      == if findings.any(it => it.fault == fault and it.bolt == number) { 1 } else { 0 }
  }
}

pub fn issues_of(findings: [Finding]) -> List<Issue> {
  // The page says that every check passes when there are no issues.
  claim result.is_empty() == findings.is_empty()

  // An issue names each bolt that has its fault once, and no others.
  claim every issue in result { names_its_bolts(issue.fault, issue.bolts, findings) }

  var bolts_by_fault = Map<Fault, List<Int>>()
  for at, finding in findings {
    invariant bolts_by_fault.is_empty() == (at == 0)
    invariant every done in findings[..at] { bolts_by_fault.has(done.fault) }
    invariant every fault, bolts in bolts_by_fault { names_its_bolts(fault, bolts, findings[..at]) }

    edit bolts = bolts_by_fault.get_or_insert(finding.fault, [])

    // A bolt can have one fault twice, as from both legs of a channel.
    if finding.bolt is some(number) and not bolts.has(number) { bolts.push(number) }
  }

  bolts_by_fault.map((fault, bolts) => Issue { fault, bolts })
}

// Writes bolts' numbers, which are in order, as in "B1–B3, B7".
pub fn marks_of(numbers: [Int]) -> Text {
  runs_of(numbers)
    .map(((first, last)) => if first == last { "B{first}" } else { "B{first}–B{last}" })
    .join(", ")
}

// The first and last of each run of consecutive numbers.
fn runs_of(numbers: [Int]) -> List<(Int, Int)> {
  claim result.flat_map(((first, last)) => range_list(first, last + 1)) == numbers

  var runs = List<(Int, Int)>()
  for at, number in numbers {
    invariant every run in runs { run.0 <= run.1 }
    invariant runs.flat_map(((first, last)) => range_list(first, last + 1)) == numbers[..at]

    if edit runs.last() is some(run) and run.1 + 1 == number {
      run.1 = number
    } else {
      runs.push((number, number))
    }
  }

  runs
}

pub fn headline(fault: Fault) -> Str {
  match fault {
    :missing_hole(_) => "Hole missing"
    :wrong_size(..) => "Hole sizes differ"
    :out_of_limits(reading) => match reading.check {
      :alignment => "Holes don't line up"
      :end_distance => "Too near the end"
      :edge_distance => "Too near the edge"
      :spacing => "Bolts too close"
      :wrench => "Wrench can't reach"
      :spanner => "Spanner won't fit"
      :entry => "Bolt can't go in"
      :shank => "Bolt hits steel"
    }
    :gap(..) => "Gap in the stack"
    :single_ply => "Nothing to bolt to"
    :fittings_differ | :fitting_in_doubt => "Two sets of washers"
    :no_length(..) => "No stock length"
    :too_long(..) => "Bolt too long"
    :stray_hole(..) => "Stray hole"
    :unbolted(_) => "Plate isn't bolted"
    :loose(_) => "Joint is in pieces"
    :clash(..) => "Parts clash"
    :no_bolts => "No bolts yet"
    :no_mark => "No mark"
    :shared_mark(..) => "Mark is shared"
  }
}

pub fn explain(fault: Fault, joint: Joint) -> Text {
  match fault {
    :missing_hole(plate) => "{joint.name_of(plate)} is in the way, and isn't drilled here."
    :wrong_size(plate, size) => "{joint.name_of(plate)} is drilled for an {size.label} here."
    :out_of_limits(reading) => explain_reading(reading, name_of(reading.subject, joint))
    :gap(nearer, farther, width) => "There's {figure(width)} mm of air between {joint.name_of(nearer)} and {joint.name_of(farther)}."
    :single_ply => "Only one plate lies over this hole."
    :fittings_differ => "The holes here were given different washers or directions. Keep those that the bolt shows, or enter others."
    :fitting_in_doubt => "The holes have moved, so these washers and this direction may have been meant for another bolt. Keep those that the bolt shows, or enter others."
    :no_length(size, needed) =>
      "No {size.label} in stock fits. It needs to be {figure(needed)} mm long, or a little over."
    :too_long(size, length) => "The nut would run out of thread on an {size.label} × {figure(length)}, and no packing that the shop allows makes it fit. Untick “One length for each size”, or add washers here."
    :stray_hole(plate, true) => "A hole in {joint.name_of(plate)} runs into another hole."
    :stray_hole(plate, false) => "A hole in {joint.name_of(plate)} is off the edge of the plate."
    :unbolted(plate) => "No bolt passes through {joint.name_of(plate)}."
    :loose(plates) => {
      names = in_a_list(plates.map(id => joint.name_of(id)))
      "No bolts join {names} to {joint.name_of(base_id)}, directly or through other plates."
    }
    :clash(a, b) => "{name_of(a, joint)} runs through {name_of(b, joint)}."
    :no_bolts => "Overlap two plates, and give them holes."
    :no_mark => "The crew needs a mark to find the joint by."
    :shared_mark(own, others) => explain_shared(joint.mark, own, others)
  }
}

fn explain_shared(mark: Str, own: Int, others: [Int]) -> Text {
  (some_have, they_are) = if others.size == 1 {
    ("Another joint has", "the other is")
  } else {
    ("Other joints have", "the others are")
  }

  revisions = "This one is {at_revision(own)}, and {they_are} {in_a_list(others.map(at_revision))}."
  "{some_have} the mark {mark}. {revisions} Rename or delete all but one."
}

fn at_revision(number: Int) -> Text {
  if number == 0 { "unreleased" } else { "at Rev {number}" }
}

// Writes "A", "A and B" or "A, B and C".
fn in_a_list(words: [Text]) -> Text {
  if words.size < 2 { return words.join("") }
  "{words[..words.size - 1].join(", ")} and {words[words.size - 1]}"
}

fn explain_reading(reading: Reading, name: Str) -> Text {
  (measured, limit) = (figure(reading.measured), figure(reading.limit))
  place = if reading.measured == 0 {
    "on the bolt's axis"
  } else {
    "{measured} mm from the bolt's axis"
  }

  match reading.check {
    :alignment => "The hole in {name} is {measured} mm out. The most allowed is {limit}."
    :end_distance =>
      "The hole is {measured} mm from the end of {name}. The least allowed is {limit}."
    :edge_distance =>
      "The hole is {measured} mm from the edge of {name}. The least allowed is {limit}."
    :spacing => "The next bolt is {measured} mm away. The least allowed is {limit}."
    :wrench => "{name} is {place}. The wrench needs {limit} mm clear all round."
    :spanner => "{name} is {place}. The spanner needs {limit} mm clear all round."
    :entry => "{name} is {place}. Sliding the bolt in needs {limit} mm clear all round."
    :shank => "{name} is {place}. The hole needs {limit} mm clear all round."
  }
}

pub fn name_of(subject: Subject, joint: Joint) -> Text {
  match subject {
    :part(id) => joint.name_of(id)
    :leg_of(id) => "{joint.name_of(id)}'s leg"
    :next_bolt => "The next bolt"
  }
}
