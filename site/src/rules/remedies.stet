// Suggests ways to clear an issue. These are only guesses, so each is tried out by a full review,
// and is offered only if it clears its issue and brings no new one.
import ./bolts { Bolt }
import ./drilling { drill_for }
import ./geometry { Outline, distance, to_mm }
import ./issues { Issue }
import ./joint { Fitting, Joint, Plate, base_id, is_well_formed }
import ./review { Finding, Review, review }
import ./shop { Shop }
import ./tracking { edited, set_fitting }
import ./units { Mm, Offset, Span, Thickness, figure }

pub data Remedy { label: Text, joint: Joint }

pub fn remedy_for(issue: Issue, joint: Joint, before: Review, shop: Shop) -> Remedy? {
  bolts = before.bolts.filter(bolt => issue.bolts.has(bolt.number))
  guessed = try guess(issue, bolts, joint, shop)
  if not is_well_formed(guessed.joint) { return none }
  remedy = Remedy { label: guessed.label, joint: edited(joint, it => it = guessed.joint) }
  after = review(remedy.joint, shop)
  is_cleared = after.findings.all(left => left.fault != issue.fault)
  if is_cleared and has_no_new_fault(after, before) { remedy } else { none }
}

// Each bolt is compared with the one that was in its place, since a remedy can renumber them.
fn has_no_new_fault(after: Review, before: Review) -> Bool {
  known = Set.of(before.findings)
  old_numbers = after.bolts.map(bolt => {
    before.bolts.first_where(it => distance(it.at, bolt.at) < it.size.diameter)?.number
  })

  after.findings.all(left => {
    number = left.bolt else return known.has(left)
    old_numbers[number - 1] is some(bolt) and known.has(Finding { ..left, bolt })
  })
}

fn guess(issue: Issue, bolts: [Bolt], joint: Joint, shop: Shop) -> Remedy? {
  match issue.fault {
    :missing_hole(plate) => drill(joint, plate, bolts)
    :gap(nearer, farther, width) => pack_gap(joint, nearer, farther, width, bolts, shop)
    :fittings_differ | :fitting_in_doubt => keep_fittings(joint, bolts)
    :out_of_limits(reading) => match (reading.check, reading.subject) {
      (:alignment, :part(plate)) => line_up(joint, plate, try bolts.first())
      (:wrench | :spanner | :entry, _) => turn_round(joint, bolts)
      else => none
    }
    else => none
  }
}

fn drill(take joint: Joint, plate: Int, bolts: [Bolt]) -> Remedy {
  drill_for(edit joint, plate, bolts)
  Remedy { label: if bolts.size == 1 { "Drill the hole" } else { "Drill the holes" }, joint }
}

fn line_up(take joint: Joint, id: Int, bolt: Bolt) -> Remedy? {
  hole = try bolt.plies.first_where(ply => ply.plate == id)?.hole
  label = "Move the plate {figure(distance(bolt.at, hole.at))} mm"
  edit plate = try joint.plate(id)
  plate.outline = try plate.outline.moved(bolt.at.minus(hole.at))
  Remedy { label, joint }
}

fn keep_fittings(take joint: Joint, bolts: [Bolt]) -> Remedy {
  for bolt in bolts { set_fitting(edit joint, bolt, bolt.fitting) }
  Remedy { label: "Keep those shown", joint }
}

fn turn_round(take joint: Joint, bolts: [Bolt]) -> Remedy {
  for bolt in bolts {
    set_fitting(edit joint, bolt, Fitting {
      ..bolt.fitting,
      nut_side: bolt.fitting.nut_side.opposite(),
    })
  }

  Remedy {
    label: if bolts.size == 1 { "Turn the bolt round" } else { "Turn the bolts round" },
    joint,
  }
}

// The packer goes just inside the outer of the two plates, and lies square with the inner one.
fn pack_gap(
  take joint: Joint,
  nearer: Int,
  farther: Int,
  width: Mm,
  bolts: [Bolt],
  shop: Shop,
) -> Remedy? {
  is_far_side = (try joint.position_of(nearer)) >= (try joint.position_of(base_id))
  position = if is_far_side {
    try joint.position_of(farther)
  } else {
    (try joint.position_of(nearer)) + 1
  }

  inner = try joint.outline_of(if is_far_side { nearer } else { farther })
  id = joint.free_id()
  outline = try outline_round(bolts, inner, shop)
  joint.plates.insert(position, Plate {
    id,
    name: "Packer",
    thickness: try Thickness.of(width),
    outline,
  })

  drill_for(edit joint, id, review(joint, shop).bolts)
  Remedy { label: "Add a {figure(width)} mm packer", joint }
}

fn outline_round(bolts: [Bolt], square_with: Outline, shop: Shop) -> Outline? {
  // The extra millimetre covers the rounding of a turned plate's holes.
  margin = 1
    + try bolts
      .map(bolt => {
        entries = shop.table_for(bolt.size)
        max(entries.end_distance, entries.edge_distance)
      })
      .max()
  places = bolts.map(bolt => bolt.at.turned(-square_with.angle))
  (xs, ys) = (places.map(it => to_mm(it.x)), places.map(it => to_mm(it.y)))
  (start, end, right, left) = (try xs.min(), try xs.max(), try ys.min(), try ys.max())
  Outline {
    length: try Span.of(end - start + margin * 2),
    width: try Span.of(left - right + margin * 2),
    angle: square_with.angle,
    along: try Offset.of(start - margin),
    across: try Offset.of((left + right).div(2, :down)),
  }
}
