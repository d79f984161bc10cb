// Drills a plate to match the rest of the stack, which saves working out a member's holes again on
// the gusset.
import ./bolts { Bolt }
import ./geometry { Outline, distance, point, to_mm }
import ./joint { Joint, Pattern, base_id }
import ./stack { place_of }
import ./tracking { copy_to_new_hole }
import ./units { Angle, Degrees, Offset }

// Drills a plate for those of the bolts that it's in the way of. A spot in one of its own patterns
// is used if there is one, and otherwise a pattern is copied from another plate.
pub fn drill_for(edit joint: Joint, id: Int, bolts: [Bolt]) {
  position = joint.position_of(id) else return
  var wanted = bolts.filter(bolt => bolt.plies.any(ply => ply.plate == id and ply.hole is none))
  var plate = copy joint.plates[position]
  for edit pattern in plate.patterns {
    drill_at(edit pattern, joint.plates[position].outline, edit wanted)
  }

  for source in joint.plates.sorted_by(it => it.id != base_id) {
    for original in source.patterns {
      var pattern = transferred(original, source.outline, plate.outline) else continue
      drill_at(edit pattern, plate.outline, edit wanted)
      if pattern.spots().any(spot => pattern.is_drilled(spot)) { plate.patterns.push(pattern) }
    }
  }

  joint.plates[position] = plate
}

// Drills each undrilled spot that has a wanted bolt's place and size, and crosses that bolt off.
fn drill_at(edit pattern: Pattern, outline: Outline, edit wanted: List<Bolt>) {
  for spot in pattern.spots() {
    if pattern.is_drilled(spot) { continue }
    at = outline.to_plan(place_of(pattern, spot))
    found = wanted.find_where(bolt => bolt.size == pattern.size and distance(bolt.at, at) <= 0.2)
      else continue
    bolt = wanted.swap_remove(found)
    pattern.toggle(spot)
    copy_to_new_hole(edit pattern, spot, bolt)
  }
}

// The same grid as it falls on another plate, with nothing drilled yet.
pub fn transferred(pattern: Pattern, from: Outline, to: Outline) -> Pattern? {
  start = to.to_local(from.to_plan(point(pattern.along, pattern.across)))
  Pattern {
    ..pattern,
    along: try Offset.of(to_mm(start.x)),
    across: try Offset.of(to_mm(start.y)),
    angle: within_a_half_turn(pattern.angle + from.angle - to.angle),
    undrilled: pattern.spots(),
    fittings: [],
  }
}

fn within_a_half_turn(angle: Degrees) -> Angle {
  Degrees.units(1800 - (1800 - angle.units).floor_mod(3600))
}
