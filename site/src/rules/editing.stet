// The changes that a detailer makes to a joint, beyond typing a figure.
import ./bolts { Bolt, own_of }
import ./geometry { Outline, Point }
import ./joint { Fitting, Joint, Name, Obstruction, Own, OwnFitting, Plate, base_id }
import ./tracking { track_fittings }
import ./units { Mm }

const drag_step: Mm = 5

pub fn add_plate(edit joint: Joint) {
  id = joint.free_id()
  outline = Outline { length: 400, width: 100, along: 40 }
  joint.plates.insert(0, Plate { id, name: "Plate {id}", thickness: 10, outline })
}

pub fn add_obstruction(edit joint: Joint) {
  id = joint.free_id()
  outline = Outline { length: 100, width: 100, along: -50 }
  joint.obstructions.push(Obstruction { id, name: "Obstruction {id}", outline, gap: 60 })
}

// Members often come in pairs, back to back. The twin goes outermost on the other side.
pub fn add_twin(edit joint: Joint, id: Int) {
  position = joint.position_of(id) else return
  is_near = position <= (joint.position_of(base_id) else 0)
  name = Name.of("{joint.plates[position].name} twin") else joint.plates[position].name
  twin = Plate { ..joint.plates[position], id: joint.free_id(), name }
  if is_near { joint.plates.push(twin) } else { joint.plates.insert(0, twin) }
}

// The base plate stays, since everything else is placed from it.
pub fn remove(edit joint: Joint, id: Int) {
  if id == base_id { return }
  empty_out(edit joint, id, _ => true)
  joint.plates.retain(it => it.id != id)
  joint.obstructions.retain(it => it.id != id)
}

pub fn remove_pattern(edit joint: Joint, id: Int, position: Int) {
  empty_out(edit joint, id, it => it == position)
  if edit joint.plate(id) is some(plate) { _ = plate.patterns.remove(position) }
}

// Patterns that are to go lose their holes first. That passes on the fittings that they keep for
// any bolt that still stands in another plate's hole.
fn empty_out(edit joint: Joint, id: Int, is_going: fn(Int) -> Bool) {
  edit plate = joint.plate(id) else return
  for position, edit pattern in plate.patterns {
    if is_going(position) { pattern.undrilled = pattern.spots() }
  }

  track_fittings(edit joint)
}

pub fn with_outline(take joint: Joint, id: Int, outline: Outline) -> Joint {
  if edit joint.plate(id) is some(plate) { plate.outline = outline }
  if edit joint.obstruction(id) is some(obstruction) { obstruction.outline = outline }
  joint
}

// This is none if the part would be too far from the work point.
pub fn dragged_outline(joint: Joint, id: Int, by: Point) -> Outline? {
  (try joint.outline_of(id)).moved(by, step: drag_step)
}

pub fn drag_part(edit joint: Joint, id: Int, by: Point) {
  if dragged_outline(joint, id, by) is some(outline) { joint = with_outline(joint, id, outline) }
}

// A bolt's own fitting is kept with each of its holes, so it lasts as long as any of them does.
// Those that have been moved off it are changed too, or they could bring the old one back.
pub fn set_fitting(edit joint: Joint, bolt: Bolt, fitting: Fitting) {
  own = own_of(bolt.plies).changed_to(fitting, joint.fitting)
  earlier = bolt.plies.filter_map(ply => ply.hole?.fitting).filter(it => it.standing != :aside)
  id = earlier.first_where(it => it.standing == :sure)?.id else free_fitting_id(joint)
  for ply in bolt.plies {
    hole = ply.hole else continue
    edit plate = joint.plate(ply.plate) else continue
    plate.patterns[hole.pattern].keep(OwnFitting { spot: hole.spot, own, id })
  }

  overruled = earlier.filter_map(it => it.id).filter(other => other != id)
  for edit plate in joint.plates {
    for edit pattern in plate.patterns {
      for edit kept in pattern.fittings {
        if kept.id == id { (kept.own, kept.home) = (own, bolt.at) }
      }

      pattern.fittings.retain(
        it => it.own != (Own {}) and not overruled.any(other => it.id == other)
      )
    }
  }
}

fn free_fitting_id(joint: Joint) -> Int {
  taken = Set.of(joint.fittings().filter_map(it => it.id))
  var id = 0
  while taken.has(id) { id += 1 }
  id
}
