// The changes that a detailer makes to a joint, beyond typing a figure.
import ./geometry { Outline, Point }
import ./joint { Joint, Name, Obstruction, Plate, base_id }
import ./tracking { empty_out }
import ./units { Mm }

const drag_step: Mm = 5

pub fn add_plate(edit joint: Joint) {
  id = joint.free_id()
  outline = Outline { length: 400, width: 100, along: 40 }
  joint.plates.insert(0, Plate { id, name: "Plate {id}", thickness: 10, outline })
}

pub fn add_obstruction(edit joint: Joint) {
  id = joint.free_id()
  outline = Outline { length: 100, width: 100, along: -50 }
  joint.obstructions.push(Obstruction { id, name: "Obstruction {id}", outline, gap: 60 })
}

// Members often come in pairs, back to back. The twin goes outermost on the other side.
pub fn add_twin(edit joint: Joint, id: Int) {
  position = joint.position_of(id) else return
  is_near = position <= (joint.position_of(base_id) else 0)
  name = Name.of("{joint.plates[position].name} twin") else joint.plates[position].name
  twin = Plate { ..joint.plates[position], id: joint.free_id(), name }
  if is_near { joint.plates.push(twin) } else { joint.plates.insert(0, twin) }
}

// The base plate stays, since everything else is placed from it.
pub fn remove(edit joint: Joint, id: Int) {
  if id == base_id { return }
  empty_out(edit joint, id, _ => true)
  joint.plates.retain(it => it.id != id)
  joint.obstructions.retain(it => it.id != id)
}

pub fn remove_pattern(edit joint: Joint, id: Int, position: Int) {
  empty_out(edit joint, id, it => it == position)
  if edit joint.plate(id) is some(plate) { _ = plate.patterns.remove(position) }
}

pub fn with_outline(take joint: Joint, id: Int, outline: Outline) -> Joint {
  if edit joint.plate(id) is some(plate) { plate.outline = outline }
  if edit joint.obstruction(id) is some(obstruction) { obstruction.outline = outline }
  joint
}

// This is none if the part would be too far from the work point.
pub fn dragged_outline(joint: Joint, id: Int, by: Point) -> Outline? {
  (try joint.outline_of(id)).moved(by, step: drag_step)
}

pub fn drag_part(edit joint: Joint, id: Int, by: Point) {
  if dragged_outline(joint, id, by) is some(outline) { joint = with_outline(joint, id, outline) }
}
