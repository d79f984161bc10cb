// The part, the pattern and the bolt that are selected in the joint on the desk.
import ../desk
import ../rules/bolts { Bolt }
import ../rules/geometry { Point, distance }
import ../rules/joint { base_id }

var chosen_part = base_id

// The id of the plate or the obstruction that's selected. Undo may have taken the chosen one away.
pub live part = if desk.joint.outline_of(@chosen_part) is none { base_id } else { @chosen_part }

var chosen_pattern = 0

// The position of the selected plate's pattern that's shown in the form.
pub live pattern = max(0, min(@chosen_pattern, (desk.joint.plate(@part)?.patterns.size else 0) - 1))

// A bolt is remembered by where it is, since an edit can renumber the bolts.
var bolt_place: Point? = none

// Until one is chosen, this is the first bolt that has a fault.
pub live bolt: Bolt? = match @bolt_place {
  some(place) => desk.review.bolts.min_by(it => distance(it.at, place))
  none => desk.review.bolts.min_by(it => not desk.review.is_faulty(it))
}

pub fn select_part(id: Int) {
  if id != @part { @chosen_pattern = 0 }
  @chosen_part = id
}

pub fn select_pattern(position: Int) { @chosen_pattern = position }

pub fn select_bolt(number: Int) {
  @bolt_place = desk.review.bolts.first_where(it => it.number == number)?.at
}

pub fn reset() {
  (@chosen_part, @chosen_pattern, @bolt_place) = (base_id, 0, none)
}
