// Dragging a part on the plan. The joint is checked and drawn as the part goes, but it isn't saved
// until that's dropped.
import ../desk
import ../rules/editing { drag_part, dragged_outline }
import ../rules/geometry { Point }
import ../rules/joint { Joint }
import ../rules/tracking { edited }

// The part's id, and how far it has gone.
var dragged: (Int, Point)? = none

pub live is_under_way = @dragged is not none

// The joint as a drop would leave it.
pub live moved: Joint? = if @dragged is some((id, by)) {
  edited(desk.folder.joint, joint => drag_part(edit joint, id, by))
} else {
  none
}

// A part that's dragged too far stays where it last could be.
pub fn move(part: Int, by: Point) {
  if dragged_outline(desk.folder.joint, part, by) is not none { @dragged = (part, by) }
}

pub fn cancel() { @dragged = none }

pub fn drop() {
  (id, by) = @dragged.take() else return
  desk.change(joint => drag_part(edit joint, id, by))
}
