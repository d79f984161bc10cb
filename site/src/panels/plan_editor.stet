// The plan as it's shown on the board, where things can be selected in it.
import ../desk
import ../drawings/pen { dot }
import ../drawings/plan { Plan, plan_frame }

pub view PlanEditor() {
  <Plan
    joint={desk.joint}
    review={desk.review}
    shop={desk.shop}
    frame={plan_frame(desk.review)}
    part={desk.part}
    bolt={desk.bolt?.number}
    on.part={desk.select_part(value)}
    on.bolt={desk.select_bolt(value)}
  >
    <PatternRings/>
  </Plan>
}

// Rings the holes of the pattern that's open in the form.
view PatternRings() {
  layer = desk.review.layers.first_where(it => it.plate.id == desk.part) else return

  for i, hole in layer.holes.filter(it => it.pattern == desk.pattern) key i {
    centre = dot(hole.at)
    <circle class="ring" cx={centre.x} cy={centre.y} r={F64(hole.size.diameter) * 1.1}/>
  }
}
