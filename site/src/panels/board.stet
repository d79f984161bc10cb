// The drawing board, in the middle of the workbench.
import extra/zoomable { Zoomable }
import ../desk
import ../drawings/pen { dot }
import ../drawings/plan { Plan, plan_frame }

pub view Board() {
  live frame = plan_frame(desk.review)

  <section class="board blueprint dark" aria-label="Drawing">
    <Zoomable label="Drawing of the joint" fills={true}>
      <Plan
        joint={desk.joint}
        review={desk.review}
        shop={desk.shop}
        frame={@frame}
        part={desk.part}
        bolt={desk.bolt?.number}
        on.part={desk.select_part(value)}
        on.bolt={desk.select_bolt(value)}
      >
        <PatternRings/>
      </Plan>
    </Zoomable>
  </section>
}

// Rings the holes of the pattern that's open in the form.
view PatternRings() {
  layer = desk.review.layers.first_where(it => it.plate.id == desk.part) else return

  for i, hole in layer.holes.filter(it => it.pattern == desk.pattern) key i {
    centre = dot(hole.at)
    <circle class="ring" cx={centre.x} cy={centre.y} r={F64(hole.size.diameter) * 1.1}/>
  }
}
