// The drawing board, in the middle of the workbench.
import extra/zoomable { Zoomable }
import ../desk
import ../drawings/plan { Plan, plan_frame }

pub view Board() {
  live frame = plan_frame(desk.review)

  <section class="board blueprint dark" aria-label="Drawing">
    <Zoomable label="Drawing of the joint" fills={true}>
      <Plan
        joint={desk.joint}
        review={desk.review}
        shop={desk.shop}
        frame={@frame}
        part={desk.part}
        bolt={desk.bolt?.number}
        on.part={desk.select_part(value)}
        on.bolt={desk.select_bolt(value)}
      />
    </Zoomable>
  </section>
}
