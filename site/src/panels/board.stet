// The drawing board, in the middle of the workbench.
import extra/zoomable { Zoomable }
import widgets/tabs
import ../desk
import ../desk/drag
import ../desk/selection
import ../drawings/exploded { Camera, Exploded }
import ./plan_editor { PlanEditor }

table Drawing | label: Str {
  plan        | "Plan"
  stack       | "Stack"
}

var drawing = Drawing.plan
var turn = 20
var spread = 170

fn choose(drawing: Drawing) {
  drag.cancel()
  @drawing = drawing
}

pub view Board() {
  <section class="board blueprint dark" aria-label="Drawing">
    <header>
      <tabs.Tabs
        id="drawings"
        aria-label="Drawings"
        items={Drawing.all}
        selected={@drawing}
        on.select={choose(value)}
      >
        view label(drawing) { {drawing.label} }
      </tabs.Tabs>
      if @drawing == :stack {
        <label>"Turn" <input type="range" min="-180" max="180" value={edit @turn}/></label>
        <label>"Spread" <input type="range" min="0" max="300" value={edit @spread}/></label>
      } else {
        <p class="hint wide-only">"Click a bolt or a part, and drag the handle to move it."</p>
      }
    </header>
    <tabs.Panel id="drawings">
      <Zoomable key={(desk.folder.id, @drawing)} label="Drawing of the joint" fills={true}>
        match @drawing {
          :plan => <PlanEditor/>
          :stack => <Stack/>
        }
      </Zoomable>
    </tabs.Panel>
  </section>
}

view Stack() {
  <Exploded
    joint={desk.joint}
    review={desk.review}
    shop={desk.shop}
    camera={Camera { turn: F64(@turn), spread: F64(@spread) }}
    part={selection.part}
    bolt={selection.bolt?.number}
    on.part={selection.select_part(value)}
    on.bolt={selection.select_bolt(value)}
  />
}
