// The plan as it's shown on the board, where parts can be selected and dragged.
import browser
import page
import extra/sortable/dragging
import ../desk
import ../desk/drag
import ../desk/selection
import ../drawings/pen { Frame, dot }
import ../drawings/plan { Plan, head_to_scale, plan_frame }
import ../rules/geometry { Outline, Point }

// A drag that may be under way. It keeps the frame that it began in, or the drawing would slide
// about under the pointer.
data Grab { part: Int, x: F64, y: F64, frame: Frame, microns_per_pixel: F64 }

pub view PlanEditor() {
  var grab: Grab? = none
  live gesture = dragging.drag<Int>(
    on.lift: leave_field(),
    on.follow: follow(),
    on.drop: drag.drop(),
    on.cancel: drag.cancel(),
  )
  live frame = if drag.is_under_way and @grab is some(held) {
    held.frame
  } else {
    plan_frame(desk.review)
  }

  fn press(event: PointerEvent) {
    // The drawing is fitted inside its box, so the tighter of the two sides sets its scale.
    box = page.rect(".board .plan") else return
    microns_per_pixel = 1000.0 * max(@frame.width / box.width, @frame.height / box.height)
    @grab = Grab {
      part: selection.part,
      x: event.client_x,
      y: event.client_y,
      frame: @frame,
      microns_per_pixel,
    }

    @gesture.begin(selection.part, event.handle, on_handle: true)
    event.stop_propagation()
  }

  fn follow() {
    held = @grab else return
    x = ((@gesture.pointer.x - held.x) * held.microns_per_pixel).to_int() else return
    y = ((held.y - @gesture.pointer.y) * held.microns_per_pixel).to_int() else return
    drag.move(held.part, Point { x, y })
  }

  task cancel_on_escape {
    run while @gesture.is_lifted

    await Window.wait_for_key("Escape")
    drag.cancel()
    @gesture.stop()
  }

  <Plan
    joint={desk.joint}
    review={desk.review}
    shop={desk.shop}
    frame={@frame}
    head_of={head_to_scale}
    part={selection.part}
    bolt={selection.bolt?.number}
    on.part={selection.select_part(value)}
    on.bolt={selection.select_bolt(value)}
  >
    <PatternRings/>
    if desk.joint.outline_of(selection.part) is some(outline) {
      <Handle
        outline={outline}
        unit={@frame.unit()}
        on.pointerdown={press(event)}
        on.touchmove={if @gesture.is_lifted { event.prevent_default() }}
      />
    }
  </Plan>
}

// This enters what's typed there. A mouse's press leaves a field by itself, but a finger's doesn't.
fn leave_field() {
  if browser.document.active_element is some(focused) { focused.blur() }
}

// The handle is on a corner, where it can't cover a bolt.
view Handle(outline: Outline, unit: F64, ...g) {
  corner = dot(outline.rect().corners()[2])

  <g class="handle" transform="translate({corner.x} {corner.y}) scale({unit * 0.18})" ...>
    <title>"Drag to move this part"</title>
    <circle r="10"/>
    <path d="M-7 0h14M0 -7v14M-5 -2l-2 2 2 2M5 -2l2 2 -2 2M-2 -5l2 -2 2 2M-2 5l2 2 2 -2"/>
  </g>
}

// Rings the holes of the pattern that's open in the form.
view PatternRings() {
  layer = desk.review.layers.first_where(it => it.plate.id == selection.part) else return

  for i, hole in layer.holes.filter(it => it.pattern == selection.pattern) key i {
    centre = dot(hole.at)
    <circle class="ring" cx={centre.x} cy={centre.y} r={F64(hole.size.diameter) * 1.1}/>
  }
}
