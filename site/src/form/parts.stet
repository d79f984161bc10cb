// The list of the joint's plates, in the order that they're stacked, and of its obstructions.
import icons { Icon }
import extra/sortable { Sortable }
import ../desk
import ../desk/selection
import ../drawings/pen { tint_of }
import ../rules/editing
import ../rules/joint { Joint, Plate, base_id }
import ../rules/units { figure }

// Makes a change that adds a part, and selects that part.
pub fn add_part(add: fn(edit Joint)) {
  id = desk.joint.free_id()
  desk.change(add)
  selection.select_part(id)
}

pub view Parts() {
  <section class="parts">
    <header>
      <h2>"Stack " <small>"near side first"</small></h2>
      <button class="small ghost" aria-label="Add a plate" on.click={add_part(editing.add_plate)}>
        <Icon name={icons.plus}/>"Plate"
      </button>
      <button
        class="small ghost"
        aria-label="Add an obstruction"
        on.click={add_part(editing.add_obstruction)}
      >
        <Icon name={icons.plus}/>"Obstruction"
      </button>
    </header>
    <Sortable
      items={desk.joint.plates}
      id={plate => plate.id}
      name={plate => plate.name}
      label="Plates"
      by_handle_only={true}
      on.move={desk.change(joint => value.apply(edit joint.plates, plate => plate.id))}
    >
      view row(plate) { <PlateRow plate={plate}/> }
    </Sortable>
    for obstruction in desk.joint.obstructions {
      <PartButton id={obstruction.id} class="obstruction">
        <small>{obstruction.side.label}</small>
      </PartButton>
    }
  </section>
}

view PlateRow(plate: Plate) {
  <PartButton id={plate.id} data-tint={tint_of(plate.id)}>
    if plate.id == base_id { <span class="badge">"Base"</span> }
    <small class="figure">"{figure(plate.thickness)} mm"</small>
  </PartButton>
}

view PartButton(id: Int, children: view(), ...button) {
  <button
    class="plain part"
    aria-label="Edit {desk.joint.name_of(id)}"
    aria-pressed={selection.part == id}
    on.click={selection.select_part(id)}
    ...
  >
    <span class="swatch"></span>
    <span class="name">{desk.joint.name_of(id)}</span>
    children()
  </button>
}
