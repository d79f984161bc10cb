// The fields of the plate or the obstruction that's selected.
import icons { Icon }
import ../desk
import ../rules/editing
import ../rules/geometry { Outline }
import ../rules/joint { Obstruction, Plate, Section, base_id }
import ./inputs { AngleField, MeasureField, NameField, SideField }
import ./parts { add_part }

pub view PartEditor(id: Int) {
  <section class="editor" aria-label="Selected part">
    <header>
      <h2>{desk.joint.name_of(id)}</h2>
      if id != base_id { <PartTools id={id}/> }
    </header>
    if desk.joint.plate(id) is some(plate) { <PlateFields plate={plate}/> }
    if desk.joint.obstruction(id) is some(obstruction) {
      <ObstructionFields obstruction={obstruction}/>
    }
  </section>
}

view PartTools(id: Int) {
  if desk.joint.plate(id) is not none {
    <button
      class="small ghost icon"
      aria-label="Copy to the other side"
      data-tip="Copy to the other side"
      on.click={add_part(joint => editing.add_twin(edit joint, id))}
    >
      <Icon name={icons.flip_vertical_2}/>
    </button>
  }
  <button
    class="small ghost icon"
    aria-label="Remove this part"
    data-tip="Remove this part"
    on.click={desk.change(joint => editing.remove(edit joint, id))}
  >
    <Icon name={icons.trash_2}/>
  </button>
}

view PlateFields(plate: Plate) {
  fn change(make_change: fn(edit Plate)) { desk.change_plate(plate.id, make_change) }

  <div class="fields">
    <NameField label="Name" name={plate.name} on.change={change(it => it.name = value)}/>
    <MeasureField
      label="Thickness"
      measure={plate.thickness}
      range={:thickness}
      on.change={change(it => it.thickness = value)}
    />
    <OutlineFields id={plate.id} outline={plate.outline}/>
    <label class="field wide">
      "Section"
      <select
        aria-label="Section"
        value={plate.section}
        on.change={change(it => it.section = value)}
      >
        for section in Section.all { <option value={section.name}>{section.label}</option> }
      </select>
    </label>
    if plate.section != :flat {
      <MeasureField
        label="Leg stands out"
        measure={plate.leg}
        range={:span}
        on.change={change(it => it.leg = value)}
      />
    }
  </div>
}

view ObstructionFields(obstruction: Obstruction) {
  fn change(make_change: fn(edit Obstruction)) {
    desk.change(joint => if edit joint.obstruction(obstruction.id) is some(found) {
      make_change(edit found)
    })
  }

  <div class="fields">
    <NameField label="Name" name={obstruction.name} on.change={change(it => it.name = value)}/>
    <SideField label="Side" side={obstruction.side} on.change={change(it => it.side = value)}/>
    <OutlineFields id={obstruction.id} outline={obstruction.outline}/>
    <MeasureField
      label="Stand-off"
      measure={obstruction.gap}
      range={:allowance}
      on.change={change(it => it.gap = value)}
    />
    <MeasureField
      label="Depth"
      measure={obstruction.depth}
      range={:span}
      on.change={change(it => it.depth = value)}
    />
  </div>
  <p class="hint">
    "The stand-off is measured from the base plate's face, and the depth goes on from there."
  </p>
}

view OutlineFields(id: Int, outline: Outline) {
  fn change(make_change: fn(edit Outline)) {
    var changed = desk.joint.outline_of(id) else return
    make_change(edit changed)
    desk.change(joint => joint = editing.with_outline(joint, id, changed))
  }

  <MeasureField
    label="Length"
    measure={outline.length}
    range={:span}
    on.change={change(it => it.length = value)}
  />
  <MeasureField
    label="Width"
    measure={outline.width}
    range={:span}
    on.change={change(it => it.width = value)}
  />
  <AngleField label="Angle" angle={outline.angle} on.change={change(it => it.angle = value)}/>
  <MeasureField
    label="Offset along"
    measure={outline.along}
    range={:offset}
    on.change={change(it => it.along = value)}
  />
  <MeasureField
    label="Offset across"
    measure={outline.across}
    range={:offset}
    on.change={change(it => it.across = value)}
  />
  <p class="hint">"From the work point to the middle of its end."</p>
}
