// The form, down the left of the workbench.
import ../desk
import ../desk/selection
import ../rules/joint { Fitting, Grade, Name }
import ./inputs { NameField, NumberSelect, SideField, refuse }
import ./part_editor { PartEditor }
import ./parts { Parts }
import ./patterns { Patterns }

pub view Form() {
  <div class="form">
    <JointFields/>
    <Parts/>
    <PartEditor key={selection.part} id={selection.part}/>
    if desk.joint.plate(selection.part) is some(plate) { <Patterns key={plate.id} plate={plate}/> }
  </div>
}

view JointFields() {
  fn set_mark(mark: Name) {
    if mark.is_blank() { return refuse("The crew needs a mark to find the joint by.") }
    desk.change(it => it.mark = copy mark)
  }

  <details>
    <summary>"Mark, bolt grade and washers"</summary>
    <div class="fields">
      <NameField label="Joint mark" name={desk.joint.mark} on.change={set_mark(value)}/>
      <label class="field">
        "Bolt grade"
        <select
          aria-label="Bolt grade"
          value={desk.joint.grade}
          on.change={desk.change(it => it.grade = value)}
        >
          for grade in Grade.all { <option value={grade.name}>{grade.label}</option> }
        </select>
      </label>
      <NameField
        label="Description"
        class="whole-row"
        name={desk.joint.title}
        on.change={desk.change(it => it.title = value)}
      />
      <FittingFields
        fitting={desk.joint.fitting}
        on.change={desk.change(it => it.fitting = value)}
      />
      <label class="tick">
        <input
          type="checkbox"
          checked={desk.joint.has_one_length}
          on.change={desk.change(it => it.has_one_length = checked)}
        />
        "One length for each size"
      </label>
    </div>
  </details>
}

pub view FittingFields(fitting: Fitting, on.change: Fitting) {
  <SideField
    label="Nut on"
    side={fitting.nut_side}
    on.change={on.change(Fitting { ..fitting, nut_side: value })}
  />
  <NumberSelect
    label="Head washers"
    number={fitting.head_washers}
    least={0}
    most={4}
    on.change={on.change(Fitting { ..fitting, head_washers: value })}
  />
  <NumberSelect
    label="Nut washers"
    number={fitting.nut_washers}
    least={0}
    most={4}
    on.change={on.change(Fitting { ..fitting, nut_washers: value })}
  />
}
