// The form's fields. Each takes effect when it's left or Enter is pressed. An entry that can't be
// used is put back to what it was, so a field never shows one figure while the checks use another.
import widgets/toasts
import ../rules/joint { Name, Side, longest_name }
import ../rules/units { Angle, Degrees, Mm, Range, figure }

pub view MeasureField(label: Str, measure: Mm, range: Range, on.change: Mm) {
  <label class="field">
    {label}
    <span class="with-unit" data-unit={range.unit}>
      <MeasureInput label={label} measure={measure} range={range} on.change={on.change(value)}/>
    </span>
  </label>
}

pub view AngleField(label: Str, angle: Angle, on.change: Angle) {
  <MeasureField
    label={label}
    measure={Mm.units(angle.units)}
    range={:angle}
    on.change={on.change(Degrees.units(value.units))}
  />
}

// The up and down keys step it by 1, or by 10 with Shift.
pub view MeasureInput(label: Str, measure: Mm, range: Range, on.change: Mm) {
  // What's been typed and not yet entered. The browser's change event can't be left to tell, since
  // it isn't sent for text that ends as it began, even if a step has changed the measure since.
  var draft: Text? = none

  fn enter() {
    typed = @draft.take() else return
    match range.read(typed) {
      some(entered) => on.change(entered)
      none =>
        refuse("{label} takes {figure(range.least)} to {figure(range.most)}, to one decimal place.")
    }
  }

  fn step(key: KeyEvent, typed: Str) {
    direction = match key.key {
      "ArrowUp" => 1
      "ArrowDown" => -1
      else => return
    }

    key.prevent_default()
    stepped = (range.read(typed) else measure) + Mm(direction * if key.shift { 10 } else { 1 })
    if range.least <= stepped <= range.most {
      @draft = none
      on.change(stepped)
    }
  }

  <input
    class="measure"
    aria-label={label}
    inputmode={if range.least < 0 { "text" } else { "decimal" }}
    autocomplete="off"
    value={@draft else figure(measure)}
    on.input={@draft = if value == figure(measure) { none } else { value }}
    on.change={enter()}
    on.blur={enter()}
    on.keydown={if event.key == "Enter" { enter() } else { step(event, value) }}
  />
}

// A whole number that's typed, from 0 to `most`. `refusal` is said of anything else.
pub view WholeNumberInput(
  label: Str,
  number: Int,
  most: Int,
  refusal: Str,
  on.change: Int,
  ...input,
) {
  fn enter(typed: Str) {
    match typed.trim().to_int() {
      some(entered) if 0 <= entered <= most => on.change(entered)
      else => refuse(refusal)
    }
  }

  <input
    class="measure"
    aria-label={label}
    inputmode="numeric"
    value="{number}"
    on.change={enter(value)}
    ...
  />
}

// A small whole number that's picked from a list.
pub view NumberSelect(label: Str, number: Int, least: Int, most: Int, on.change: Int) {
  <label class="field">
    {label}
    <select aria-label={label} value={number} on.change={on.change(value)}>
      for choice in least..=most { <option value={choice}>"{choice}"</option> }
    </select>
  </label>
}

pub view NameField(label: Str, name: Str, on.change: Name, ...input) {
  fn enter(typed: Str) {
    match Name.of(typed.trim()) {
      some(entered) => on.change(entered)
      none => refuse("{label} takes {longest_name} characters at most.")
    }
  }

  <label class="field wide">
    {label}
    <input autocomplete="off" value={name} on.change={enter(value)} .../>
  </label>
}

pub view SideField(label: Str, side: Side, on.change: Side) {
  <label class="field">
    {label}
    <select aria-label={label} value={side} on.change={on.change(value)}>
      for choice in Side.all { <option value={choice.name}>{choice.label}</option> }
    </select>
  </label>
}

pub fn refuse(reason: Str) { toasts.show("Not changed. {reason}", kind: :error) }
