// The hole patterns of the plate that's selected.
import icons { Icon }
import widgets/tabs
import ../desk
import ../desk/selection
import ../rules/drilling { drill_for }
import ../rules/editing { remove_pattern }
import ../rules/joint { Pattern, Plate, Spot }
import ../rules/shop { BoltSize }
import ../rules/tracking { set_lines }
import ./inputs { AngleField, MeasureField, NumberSelect }

pub view Patterns(plate: Plate) {
  live is_in_the_way = desk.review.findings.any(it => it.fault == :missing_hole(plate.id))

  fn add_pattern() {
    position = plate.patterns.size
    desk.change_plate(plate.id, it => it.patterns.push(Pattern { along: 50, rows: 2 }))
    selection.select_pattern(position)
  }

  <section class="patterns" aria-label="Holes">
    <header>
      <h2>"Holes"</h2>
      if @is_in_the_way {
        <button
          class="small"
          data-tip="Drill this plate for every bolt that it's in the way of"
          on.click={desk.change(joint => drill_for(edit joint, plate.id, desk.review.bolts))}
        >
          "Drill to match"
        </button>
      }
      <button class="small ghost" aria-label="Add a pattern" on.click={add_pattern()}>
        <Icon name={icons.plus}/>"Pattern"
      </button>
    </header>
    if plate.patterns.get(selection.pattern) is some(pattern) {
      <tabs.Tabs
        id="patterns"
        aria-label="Patterns"
        items={List.filled_by(plate.patterns.size, i => i)}
        selected={selection.pattern}
        on.select={selection.select_pattern(value)}
      >
        view label(i) {
          if plate.patterns.get(i) is some(each) { {title_of(each)} }
        }
      </tabs.Tabs>
      <tabs.Panel id="patterns">
        <PatternFields
          key={selection.pattern}
          plate={plate.id}
          position={selection.pattern}
          pattern={pattern}
        />
      </tabs.Panel>
    } else {
      <p class="hint">"This plate has no holes yet."</p>
    }
  </section>
}

fn title_of(pattern: Pattern) -> Text { "{pattern.rows}×{pattern.lines} {pattern.size.label}" }

view PatternFields(plate: Int, position: Int, pattern: Pattern) {
  fn change(make_change: fn(edit Pattern)) {
    desk.change_plate(plate, it => make_change(edit it.patterns[position]))
  }

  <div class="fields">
    <label class="field">
      "Bolt size"
      <select aria-label="Bolt size" value={pattern.size} on.change={change(it => it.size = value)}>
        for size in BoltSize.all { <option value={size.name}>{size.label}</option> }
      </select>
    </label>
    <NumberSelect
      label="Rows"
      number={pattern.rows}
      least={1}
      most={12}
      on.change={change(it => it.rows = value)}
    />
    <NumberSelect
      label="Lines"
      number={pattern.lines}
      least={1}
      most={12}
      on.change={change(it => set_lines(edit it, value))}
    />
    <AngleField label="Turned" angle={pattern.angle} on.change={change(it => it.angle = value)}/>
    <MeasureField
      label="Row pitch"
      measure={pattern.pitch}
      range={:span}
      on.change={change(it => it.pitch = value)}
    />
    <MeasureField
      label="Line gauge"
      measure={pattern.gauge}
      range={:span}
      on.change={change(it => it.gauge = value)}
    />
    <MeasureField
      label="From the end"
      measure={pattern.along}
      range={:offset}
      on.change={change(it => it.along = value)}
    />
    <MeasureField
      label="Left of centre"
      measure={pattern.across}
      range={:offset}
      on.change={change(it => it.across = value)}
    />
    <p class="hint">"To the middle of the pattern's first row."</p>
  </div>
  <div class="drill-map">
    <DrillMap pattern={pattern} on.toggle={change(it => it.toggle(value))}/>
    <button
      class="small ghost"
      on.click={
        if event.click_count < 2 {
          desk.change(joint => remove_pattern(edit joint, plate, position))
        }
      }
    >
      "Remove pattern"
    </button>
  </div>
}

view DrillMap(pattern: Pattern, on.toggle: Spot) {
  <fieldset>
    <legend class="hint">"Untick a hole to leave it out."</legend>
    for line in 0..pattern.lines {
      <div>
        for row in 0..pattern.rows {
          <input
            type="checkbox"
            aria-label="Row {row + 1}, line {line + 1}"
            checked={pattern.is_drilled(Spot { row, line })}
            on.change={on.toggle(Spot { row, line })}
          />
        }
      </div>
    }
  </fieldset>
}
