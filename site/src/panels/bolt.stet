// The selected bolt: its section, how its length adds up, and how it measures against the tables.
import icons { Icon }
import ../desk
import ../desk/selection
import ../drawings/pen { tint_of }
import ../drawings/section { Section }
import ../form/form { FittingFields }
import ../rules/bolts { Bolt }
import ../rules/issues { name_of }
import ../rules/joint { Fitting }
import ../rules/length { needed_length }
import ../rules/readings { Check, Reading, readings_of }
import ../rules/tracking { set_fitting }
import ../rules/units { Mm, figure }

pub view BoltPanel() {
  <section class="bolt-panel" aria-label="Selected bolt">
    if selection.bolt is some(bolt) {
      <figure class="blueprint dark">
        <Section bolt={bolt} solids={desk.review.solids} shop={desk.shop}/>
      </figure>
      <div class="details">
        <Heading bolt={bolt}/>
        <Ledger bolt={bolt}/>
        <Readings bolt={bolt}/>
        <OwnFitting key={bolt.number} bolt={bolt}/>
      </div>
    } else {
      <p class="hint">"Once the joint has a bolt, a section through it is drawn here."</p>
    }
  </section>
}

view Heading(bolt: Bolt) {
  fn step(by: Int) {
    selection.select_bolt((bolt.number - 1 + by).floor_mod(desk.review.bolts.size) + 1)
  }

  <header>
    <h2>
      "Bolt {bolt.mark()} "
      <span class="figure" class.danger={bolt.choice is none}>{bolt.description()}</span>
      if bolt.gone_up_from(desk.shop) is some(unticked) {
        <small class="gone-up">
          " has gone up from {figure(unticked)}"
          if bolt.is_too_long(desk.shop) { ", and is " <b class="danger">"too long"</b> }
        </small>
      }
    </h2>
    <button class="small ghost icon" aria-label="Previous bolt" on.click={step(-1)}>
      <Icon name={icons.chevron_left}/>
    </button>
    <button class="small ghost icon" aria-label="Next bolt" on.click={step(1)}>
      <Icon name={icons.chevron_right}/>
    </button>
  </header>
}

view Ledger(bolt: Bolt) {
  entries = desk.shop.table_for(bolt.size)
  packing = if bolt.packing() > 0 { ", {bolt.packing()} as packing" } else { "" }

  <dl class="ledger">
    for ply in bolt.plies key ply.plate {
      <Entry measure={ply.thickness}>
        <span class="swatch" data-tint={tint_of(ply.plate)}></span>
        {desk.joint.name_of(ply.plate)}
      </Entry>
    }
    <Entry measure={entries.washer * bolt.washers()}>
      "{bolt.washers().with_noun("washer", "washers")}{packing}"
    </Entry>
    <Entry measure={entries.nut}>"Nut"</Entry>
    <Entry measure={entries.stick_out}>"Thread past the nut"</Entry>
    <Entry class="total" measure={needed_length(entries, bolt.grip, bolt.washers())}>
      "Least length, mm"
    </Entry>
  </dl>
}

view Entry(measure: Mm, children: view(), ...div) {
  <div ...><dt>children()</dt><dd class="figure">{figure(measure)}</dd></div>
}

// Each check shows the reading that comes closest to failing.
view Readings(bolt: Bolt) {
  readings = readings_of(bolt, desk.review.bolts, desk.review.solids, desk.shop)
  drilled = bolt.plies.count(ply => ply.hole?.size == bolt.size)
  air = bolt.near_face() - bolt.far_face() - bolt.grip

  <dl class="readings">
    <Verdict label="Plates drilled" passes={drilled == bolt.plies.size and drilled >= 2}>
      "{drilled} of {bolt.plies.size}"
    </Verdict>
    if air != 0 {
      <Verdict label="Gap in the stack" passes={false}>{figure(air)}</Verdict>
    }
    for check in Check.all {
      tightest = readings.filter(it => it.check == check).min_by(it => it.slack())
      // The shank's room is only worth a line when there isn't enough of it.
      if check != :shank or tightest?.passes() == false {
        <ReadingLine check={check} reading={tightest}/>
      }
    }
  </dl>
}

view ReadingLine(check: Check, reading: Reading?) {
  if reading is some(found) {
    <Verdict
      label={check.label}
      passes={found.passes()}
      tabindex="0"
      data-tip={name_of(found.subject, desk.joint)}
    >
      "{figure(found.measured)} "
      <small>"{if check.is_ceiling { "max" } else { "min" }} {figure(found.limit)}"</small>
    </Verdict>
  } else {
    <Verdict label={check.label} passes={true}>"clear"</Verdict>
  }
}

view Verdict(label: Str, passes: Bool, children: view(), ...div) {
  <div class.fails={not passes} ...>
    <dt>
      <span role="img" aria-label={if passes { "Passes:" } else { "Fails:" }}>
        <Icon name={if passes { icons.check } else { icons.x }}/>
      </span>
      {label}
    </dt>
    <dd class="figure">children()</dd>
  </div>
}

view OwnFitting(bolt: Bolt) {
  fn refit(fitting: Fitting) {
    selection.select_bolt(bolt.number)
    desk.change(joint => set_fitting(edit joint, bolt, fitting))
  }

  <div class="fields own-fitting" role="group" aria-label="This bolt's fitting">
    <FittingFields fitting={bolt.fitting} on.change={refit(value)}/>
  </div>
}
