// Works a joint out, and lists everything that would stop it from being assembled.
import ./bolts { Bolt, Ply, find_bolts, has_rival_fittings }
import ./entered
import ./joint { Joint }
import ./lemmas
import ./pieces { joined_to_base }
import ./promises
import ./readings { Reading, Subject, length_of, readings_of, subject_of }
import ./shop { BoltSize, Shop }
import ./stack { Hole, Layer, Solid, lay_out, solids_of }
import ./units { Mm }

pub type Fault =
  | missing_hole(plate: Int)
  | wrong_size(plate: Int, size: BoltSize)
  | out_of_limits(Reading)
  | gap(nearer: Int, farther: Int, width: Mm)
  | single_ply
  | fittings_differ
  | fitting_in_doubt
  | no_length(size: BoltSize, needed: Mm)
  | too_long(size: BoltSize, length: Mm)
  | stray_hole(plate: Int, is_on_plate: Bool)
  | unbolted(plate: Int)
  | loose(plates: List<Int>)
  | clash(Subject, Subject)
  | no_bolts
  | no_mark
  // These are the joints' latest revisions, with 0 for one that has never been released.
  | shared_mark(own: Int, others: List<Int>)

// `bolt` is the number of the bolt that has the fault, if it's one bolt's.
pub data Finding { fault: Fault, bolt: Int? = none }

pub data Review {
  layers: List<Layer>,
  solids: List<Solid>,
  bolts: List<Bolt>,
  findings: List<Finding>,
}

pub fn Review.is_clear(self) -> Bool { @findings.is_empty() }

pub fn Review.is_faulty(self, bolt: Bolt) -> Bool { @findings.any(it => it.bolt == bolt.number) }

pub fn review(joint: Joint, shop: Shop) -> Review {
  claim entered.is_true_to(result, joint)
  claim result.layers == lay_out(joint.plates)
  claim result.bolts == find_bolts(result.layers, joint, shop)
  claim every bolt in result.bolts { promises.has_true_grip(bolt, joint) }
  claim if not joint.has_one_length {
    every bolt in result.bolts { promises.has_best_length(bolt, shop) }
  }

  claim if result.is_clear() {
    promises.can_be_assembled(joint, result.bolts, result.solids, shop)
      and not joint.mark.is_blank()
  }

  claim if result.is_clear() { promises.is_one_piece(joint, result.bolts) }

  layers = lay_out(joint.plates)
  solids = solids_of(joint, layers)
  bolts = find_bolts(layers, joint, shop)
  var findings = bolt_findings(bolts, solids, shop)
    + joint_faults(layers, bolts, solids).map(fault => Finding { fault })
  if joint.mark.is_blank() { findings.push(Finding { fault: :no_mark }) }
  prove every bolt in bolts { promises.has_true_grip(bolt, joint) } by {
    lemmas.grip_is_the_plates(bolt, layers, joint.plates)
  }

  proof if findings.is_empty() {
    lemmas.sound_bolts_assemble(joint, layers, bolts, solids, shop)
    lemmas.joined_layers_are_one_piece(joint, layers, bolts, shop)
  }

  Review { layers, solids, bolts, findings }
}

fn bolt_findings(bolts: [Bolt], solids: [Solid], shop: Shop) -> List<Finding> {
  claim if result.is_empty() {
    every bolt in bolts { lemmas.is_sound(bolt, bolts, solids, shop) }
  }

  var findings = List<Finding>()
  for bolt in bolts {
    findings.append(faults_of(bolt, bolts, solids, shop)
      .map(fault => Finding { fault, bolt: bolt.number }))
  }

  findings
}

fn faults_of(bolt: Bolt, bolts: [Bolt], solids: [Solid], shop: Shop) -> List<Fault> {
  claim if result.is_empty() { lemmas.is_sound(bolt, bolts, solids, shop) }

  failed = readings_of(bolt, bolts, solids, shop).filter(reading => not reading.passes())
  var faults =
    hole_faults(bolt) + gaps(bolt.plies) + failed.map(reading => Fault.out_of_limits(reading))
  if bolt.plies.size < 2 { faults.push(:single_ply) }
  if has_rival_fittings(bolt.plies) {
    faults.push(:fittings_differ)
  } else if bolt.plies.any(ply => ply.hole?.fitting?.standing is some(:doubtful(_))) {
    faults.push(:fitting_in_doubt)
  }

  if bolt.choice is none { faults.push(:no_length(bolt.size, length_of(bolt, shop))) }
  if bolt.is_too_long(shop) { faults.push(:too_long(bolt.size, length_of(bolt, shop))) }

  faults
}

fn hole_faults(bolt: Bolt) -> List<Fault> {
  claim result.is_empty()
    == every ply in bolt.plies { ply.hole is some(hole) and hole.size == bolt.size }

  var faults = List<Fault>()
  for ply in bolt.plies {
    match ply.hole {
      none => faults.push(:missing_hole(ply.plate))
      some(hole) => if hole.size != bolt.size { faults.push(:wrong_size(ply.plate, hole.size)) }
    }
  }

  faults
}

// A bolt's length has no allowance for air, so any gap has to be packed.
fn gaps(plies: [Ply]) -> List<Fault> {
  claim result.is_empty() == every i in 1..plies.size { plies[i - 1].low == plies[i].high() }

  var faults = List<Fault>()
  for i in 1..plies.size {
    width = plies[i - 1].low - plies[i].high()
    if width != 0 {
      faults.push(:gap(plies[i - 1].plate, plies[i].plate, width.abs()))
    }
  }

  faults
}

fn joint_faults(layers: [Layer], bolts: [Bolt], solids: [Solid]) -> List<Fault> {
  claim if result.is_empty() {
    bolts.size > 0
      and promises.has_no_clash(solids)
      and every layer in layers { lemmas.is_filled(layer, bolts) }
      and lemmas.are_all_joined(layers, bolts)
  }

  var faults = clashes(solids)
  for at, layer in layers {
    invariant if faults.is_empty() and bolts.size > 0 {
      every done in layers[..at] { is_bolted(done.plate.id, bolts) }
    }

    faults.append(layer_faults(layer, bolts))
  }

  if bolts.is_empty() { faults.push(:no_bolts) }
  loose = loose_plates(layers, bolts)
  if not loose.is_empty() { faults.push(:loose(loose.sorted())) }
  faults
}

// A plate with no bolt at all is left out, since it has a fault of its own.
fn loose_plates(layers: [Layer], bolts: [Bolt]) -> List<Int> {
  claim if result.is_empty() and every layer in layers { is_bolted(layer.plate.id, bolts) } {
    lemmas.are_all_joined(layers, bolts)
  }

  joined = joined_to_base(bolts)
  layers.map(it => it.plate.id).filter(id => not joined.has(id) and is_bolted(id, bolts))
}

fn is_bolted(plate: Int, bolts: [Bolt]) -> Bool {
  bolts.any(bolt => bolt.plies.any(ply => ply.plate == plate))
}

fn layer_faults(layer: Layer, bolts: [Bolt]) -> List<Fault> {
  claim if result.is_empty() { lemmas.is_filled(layer, bolts) }
  claim if result.is_empty() and bolts.size > 0 { is_bolted(layer.plate.id, bolts) }

  id = layer.plate.id
  var faults = List<Fault>()
  for hole in layer.holes {
    if not bolts.any(bolt => fills(bolt, id, hole)) {
      faults.push(:stray_hole(id, layer.rect.covers(hole.at)))
    }
  }

  if not is_bolted(id, bolts) and not bolts.is_empty() { faults.push(:unbolted(id)) }
  faults
}

fn fills(bolt: Bolt, plate: Int, hole: Hole) -> Bool {
  bolt.plies.any(ply => ply.plate == plate and ply.hole == hole)
}

// Obstructions may overlap each other, since one shape is often entered as several blocks.
fn clashes(solids: [Solid]) -> List<Fault> {
  claim if result.is_empty() { promises.has_no_clash(solids) }

  var faults = List<Fault>()
  for i, a in solids {
    for b in solids[i + 1..] {
      if a.owner == b.owner or (a.kind == :obstruction and b.kind == :obstruction) { continue }
      if a.low < b.high and b.low < a.high and a.rect.overlaps(b.rect) {
        faults.push(:clash(subject_of(a), subject_of(b)))
      }
    }
  }

  faults
}
