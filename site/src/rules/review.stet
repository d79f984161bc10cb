// Works a joint out, and lists everything that would stop it from being assembled.
import ./bolts { Bolt, Ply, find_bolts }
import ./joint { Joint }
import ./length { needed_length }
import ./readings { Reading, Subject, readings_of, subject_of }
import ./shop { BoltSize, Shop }
import ./stack { Hole, Layer, Solid, lay_out, solids_of }
import ./units { Mm }

pub type Fault =
  | missing_hole(plate: Int)
  | wrong_size(plate: Int, size: BoltSize)
  | out_of_limits(Reading)
  | gap(nearer: Int, farther: Int, width: Mm)
  | single_ply(plate: Int)
  | no_length(size: BoltSize, needed: Mm)
  | stray_hole(plate: Int, is_on_plate: Bool)
  | unbolted(plate: Int)
  | clash(Subject, Subject)
  | no_bolts

// `bolt` is the number of the bolt that has the fault, if it's one bolt's.
pub data Finding { fault: Fault, bolt: Int? = none }

pub data Review {
  layers: List<Layer>,
  solids: List<Solid>,
  bolts: List<Bolt>,
  findings: List<Finding>,
}

pub fn Review.is_clear(self) -> Bool { @findings.is_empty() }

pub fn review(joint: Joint, shop: Shop) -> Review {
  layers = lay_out(joint.plates)
  solids = solids_of(joint, layers)
  bolts = find_bolts(layers, joint.fitting, shop)
  var findings = List<Finding>()
  for bolt in bolts {
    for fault in faults_of(bolt, bolts, solids, shop) {
      findings.push(Finding { fault, bolt: bolt.number })
    }
  }

  for fault in joint_faults(layers, bolts, solids) { findings.push(Finding { fault }) }
  Review { layers, solids, bolts, findings }
}

fn faults_of(bolt: Bolt, bolts: [Bolt], solids: [Solid], shop: Shop) -> List<Fault> {
  var faults = bolt.plies.filter_map(ply => hole_fault(ply, bolt.size)) + gaps(bolt.plies)
  if bolt.plies.size == 1 { faults.push(:single_ply(bolt.plies[0].plate)) }
  for reading in readings_of(bolt, bolts, solids, shop) {
    if not reading.passes() { faults.push(:out_of_limits(reading)) }
  }

  if bolt.choice is none {
    faults.push(
      :no_length(bolt.size, needed_length(shop.table_for(bolt.size), bolt.grip, bolt.washers()))
    )
  }

  faults
}

fn hole_fault(ply: Ply, size: BoltSize) -> Fault? {
  hole = ply.hole else return :missing_hole(ply.plate)
  if hole.size != size { :wrong_size(ply.plate, hole.size) } else { none }
}

// A bolt's length has no allowance for air, so any gap has to be packed.
fn gaps(plies: [Ply]) -> List<Fault> {
  var faults = List<Fault>()
  for i in 1..plies.size {
    width = plies[i - 1].low - plies[i].high()
    if width != 0 {
      faults.push(:gap(plies[i - 1].plate, plies[i].plate, width.abs()))
    }
  }

  faults
}

fn joint_faults(layers: [Layer], bolts: [Bolt], solids: [Solid]) -> List<Fault> {
  var faults = layers.flat_map(layer => layer_faults(layer, bolts)) + clashes(solids)
  if bolts.is_empty() { faults.push(:no_bolts) }
  faults
}

fn layer_faults(layer: Layer, bolts: [Bolt]) -> List<Fault> {
  id = layer.plate.id
  var faults = List<Fault>()
  for hole in layer.holes {
    if not bolts.any(bolt => fills(bolt, id, hole)) {
      faults.push(:stray_hole(id, layer.rect.covers(hole.at)))
    }
  }

  is_bolted = bolts.any(bolt => bolt.plies.any(ply => ply.plate == id))
  if not is_bolted and not bolts.is_empty() { faults.push(:unbolted(id)) }
  faults
}

fn fills(bolt: Bolt, plate: Int, hole: Hole) -> Bool {
  bolt.plies.any(ply => ply.plate == plate and ply.hole == hole)
}

// Obstructions may overlap each other, since one shape is often entered as several blocks.
fn clashes(solids: [Solid]) -> List<Fault> {
  var faults = List<Fault>()
  for i, a in solids {
    for b in solids[i + 1..] {
      if a.owner == b.owner or (a.kind == :obstruction and b.kind == :obstruction) { continue }
      if a.low < b.high and b.low < a.high and a.rect.overlaps(b.rect) {
        faults.push(:clash(subject_of(a), subject_of(b)))
      }
    }
  }

  faults
}
