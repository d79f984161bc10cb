// The steps from "no fault was found" to the promises. A reader can skip these.
import ./bolts { Bolt, is_made_up, ply_at }
import ./entered { is_laid_out }
import ./joint { Joint, Plate }
import ./pieces { is_a_whole_piece, leads_out_of }
import ./promises
import ./shop { Shop }
import ./stack { Layer, Solid }

// What's known of a bolt that has no faults.
pub spec fn is_sound(bolt: Bolt, bolts: [Bolt], solids: [Solid], shop: Shop) -> Bool {
  opaque
  bolt.choice is not none
    and not bolt.is_too_long(shop)
    and has_every_hole(bolt, shop)
    and promises.has_no_other_fitting(bolt)
    and promises.clamps_solid_steel(bolt)
    and promises.is_spaced(bolt, bolts, shop)
    and promises.can_be_reached(bolt, solids, shop)
}

spec fn has_every_hole(bolt: Bolt, shop: Shop) -> Bool {
  every ply in bolt.plies { ply.hole is some(hole) and promises.takes(hole, bolt, shop) }
}

pub spec fn is_filled(layer: Layer, bolts: [Bolt]) -> Bool {
  every hole in layer.holes {
    any bolt in bolts {
      any ply in bolt.plies { ply.hole == hole }
    }
  }
}

pub proof fn grip_is_the_plates(bolt: Bolt, layers: [Layer], plates: [Plate]) {
  require layers.size == plates.size
  require every i in 0..plates.size {
    layers[i].plate == plates[i] and layers[i].rect == plates[i].outline.rect()
  }

  claim layers.filter(layer => layer.rect.covers(bolt.at)).sum(layer => layer.plate.thickness)
    == plates.filter(plate => promises.passes_through(bolt, plate)).sum(plate => plate.thickness)

  if plates.size > 0 {
    grip_is_the_plates(bolt, layers[..plates.size - 1], plates[..plates.size - 1])
  }
}

proof fn sound_bolt_goes_through(bolt: Bolt, joint: Joint, layers: [Layer], shop: Shop) {
  require is_laid_out(layers, joint.plates),
    is_made_up(bolt, layers, shop),
    has_every_hole(bolt, shop)
  claim promises.is_drilled_through(bolt, joint, shop)

  prove every layer in layers {
    if layer.rect.covers(bolt.at) { bolt.plies.has(ply_at(layer, bolt.at, bolt.size)) }
  }
}

pub proof fn sound_bolts_assemble(
  joint: Joint,
  layers: [Layer],
  bolts: [Bolt],
  solids: [Solid],
  shop: Shop,
) {
  require is_laid_out(layers, joint.plates), bolts.size > 0, promises.are_numbered(bolts)
  require promises.has_no_clash(solids)
  require every layer in layers { is_filled(layer, bolts) }
  require every bolt in bolts { is_made_up(bolt, layers, shop) }
  require every bolt in bolts { promises.has_true_grip(bolt, joint) }
  require every bolt in bolts { is_sound(bolt, bolts, solids, shop) }
  claim promises.can_be_assembled(joint, bolts, solids, shop)

  prove every bolt in bolts { has_every_hole(bolt, shop) }
  prove every bolt in bolts { promises.is_drilled_through(bolt, joint, shop) } by {
    sound_bolt_goes_through(bolt, joint, layers, shop)
  }
}

pub spec fn are_all_joined(layers: [Layer], bolts: [Bolt]) -> Bool {
  opaque
  every piece: Set<Int> {
    if is_a_whole_piece(piece, bolts) {
      every layer in layers { piece.has(layer.plate.id) }
    }
  }
}

proof fn plies_cross(bolt: Bolt, joint: Joint, layers: [Layer], shop: Shop, piece: Set<Int>) {
  require is_laid_out(layers, joint.plates), is_made_up(bolt, layers, shop)
  claim if leads_out_of(bolt, piece) { promises.crosses(bolt, joint, piece) }

  // The proof is much quicker with this step.
  prove every ply in bolt.plies {
    any layer in layers { layer.rect.covers(bolt.at) and layer.plate.id == ply.plate }
  }
}

pub proof fn joined_layers_are_one_piece(joint: Joint, layers: [Layer], bolts: [Bolt], shop: Shop) {
  require is_laid_out(layers, joint.plates), are_all_joined(layers, bolts)
  require every bolt in bolts { is_made_up(bolt, layers, shop) }
  claim promises.is_one_piece(joint, bolts)

  prove every piece: Set<Int> {
    every bolt in bolts {
      if leads_out_of(bolt, piece) { promises.crosses(bolt, joint, piece) }
    }
  } by {
    plies_cross(bolt, joint, layers, shop, piece)
  }
}
