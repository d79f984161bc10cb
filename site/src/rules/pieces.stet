// Finds the plates that the bolts don't join to the base plate.
import ./bolts { Bolt }
import ./joint { base_id }

// The bolt has a ply among these plates, and one that isn't.
pub fn leads_out_of(bolt: Bolt, plates: Set<Int>) -> Bool {
  bolt.plies.any(ply => plates.has(ply.plate)) and bolt.plies.any(ply => not plates.has(ply.plate))
}

pub spec fn is_a_whole_piece(plates: Set<Int>, bolts: [Bolt]) -> Bool {
  plates.has(base_id) and every bolt in bolts { not leads_out_of(bolt, plates) }
}

// The ids of the base plate and of all that are bolted to it, directly or through other plates.
pub fn joined_to_base(bolts: [Bolt]) -> Set<Int> {
  claim is_a_whole_piece(result, bolts)
  claim every piece: Set<Int> {
    if is_a_whole_piece(piece, bolts) {
      every id in result { piece.has(id) }
    }
  }

  var joined = Set.of([base_id])
  while bolts.first_where(bolt => leads_out_of(bolt, joined)) is some(bolt) {
    for ply in bolt.plies { joined.add(ply.plate) }
  }

  joined
}
