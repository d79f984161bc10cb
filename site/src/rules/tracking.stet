// Keeps a bolt's own washers and direction with that bolt. Nobody enters bolts, so that fitting is
// kept at each of its holes. This file has what edits do to it, and tracker.stet finds its bolt.
import ./bolts { Bolt, own_of }
import ./entered
import ./joint { Fitting, Joint, Own, Pattern, RowCount, Spot }
import ./own_fitting { OwnFitting }
import ./tracker { FreeIds, follow_bolts }

// Nothing is kept for a spot that has no hole, where a bolt that's drilled later could find it.
spec fn has_no_leftovers(joint: Joint) -> Bool {
  every plate in joint.plates {
    every pattern in plate.patterns {
      every fitting in pattern.fittings { entered.is_drilled(pattern, fitting.spot) }
    }
  }
}

// The joint as an edit leaves it. Every edit goes through here.
pub fn edited(joint: Joint, make_change: fn(edit Joint)) -> Joint {
  claim has_no_leftovers(result)
    or (result.has_one_length != joint.has_one_length and result.plates == joint.plates)

  var changed = copy joint
  make_change(edit changed)

  // Following the bolts again can rewrite a fitting though no hole has moved, and unticking has to
  // give back the very joint that was signed.
  if changed.has_one_length != joint.has_one_length and changed.plates == joint.plates {
    return changed
  }

  follow_bolts(edit changed)
  forget_removed_holes(edit changed)
  changed
}

// Earlier versions of the page kept the fittings of holes that had been removed. The first didn't
// track fittings at all, so a joint from that has to be started off.
pub fn catch_up(edit joint: Joint) {
  claim has_no_leftovers(joint)

  forget_removed_holes(edit joint)
  if joint.fittings().any(it => it.id is none) {
    follow_bolts(edit joint)
    forget_removed_holes(edit joint)
  }
}

fn forget_removed_holes(edit joint: Joint) {
  claim has_no_leftovers(joint)

  for edit plate in joint.plates {
    for edit pattern in plate.patterns {
      pattern.fittings = pattern.fittings.filter(it => pattern.has_hole(it.spot))
    }
  }
}

// The rest of this file is for use inside an edit.

// Gives a bolt its washers and direction. Holes that have been moved off it are changed too, or
// they could bring the old ones back.
pub fn set_fitting(edit joint: Joint, bolt: Bolt, fitting: Fitting) {
  own = own_of(bolt.plies).changed_to(fitting, joint.fitting)
  earlier = bolt.plies.filter_map(ply => ply.hole?.fitting).filter(it => not it.standing.is_aside())
  id = earlier.first_where(it => it.standing == :sure)?.id else FreeIds(joint.fittings()).draw()
  for ply in bolt.plies {
    hole = ply.hole else continue
    edit plate = joint.plate(ply.plate) else continue
    keep(edit plate.patterns[hole.pattern], OwnFitting { spot: hole.spot, own, id })
  }

  overruled = earlier.filter_map(it => it.id).filter(other => other != id)
  for edit plate in joint.plates {
    for edit pattern in plate.patterns {
      for edit kept in pattern.fittings {
        if kept.id == id { (kept.own, kept.home) = (own, bolt.at) }
      }

      pattern.fittings.retain(
        it => it.own != (Own {}) and not overruled.any(other => it.id == other)
      )
    }
  }
}

// A new hole goes with those that it's drilled to match, but it doesn't settle a doubt.
pub fn copy_to_new_hole(edit pattern: Pattern, spot: Spot, bolt: Bolt) {
  kept = bolt.plies.filter_map(ply => ply.hole?.fitting).filter(it => not it.standing.is_doubtful())
  if kept.min_by(it => it.standing.is_aside()) is some(fitting) {
    keep(edit pattern, OwnFitting { ..fitting, spot })
  }
}

fn keep(edit pattern: Pattern, fitting: OwnFitting) {
  pattern.fittings.retain(it => it.spot != fitting.spot)
  pattern.fittings.push(fitting)
}

// Lines are added and taken off at both sides alike. So if that leaves the rest where they were,
// they're renumbered, and their fittings have to be too.
pub fn set_lines(edit pattern: Pattern, lines: RowCount) {
  added = lines - pattern.lines
  if added % 2 == 0 {
    for edit fitting in pattern.fittings { fitting.spot.line += added / 2 }
  }

  pattern.lines = lines
}

// Patterns that are to go lose their holes first. That passes on the fittings that they keep for
// any bolt that still stands in another plate's hole.
pub fn empty_out(edit joint: Joint, id: Int, is_going: fn(Int) -> Bool) {
  edit plate = joint.plate(id) else return
  for position, edit pattern in plate.patterns {
    if is_going(position) { pattern.undrilled = pattern.spots() }
  }

  follow_bolts(edit joint)
  forget_removed_holes(edit joint)
}
