// Finds a joint's bolts. Nobody enters those: there's one wherever any plate has a hole, and it has
// to pass through every plate that lies over that point, drilled or not.
import ./entered { has_entered_fitting, has_true_plies, is_ply_of }
import ./geometry { Point, distance }
import ./joint { Fitting, Joint, Own, base_id }
import ./length { Choice, choose, most_length }
import ./promises { are_at_one_length, are_numbered, has_best_length, has_right_length }
import ./shop { BoltSize, Shop }
import ./stack { Hole, Layer }
import ./units { Mm, Span, figure }

// A plate that a bolt has to pass through, and the hole that it has for that, if it has one.
pub data Ply { plate: Int, thickness: Mm, low: Mm, hole: Hole? }

pub fn Ply.high(self) -> Mm { @low + @thickness }

pub data Bolt {
  key number: Int,
  at: Point,
  size: BoltSize,
  // These are in order from the near side to the far side.
  plies: List<Ply>,
  grip: Mm,
  fitting: Fitting,
  // This is none if nothing in stock fits. It may be too long if it's the one length for its size.
  choice: Choice?,
}

// Should a bolt's holes disagree, this is what the one nearest the near side was given.
pub fn own_of(plies: [Ply]) -> Own { plies.filter_map(ply => ply.hole?.own()).first() else Own {} }

// Moving a plate can make one bolt of two that were each given something.
pub fn has_rival_fittings(plies: [Ply]) -> Bool {
  shown = own_of(plies)
  plies.any(ply => ply.hole?.own() is some(own) and own != shown)
}

pub fn Bolt.mark(self) -> Text { "B{@number}" }

pub fn Bolt.description(self) -> Text {
  choice = @choice else return "{@size.label}, none in stock"
  "{@size.label} × {figure(choice.length)}"
}

pub fn Bolt.packing(self) -> Int { @choice?.packing else 0 }

fn Bolt.fitted_washers(self) -> Int { @fitting.head_washers + @fitting.nut_washers }

pub fn Bolt.washers(self) -> Int { @fitted_washers() + @packing() }

fn Bolt.choose_from(self, lengths: [Span], shop: Shop) -> Choice? {
  choose(lengths, shop.table_for(@size), @grip, @fitted_washers(), shop.most_packing)
}

// What the bolt takes from stock, unless its joint has one length for each size.
fn Bolt.unticked_choice(self, shop: Shop) -> Choice? {
  @choose_from(shop.table_for(@size).stock, shop)
}

// The bolt's unticked length, if it's been given a longer one. That isn't kept in the bolt, since
// it's on no paper, and so a change to it mustn't take a stamp off.
pub fn Bolt.gone_up_from(self, shop: Shop) -> Span? {
  unticked = try @unticked_choice(shop)
  if unticked.length < try @choice?.length { unticked.length } else { none }
}

pub fn Bolt.is_too_long(self, shop: Shop) -> Bool {
  @choice is some(choice) and choice.length > most_length(shop.table_for(@size), @grip, @washers())
}

// The levels of the faces that the bolt clamps.
pub fn Bolt.near_face(self) -> Mm { @plies.first()?.high() else 0 }

pub fn Bolt.far_face(self) -> Mm { @plies.last()?.low else 0 }

// The bolt goes through just the layers that cover it, and its length fits just those, unless it's
// known to be too long.
pub spec fn is_made_up(bolt: Bolt, layers: [Layer], shop: Shop) -> Bool {
  passed = layers.filter(layer => layer.rect.covers(bolt.at))
  bolt.plies == passed.map(layer => ply_at(layer, bolt.at, bolt.size))
    and bolt.grip == passed.sum(layer => layer.plate.thickness)
    and (bolt.choice is none or has_right_length(bolt, shop) or bolt.is_too_long(shop))
}

pub spec fn has_unticked_length(bolt: Bolt, shop: Shop) -> Bool {
  washers = bolt.fitting.head_washers + bolt.fitting.nut_washers
  entries = shop.table_for(bolt.size)
  bolt.choice == choose(entries.stock, entries, bolt.grip, washers, shop.most_packing)
}

pub fn find_bolts(layers: [Layer], joint: Joint, shop: Shop) -> List<Bolt> {
  claim every bolt in result { is_made_up(bolt, layers, shop) }
  claim every bolt in result {
    has_true_plies(bolt, layers) and has_entered_fitting(bolt, joint.fitting)
  }

  claim are_numbered(result)
  claim if not joint.has_one_length {
    every bolt in result { has_best_length(bolt, shop) }
  }

  bolts = at_unticked_lengths(layers, joint.fitting, shop)
  if joint.has_one_length { at_one_length(bolts, shop) } else { bolts }
}

fn at_unticked_lengths(layers: [Layer], usual: Fitting, shop: Shop) -> List<Bolt> {
  claim every bolt in result {
    is_made_up(bolt, layers, shop) and has_unticked_length(bolt, shop)
  }

  claim every bolt in result {
    has_true_plies(bolt, layers)
      and has_entered_fitting(bolt, usual)
      and has_best_length(bolt, shop)
  }

  claim are_numbered(result)

  var bolts = List<Bolt>()
  for hole in leading_holes(layers) {
    bolts.push(bolt_through(hole, bolts.size + 1, layers, usual, shop))
  }

  bolts
}

fn at_one_length(bolts: [Bolt], shop: Shop) -> List<Bolt> {
  proved require every bolt in bolts { has_unticked_length(bolt, shop) }
  claim are_at_one_length(result, bolts, shop)
  claim every bolt in result {
    bolt.choice is none or has_right_length(bolt, shop) or bolt.is_too_long(shop)
  }

  longest = longest_lengths(bolts)
  bolts.map(bolt => {
    // Nothing in stock fits a bolt that has no length, and so the others' wouldn't.
    unticked = bolt.choice else return copy bolt
    length = longest.get(bolt.size) else panic("this bolt has a length")

    // With only that length to choose from, what's left to choose is the packing. If none makes it
    // fit, the bolt keeps what it had, and so it's too long.
    choice = bolt.choose_from([length], shop) else Choice { ..unticked, length }
    Bolt { ..bolt, choice }
  })
}

fn longest_lengths(bolts: [Bolt]) -> Map<BoltSize, Span> {
  claim are_the_longest(result, bolts)

  var longest = Map<BoltSize, Span>()
  for bolt in bolts {
    length = bolt.choice?.length else continue
    longest[bolt.size] = max(length, longest.get(bolt.size) else length)
  }

  longest
}

spec fn are_the_longest(longest: Map<BoltSize, Span>, bolts: [Bolt]) -> Bool {
  (every size, length in longest {
    any bolt in bolts { bolt.size == size and bolt.choice?.length == length }
  })
    and every bolt in bolts {
      if bolt.choice is some(choice) {
        longest.get(bolt.size) is some(length) and choice.length <= length
      }
    }
}

// Where a bolt is and what it goes through, which don't depend on the shop's tables.
pub data Bore { at: Point, size: BoltSize, plies: List<Ply> }

pub fn find_bores(layers: [Layer]) -> List<Bore> {
  leading_holes(layers).map(leader => bore_through(leader, layers))
}

fn bore_through(leader: Hole, layers: [Layer]) -> Bore {
  Hole { at, size, .. } = leader
  passed = layers.filter(layer => layer.rect.covers(at))
  Bore { at, size, plies: passed.map(layer => ply_at(layer, at, size)) }
}

// One hole for each bolt, which sets its axis and its size. The base plate's holes come first, so a
// member that's out of place is the one that's blamed.
fn leading_holes(layers: [Layer]) -> List<Hole> {
  var leaders = List<Hole>()
  for layer in layers.sorted_by(it => it.plate.id != base_id) {
    for hole in layer.holes {
      is_taken = leaders.any(leader => is_meant_for(hole, leader.at, leader.size))
      if not is_taken and layer.rect.covers(hole.at) { leaders.push(hole) }
    }
  }

  leaders
}

// A hole that's less than a bolt's width from it is taken to be that bolt's, however badly placed.
fn is_meant_for(hole: Hole, axis: Point, size: BoltSize) -> Bool {
  distance(hole.at, axis) < size.diameter
}

fn bolt_through(leader: Hole, number: Int, layers: [Layer], usual: Fitting, shop: Shop) -> Bolt {
  claim is_made_up(result, layers, shop) and result.number == number
  claim has_true_plies(result, layers) and has_entered_fitting(result, usual)
  claim has_unticked_length(result, shop) and has_best_length(result, shop)

  Bore { at, size, plies } = bore_through(leader, layers)
  grip = plies.sum(ply => ply.thickness)
  fitting = own_of(plies).over(usual)
  var bolt = Bolt { number, at, size, plies, grip, fitting, choice: none }
  bolt.choice = bolt.unticked_choice(shop)
  bolt
}

pub fn ply_at(layer: Layer, axis: Point, size: BoltSize) -> Ply {
  claim is_ply_of(result, layer, axis, size)

  candidates = layer.holes.filter(hole => is_meant_for(hole, axis, size))
  hole = candidates.min_by(hole => distance(hole.at, axis))
  Ply { plate: layer.plate.id, thickness: layer.plate.thickness, low: layer.low, hole }
}
