// Works out which bolt each fitting belongs to, once an edit has moved holes about. A bolt is known
// by its place, and its holes only count for more once that's empty. README.md has the rule in a
// detailer's words, under "A bolt's own washers and direction".
import ./bolts { Bore, find_bores }
import ./geometry { Point, distance }
import ./joint { Joint, Own, Spot }
import ./own_fitting { Doubt, OwnFitting, Standing }
import ./shop { BoltSize }
import ./stack { Hole, lay_out }

// Each pass works on what the one before has left.
pub fn follow_bolts(edit joint: Joint) {
  if joint.fittings().is_empty() { return }
  var tracker = Tracker(joint)

  // 1. The holes that keep one bolt's fitting are given one id, if they have none.
  tracker.give_ids()

  // 2. A fitting never leaves while a bolt stands in its place. If its holes have all left, it's
  // handed over to those that the bolt has now.
  tracker.hand_over_in_place()

  // 3. Each fitting has then stayed, has moved with its holes, or is in doubt. Each of its holes is
  // marked to say so, or set aside if it's in another bolt.
  for trail in tracker.trails() { tracker.mark(trail, tracker.outcome_of(trail)) }

  // 4. Once every hole lines up and nothing is in doubt, the holes that were set aside are let go.
  if tracker.is_settled() { tracker.start_afresh() }
  tracker.write_to(edit joint)
}

// A spot in one of a plate's patterns.
data Seat { plate: Int, pattern: Int, spot: Spot }

// A hole that has a bolt in it. `bore` is that bolt's position among the bores.
data Filled { seat: Seat, bore: Int, at: Point }

// `bores` and `filled` are the joint as the edit has left it. The passes only change `kept`.
data Tracker { bores: List<Bore>, filled: Map<Seat, Filled>, kept: Map<Seat, OwnFitting> }

// One bolt's fitting, the seats that keep it, and those of them that still have a bolt.
data Trail { given: OwnFitting, seats: List<Seat>, holes: List<Filled> }

fn Tracker.new(joint: Joint) -> Tracker {
  bores = find_bores(lay_out(joint.plates))
  var filled = Map<Seat, Filled>(), kept = Map<Seat, OwnFitting>()
  for position, bore in bores {
    for (seat, hole) in holes_of(bore) {
      _ = filled.get_or_insert(seat, Filled { seat, bore: position, at: hole.at })
    }
  }

  for plate in joint.plates {
    for position, pattern in plate.patterns {
      for fitting in pattern.fittings {
        seat = Seat { plate: plate.id, pattern: position, spot: fitting.spot }
        _ = kept.get_or_insert(seat, fitting)
      }
    }
  }

  Tracker { bores, filled, kept }
}

fn holes_of(bore: Bore) -> List<(Seat, Hole)> {
  bore.plies.filter_map(ply => {
    hole = try ply.hole
    (Seat { plate: ply.plate, pattern: hole.pattern, spot: hole.spot }, hole)
  })
}

fn Tracker.trails(self) -> List<Trail> {
  @kept.keys().group_by(seat => @kept.get(seat)?.id).values().map(seats => Trail {
    given: @kept.get(seats[0]) else panic("each seat is a key"),
    holes: seats.filter_map(seat => @filled.get(seat)),
    seats,
  })
}

// Two places are the same to within half the bolt's diameter.
fn is_at(at: Point, place: Point?, size: BoltSize) -> Bool {
  place is some(there) and distance(at, there) * 2 < size.diameter
}

fn Tracker.is_in_place(self, hole: Filled, place: Point?) -> Bool {
  is_at(hole.at, place, @bores[hole.bore].size)
}

fn Tracker.bore_at(self, place: Point?) -> Int? {
  @bores.find_where(bore => is_at(bore.at, place, bore.size))
}

fn Tracker.mixed_at(self, seat: Seat) -> Point? { @kept.get(seat)?.standing.mixed_at() }

fn Trail.is_together(self) -> Bool { @holes.all(hole => hole.bore == @holes[0].bore) }

// Pass 1: ids.

// A fitting with no id belongs to the bolt that it's at, as do any just like it there.
fn Tracker.give_ids(edit self) {
  var free = FreeIds(@kept.values()), ids = Map<(Int, Own), Int>()
  for seat, edit fitting in @kept {
    if fitting.id is not none { continue }
    id = free.draw()
    fitting.id = id
    hole = @filled.get(seat) else continue
    (fitting.id, fitting.home) = (ids.get_or_insert((hole.bore, fitting.own), id), hole.at)
  }
}

// Hands out the ids that none of a joint's fittings has, lowest first.
pub type FreeIds { taken: Set<Int>, next: Int = 0 }

pub fn FreeIds.new(fittings: [OwnFitting]) -> FreeIds {
  FreeIds { taken: Set.of(fittings.filter_map(it => it.id)) }
}

pub fn FreeIds.draw(edit self) -> Int {
  while @taken.has(@next) { @next += 1 }
  @taken.add(@next)
  @next
}

// Pass 2: staying in place.

// The fitting goes to the holes of the bolt that stands in its place. That's a guess, unless the
// fitting was sure and its old holes have all been removed, so that it couldn't have gone with
// them.
data Handover { given: OwnFitting, bore: Int, is_a_guess: Bool }

fn Tracker.hand_over_in_place(edit self) {
  handovers = @trails().filter_map(trail => @handover_of(trail))
  handed_over = Set.of(handovers.map(it => it.given.id))
  @kept.retain((_, fitting) => not handed_over.has(fitting.id))
  for handover in handovers {
    bore = copy @bores[handover.bore]

    // Another fitting may have come here with the new holes.
    has_rival = holes_of(bore).any(((seat, _)) => @kept.has(seat))
    standing: Standing = if handover.is_a_guess or has_rival {
      :doubtful(:disputed(bore.at))
    } else {
      :sure
    }

    for (seat, _) in holes_of(bore) {
      @kept[seat] = OwnFitting { ..handover.given, spot: seat.spot, standing }
    }
  }
}

// This is none if one of the fitting's holes is still in its place, or no bolt is.
fn Tracker.handover_of(self, trail: Trail) -> Handover? {
  Trail { given, seats, holes } = trail
  if holes.any(hole => @is_in_place(hole, given.home)) { return none }
  was_in_doubt = not seats.any(seat => @kept.get(seat)?.standing == :sure)
  was_on_its_way = was_in_doubt and given.standing.mixed_at() is none

  // Its place has been empty, and its plates are still moving. A bolt there is just passing.
  if was_on_its_way and not trail.is_together() { return none }
  Handover {
    given,
    bore: try @bore_at(given.home),
    is_a_guess: was_in_doubt or not holes.is_empty(),
  }
}

// Pass 3: staying, moving or doubt.

// Each case has the bore that's to show the fitting. There's none if its holes are in no bolt.
type Outcome = stayed(bore: Int) | moved(bore: Int) | in_doubt(bore: Int?, Doubt)

fn Tracker.outcome_of(self, trail: Trail) -> Outcome {
  in_place = trail.holes.filter(hole => @is_in_place(hole, trail.given.home))
  if in_place.any(hole => @mixed_at(hole.seat) is none) { return :stayed(in_place[0].bore) }

  // The question is asked at the bolt in the old place, if there is one.
  bore = if in_place.is_empty() {
    trail.holes.map(hole => hole.bore).min()
  } else {
    some(in_place[0].bore)
  }

  if trail.seats.filter_map(seat => @mixed_at(seat)).first() is some(at) {
    return :in_doubt(bore, :disputed(at))
  }

  if bore is some(new) and @has_moved_to(new, trail) {
    :moved(new)
  } else {
    :in_doubt(bore, :on_its_way)
  }
}

// A bolt has moved if its holes are all together again, with none that was another bolt's, and no
// bolt stands in the old place.
fn Tracker.has_moved_to(self, bore: Int, trail: Trail) -> Bool {
  trail.is_together()
    and holes_of(@bores[bore]).all(((seat, _)) => @kept.get(seat)?.own == trail.given.own)
    and @bore_at(trail.given.home) is none
}

fn Tracker.mark(edit self, trail: Trail, outcome: Outcome) {
  home = if outcome is :moved(bore) { some(@bores[bore].at) } else { trail.given.home }
  for seat in trail.seats {
    standing = @standing_at(seat, outcome)
    @kept[seat] = OwnFitting { ..trail.given, spot: seat.spot, home, standing }
  }
}

fn Tracker.standing_at(self, seat: Seat, outcome: Outcome) -> Standing {
  its_bore = @filled.get(seat)?.bore
  match outcome {
    :stayed(bore) | :moved(bore) if its_bore == bore => :sure
    :stayed(_) | :moved(_) => :aside(@place_in_another_bolt(seat))
    :in_doubt(bore, doubt) if its_bore == bore => :doubtful(doubt)
    :in_doubt(_, :on_its_way) => :aside(none)
    :in_doubt(_, :disputed(at)) => :aside(at)
  }
}

// A hole that has lined up with another bolt's is that bolt's for as long as it stays there.
fn Tracker.place_in_another_bolt(self, seat: Seat) -> Point? {
  (hole, id) = (try @filled.get(seat), @kept.get(seat)?.id)
  has_met_another = holes_of(@bores[hole.bore])
    .any(((other, it)) => @kept.get(other)?.id != id and @is_in_place(hole, it.at))
  if has_met_another or @is_in_place(hole, @mixed_at(seat)) { hole.at } else { none }
}

// Pass 4: starting afresh.

fn Tracker.is_settled(self) -> Bool { @bores.all(bore => is_lined_up(bore) and @is_agreed(bore)) }

fn is_lined_up(bore: Bore) -> Bool {
  bore.plies.size >= 2 and bore.plies.all(ply => is_at(bore.at, ply.hole?.at, bore.size))
}

fn Tracker.is_agreed(self, bore: Bore) -> Bool {
  given = @given_to(bore)
  given.all(it => it.standing == :sure and it.own == given[0].own)
}

fn Tracker.given_to(self, bore: Bore) -> List<OwnFitting> {
  holes_of(bore).filter_map(((seat, _)) => @kept.get(seat)).filter(it => not it.standing.is_aside())
}

// Each bolt's fitting is kept at just the holes that it goes through, with its place as their home.
fn Tracker.start_afresh(edit self) {
  given = @bores.map(bore => @given_to(bore))
  found = Set.of(given.flat_map(fittings => fittings.map(it => it.id)))
  @kept.retain((_, fitting) => not found.has(fitting.id))
  for position, bore in @bores {
    fitting = given[position].first() else continue
    for (seat, _) in holes_of(bore) {
      @kept[seat] = OwnFitting { ..fitting, spot: seat.spot, home: bore.at }
    }
  }
}

// The fittings are put in order, so a joint that's been changed and changed back is as it was
// signed.
fn Tracker.write_to(self, edit joint: Joint) {
  for edit plate in joint.plates {
    for edit pattern in plate.patterns { pattern.fittings.clear() }
  }

  for (seat, fitting) in @kept
      .map((seat, fitting) => (seat, fitting))
      .sorted_by(it => (it.0.spot.row, it.0.spot.line)) {
    if edit joint.plate(seat.plate) is some(plate) {
      plate.patterns[seat.pattern].fittings.push(fitting)
    }
  }
}
