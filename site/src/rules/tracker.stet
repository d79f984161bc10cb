// Works out which bolt each fitting was given to, once an edit has moved holes about.
import ./bolts { Bore, find_bores }
import ./geometry { Point, distance }
import ./joint { Joint, Own, OwnFitting, Spot }
import ./shop { BoltSize }
import ./stack { Hole, lay_out }

// A spot in one of a plate's patterns.
data Seat { plate: Int, pattern: Int, spot: Spot }

// A hole that has a bolt in it. `bore` is that bolt's position among the bores.
data Filled { seat: Seat, bore: Int, at: Point }

data Tracker { bores: List<Bore>, filled: Map<Seat, Filled>, kept: Map<Seat, OwnFitting> }

pub fn follow_bolts(edit joint: Joint) {
  if joint.fittings().is_empty() { return }
  var tracker = Tracker(joint)
  tracker.give_ids()
  tracker.leave_in_place()
  for seats in tracker.seats_by_id() { tracker.follow(seats) }
  if tracker.bores.all(bore => is_lined_up(bore) and tracker.is_agreed(bore)) {
    tracker.start_afresh()
  }

  tracker.write_to(edit joint)
}

fn Tracker.new(joint: Joint) -> Tracker {
  bores = find_bores(lay_out(joint.plates))
  var filled = Map<Seat, Filled>(), kept = Map<Seat, OwnFitting>()
  for position, bore in bores {
    for (seat, hole) in holes_of(bore) {
      _ = filled.get_or_insert(seat, Filled { seat, bore: position, at: hole.at })
    }
  }

  for plate in joint.plates {
    for position, pattern in plate.patterns {
      for fitting in pattern.fittings {
        seat = Seat { plate: plate.id, pattern: position, spot: fitting.spot }
        _ = kept.get_or_insert(seat, fitting)
      }
    }
  }

  Tracker { bores, filled, kept }
}

fn holes_of(bore: Bore) -> List<(Seat, Hole)> {
  bore.plies.filter_map(ply => {
    hole = try ply.hole
    (Seat { plate: ply.plate, pattern: hole.pattern, spot: hole.spot }, hole)
  })
}

fn is_at(at: Point, place: Point?, size: BoltSize) -> Bool {
  place is some(there) and distance(at, there) * 2 < size.diameter
}

fn is_lined_up(bore: Bore) -> Bool {
  bore.plies.size >= 2 and bore.plies.all(ply => is_at(bore.at, ply.hole?.at, bore.size))
}

// Hands out the ids that none of a joint's fittings has, lowest first.
pub type FreeIds { taken: Set<Int>, next: Int = 0 }

pub fn FreeIds.new(fittings: [OwnFitting]) -> FreeIds {
  FreeIds { taken: Set.of(fittings.filter_map(it => it.id)) }
}

pub fn FreeIds.draw(edit self) -> Int {
  while @taken.has(@next) { @next += 1 }
  @taken.add(@next)
  @next
}

// A fitting with no id belongs to the bolt that it's at, as do any just like it there.
fn Tracker.give_ids(edit self) {
  var free = FreeIds(@kept.values()), ids = Map<(Int, Own), Int>()
  for seat, edit fitting in @kept {
    if fitting.id is not none { continue }
    id = free.draw()
    fitting.id = id
    hole = @filled.get(seat) else continue
    (fitting.id, fitting.home) = (ids.get_or_insert((hole.bore, fitting.own), id), hole.at)
  }
}

fn Tracker.seats_by_id(self) -> List<List<Seat>> {
  @kept.keys().group_by(seat => @kept.get(seat)?.id).values()
}

fn Tracker.holes_at(self, seats: [Seat]) -> List<Filled> {
  seats.filter_map(seat => @filled.get(seat))
}

fn Tracker.is_in_place(self, hole: Filled, place: Point?) -> Bool {
  is_at(hole.at, place, @bores[hole.bore].size)
}

fn Tracker.bore_at(self, place: Point?) -> Int? {
  @bores.find_where(bore => is_at(bore.at, place, bore.size))
}

// A fitting whose holes have all left its place, and the bolt that stands there in others.
data Heir { given: OwnFitting, bore: Int, is_plain: Bool }

// A fitting stays with a bolt that stands in its place, whatever holes that has. It's in doubt if
// it could as well have gone with its old holes, or another could have come with the new ones.
fn Tracker.leave_in_place(edit self) {
  heirs = @seats_by_id().filter_map(seats => @heir_of(seats))
  passed_on = Set.of(heirs.map(it => it.given.id))
  @kept.retain((_, fitting) => not passed_on.has(fitting.id))
  for heir in heirs {
    bore = copy @bores[heir.bore]
    is_plain = heir.is_plain and not holes_of(bore).any(((seat, _)) => @kept.has(seat))
    mixed_at = if is_plain { none } else { some(bore.at) }
    for (seat, _) in holes_of(bore) {
      @kept[seat] = OwnFitting { ..heir.given, spot: seat.spot, mixed_at }
    }
  }
}

fn Tracker.heir_of(self, seats: [Seat]) -> Heir? {
  (given, holes) = (try @kept.get(seats[0]), @holes_at(seats))
  if holes.any(hole => @is_in_place(hole, given.home)) { return none }
  was_sure = seats.any(seat => @kept.get(seat)?.standing == :sure)

  // Its place has been empty, and its plates are still on their way. A bolt there is just passing.
  if not was_sure and given.mixed_at is none and holes.any(hole => hole.bore != holes[0].bore) {
    return none
  }

  Heir { given, bore: try @bore_at(given.home), is_plain: was_sure and holes.is_empty() }
}

// Finds the bolt that these holes' fitting was given to, and sets aside those that aren't in it.
fn Tracker.follow(edit self, seats: [Seat]) {
  var given = copy @kept.get(seats[0]) else return
  holes = @holes_at(seats)
  stayed = holes.filter(hole => @is_in_place(hole, given.home))
  bore = if stayed.is_empty() { holes.map(hole => hole.bore).min() } else { some(stayed[0].bore) }
  var is_sure = stayed.any(hole => @kept.get(hole.seat)?.mixed_at is none)

  // Once its place is left to a hole that's been mixed up, only the detailer can say where it goes.
  mixed_at = if is_sure {
    none
  } else {
    seats.filter_map(seat => @kept.get(seat)?.mixed_at).first()
  }

  if not is_sure and mixed_at is none and bore is some(new) and @has_moved_to(new, given, holes) {
    given.home = @bores[new].at
    is_sure = true
  }

  for seat in seats {
    is_in_it = @filled.get(seat)?.bore == bore
    @kept[seat] = OwnFitting {
      ..given,
      spot: seat.spot,
      standing: if not is_in_it { :aside } else if is_sure { :sure } else { :doubtful },
      mixed_at: if is_sure and not is_in_it { @place_in_another_bolt(seat) } else { mixed_at },
    }
  }
}

// A hole that has lined up with another bolt's is that bolt's for as long as it stays there.
fn Tracker.place_in_another_bolt(self, seat: Seat) -> Point? {
  (hole, fitting) = (try @filled.get(seat), try @kept.get(seat))
  has_met_another = holes_of(@bores[hole.bore])
    .any(((other, it)) => @kept.get(other)?.id != fitting.id and @is_in_place(hole, it.at))
  if has_met_another or @is_in_place(hole, fitting.mixed_at) { hole.at } else { none }
}

// A bolt has plainly moved if its holes are all together again, with none that was another bolt's,
// and no bolt stands in the old place.
fn Tracker.has_moved_to(self, bore: Int, given: OwnFitting, holes: [Filled]) -> Bool {
  holes.all(hole => hole.bore == bore)
    and holes_of(@bores[bore]).all(((seat, _)) => @kept.get(seat)?.own == given.own)
    and @bore_at(given.home) is none
}

fn Tracker.given_to(self, bore: Bore) -> List<OwnFitting> {
  holes_of(bore).filter_map(((seat, _)) => @kept.get(seat)).filter(it => it.standing != :aside)
}

fn Tracker.is_agreed(self, bore: Bore) -> Bool {
  given = @given_to(bore)
  given.all(it => it.standing == :sure and it.own == given[0].own)
}

// Once every hole lines up, a bolt's holes are just those that it goes through.
fn Tracker.start_afresh(edit self) {
  given = @bores.map(bore => @given_to(bore))
  found = Set.of(given.flat_map(fittings => fittings.map(it => it.id)))
  @kept.retain((_, fitting) => not found.has(fitting.id))
  for position, bore in @bores {
    fitting = given[position].first() else continue
    for (seat, _) in holes_of(bore) {
      @kept[seat] = OwnFitting { ..fitting, spot: seat.spot, home: bore.at }
    }
  }
}

// They're put in order, so a joint that's been changed and changed back is as it was signed.
fn Tracker.write_to(self, edit joint: Joint) {
  for edit plate in joint.plates {
    for edit pattern in plate.patterns { pattern.fittings.clear() }
  }

  for (seat, fitting) in @kept
      .map((seat, fitting) => (seat, fitting))
      .sorted_by(it => (it.0.spot.row, it.0.spot.line)) {
    if edit joint.plate(seat.plate) is some(plate) {
      plate.patterns[seat.pattern].fittings.push(fitting)
    }
  }
}
