// The plan as it's printed on the release sheet. A paper can't be zoomed, so this chooses a frame
// in which the bolts' numbers can be read, or else leaves the sheet to list their places.
import ../rules/bolts { Bolt }
import ../rules/review { Review }
import ./pen { Dot, Frame, aspect_of, frame_round }
import ./plan { Head, corners_of, head_to_scale, holes_of }

// How far past the outermost holes the paper's plan goes, in millimetres, and how far if it needs
// the room.
const paper_reach = 150.0
const tight_reach = 40.0

// A paper's plan is a landscape. It can grow until it fills a page of A4 below the title block.
const paper_aspect = 1.7
const tallest_aspect = 0.9

// On A4 a plan is 170 mm wide or more, and 7 pt is just under 2.5 mm.
const seven_points_in_widths = 2.5 / 170.0

// How the crew is to find the hole for each bolt in the schedule.
pub type Lookup = by_numbers | by_listed_places

pub data PaperPlan { frame: Frame, lookup: Lookup }

// Long parts run off the plan, and it's only framed more tightly if the numbers need the room.
pub fn paper_plan(review: Review) -> PaperPlan {
  (usual, tight) = (round_holes(review, paper_reach), round_holes(review, tight_reach))
  largest = frame_round(tight, aspect_of(tight).clamp(tallest_aspect, paper_aspect), margin: 0.06)
  for frame in [frame_round(usual, paper_aspect), largest] {
    if has_room_for_numbers(frame, review.bolts) { return PaperPlan { frame, lookup: :by_numbers } }
  }

  // The places are measured from the work point, so that has to be on the plan.
  PaperPlan {
    frame: frame_round(usual + [Dot { x: 0.0, y: 0.0 }], paper_aspect),
    lookup: :by_listed_places,
  }
}

pub fn PaperPlan.head_of(self, bolt: Bolt) -> Head {
  match @lookup {
    :by_numbers => legible_head(bolt, @frame)
    :by_listed_places => head_to_scale(bolt)
  }
}

// The holes, and as much of the parts as is within reach of them.
fn round_holes(review: Review, reach: F64) -> List<Dot> {
  holes = holes_of(review)
  corners = corners_of(review).map(corner => Dot {
    x: within_reach(corner.x, holes.map(it => it.x), reach),
    y: within_reach(corner.y, holes.map(it => it.y), reach),
  })

  corners + holes
}

fn within_reach(place: F64, holes: [F64], reach: F64) -> F64 {
  (least, most) = (holes.min() else place, holes.max() else place)
  place.clamp(least - reach, most + reach)
}

// Its number prints at 7 pt or more, and it's larger than life if that needs the room.
fn legible_head(bolt: Bolt, frame: Frame) -> Head {
  (to_scale, room) = (head_to_scale(bolt), room_for(bolt.number))
  life_size = min(to_scale.font_size, to_scale.across_flats / room)
  font_size = max(frame.width * seven_points_in_widths, life_size)
  Head { ..to_scale, across_flats: max(to_scale.across_flats, font_size * room), font_size }
}

// How many times its font's size a head has to be to hold a number.
table room_for(number: Int) -> F64 {
  1..=9   => 1.2
  10..=99 => 1.7
  else    => 2.2
}

fn has_room_for_numbers(frame: Frame, bolts: [Bolt]) -> Bool {
  heads = bolts.map(bolt => legible_head(bolt, frame))
  for i, head in heads {
    if not heads[..i].all(other => are_apart(head, other)) { return false }
  }

  true
}

// Both are hexagons with a flat at the top, so they're apart if any pair of flats is.
fn are_apart(a: Head, b: Head) -> Bool {
  (x, y) = ((a.centre.x - b.centre.x).abs(), (a.centre.y - b.centre.y).abs())
  max(y, (x * (3.0).sqrt() + y) / 2.0) >= (a.across_flats + b.across_flats) / 2.0
}
