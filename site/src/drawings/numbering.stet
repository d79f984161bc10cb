// The bolts' numbers on a plan. Each is written on its bolt's head, so it's plain which hole it's
// for, and a head is drawn larger than life if its number would be too small to read.
import ../rules/bolts { Bolt }
import ./pen { Dot, Frame, dot }

// On A4 a plan is 170 mm wide or more, and 7 pt is just under 2.5 mm.
const least_share_of_width = 2.5 / 170.0

pub fn least_font_size(frame: Frame) -> F64 { frame.width * least_share_of_width }

pub data Head { centre: Dot, across_flats: F64, font_size: F64 }

// How many times its font's size a head has to be to hold a number.
table room_for(number: Int) -> F64 {
  1..=9   => 1.2
  10..=99 => 1.7
  else    => 2.2
}

// With no least size, the head and its number are just drawn to scale.
pub fn head_of(bolt: Bolt, least_font_size: F64?) -> Head {
  across_flats = F64(bolt.size.across_flats)
  to_scale = Head { centre: dot(bolt.at), across_flats, font_size: across_flats * 0.6 }
  least = least_font_size else return to_scale
  room = room_for(bolt.number)
  font_size = max(least, min(to_scale.font_size, across_flats / room))
  Head { ..to_scale, across_flats: max(across_flats, font_size * room), font_size }
}

// Both are hexagons with a flat at the top, so they're apart if any pair of flats is.
fn Head.is_clear_of(self, other: Head) -> Bool {
  (x, y) = ((@centre.x - other.centre.x).abs(), (@centre.y - other.centre.y).abs())
  max(y, (x * (3.0).sqrt() + y) / 2.0) >= (@across_flats + other.across_flats) / 2.0
}

pub fn has_room_for_numbers(frame: Frame, bolts: [Bolt]) -> Bool {
  heads = bolts.map(bolt => head_of(bolt, least_font_size(frame)))
  for i, head in heads {
    if not heads[..i].all(other => head.is_clear_of(other)) { return false }
  }

  true
}
