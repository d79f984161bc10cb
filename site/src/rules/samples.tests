// A small joint for tests to spoil in one way at a time.
import time
import ./drawer { Drawer, Folder }
import ./geometry { Outline }
import ./joint { Fitting, Joint, Name, Own, Pattern, Plate, Spot }
import ./own_fitting { OwnFitting }
import ./register { Entry, entries_of, register_of }
import ./release { Signature }
import ./review { Review, review }
import ./shop { typical_shop }

// Two M20s, at x = 100 and x = 170, join a 10 mm strap to the near side of a 12 mm gusset.
pub fn lap_joint() -> Joint {
  strap = Plate {
    id: 1,
    name: "Strap",
    thickness: 10,
    outline: Outline { length: 400, width: 80, along: 60 },
    patterns: [Pattern { along: 40, rows: 2 }],
  }

  gusset = Plate {
    id: 0,
    name: "Gusset",
    thickness: 12,
    outline: Outline { length: 220, width: 200 },
    patterns: [Pattern { along: 100, rows: 2 }],
  }

  Joint { mark: "T1", plates: [strap, gusset] }
}

// The same, with a longer gusset and a wider strap.
pub fn wide_lap() -> Joint {
  var joint = lap_joint()
  joint.plates[0].outline.width = 100
  joint.plates[1].outline.length = 300
  joint
}

// Strap A, 10 thick, is over the gusset's B1 and B3, and Strap B, 15 thick, is over B2 and B4.
pub fn pair() -> Joint {
  outline = Outline { length: 400, width: 100, along: 60, across: 100 }
  patterns: List<Pattern> = [Pattern { along: 40, rows: 2 }]
  Joint {
    mark: "P1",
    plates: [
      Plate { id: 1, name: "Strap A", thickness: 10, outline, patterns },
      Plate {
        id: 2,
        name: "Strap B",
        thickness: 15,
        outline: Outline { ..outline, across: -100 },
        patterns,
      },
      Plate {
        id: 0,
        name: "Gusset",
        thickness: 12,
        outline: Outline { length: 300, width: 400 },
        patterns: [Pattern { along: 100, rows: 2, lines: 2, gauge: 200 }],
      },
    ],
  }
}

// An 8 mm plate that lies over the lap joint's second bolt alone, and is drilled for it.
pub fn doubler() -> Plate {
  Plate {
    id: 2,
    name: "Doubler",
    thickness: 8,
    outline: Outline { length: 80, width: 80, along: 135 },
    patterns: [Pattern { along: 35 }],
  }
}

pub fn reviewed(joint: Joint) -> Review { review(joint, typical_shop()) }

// A spot that's been given both a direction and washers.
pub fn fitted(spot: Spot, fitting: Fitting) -> OwnFitting {
  OwnFitting { spot, own: Own { nut_side: fitting.nut_side, washers: fitting.washers() } }
}

// A job that has the lap joint under each mark. Their ids count from 0.
pub fn drawer_of(marks: [Name]) -> Drawer {
  folders =
    List.filled_by(marks.size, id => Folder { id, joint: Joint { ..lap_joint(), mark: marks[id] } })
  Drawer { shop: typical_shop(), folders, last_opened: 0, next_id: marks.size }
}

pub fn signature() -> Signature {
  Signature { by: "Ines", on: time.Date.of(2027, 1, 9) else panic("that's a date") }
}

pub fn sign(edit drawer: Drawer, id: Int) {
  (joint, shop) = (copy drawer.folder(id).joint, copy drawer.shop)
  drawer.sign(id, joint, shop, signature())
}

// The register, as the page works it out.
pub fn listed(drawer: Drawer) -> List<Entry> { register_of(drawer, entries_of(drawer.uncounted())) }

// Reads marks as the crew would, so "B1–B3, B7" is 1, 2, 3 and 7.
pub fn numbers_in(marks: Str) -> List<Int> {
  var numbers = List<Int>()
  if marks.is_empty() { return numbers }
  for run in marks.split_text(", ") {
    (first, last) = run.cut_text("–")
    for number in number_of(first)..=number_of(last else first) { numbers.push(number) }
  }

  numbers
}

fn number_of(mark: Str) -> Int {
  mark.strip_prefix("B")?.to_int() else panic("{mark} isn't a mark")
}
