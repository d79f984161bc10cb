// Joints to start from.
import ./geometry { Outline }
import ./joint { Fitting, Joint, Name, Obstruction, Pattern, Plate, Spot, base_id }
import ./units { Angle }

pub fn blank_joint(mark: Name) -> Joint {
  outline = Outline { length: 400, width: 300, along: -200 }
  Joint { mark, plates: [Plate { id: base_id, name: "Gusset", thickness: 12, outline }] }
}

// A bottom chord node with three mistakes in it: a diagonal is 3 mm out, the gusset is short of a
// hole, and a beam's flange hangs over two of the nuts.
pub fn truss_node(mark: Name) -> Joint {
  var misplaced = diagonal(2, "Diagonal D2", 45)
  misplaced.outline.along += 3
  flange = Obstruction {
    id: 9,
    name: "Tie beam flange",
    outline: Outline { length: 110, width: 190, along: 20, across: 0 },
    gap: 110,
    depth: 14,
  }

  Joint {
    mark,
    title: "Roof truss T2, bottom chord node",
    plates: [
      chord(4, "Chord near"),
      diagonal(1, "Diagonal D1 near", 135),
      misplaced,
      vertical(),
      node_gusset(),
      diagonal(6, "Diagonal D1 far", 135),
      chord(5, "Chord far"),
    ],
    obstructions: [flange],
  }
}

fn node_gusset() -> Plate {
  Plate {
    id: base_id,
    name: "Gusset",
    thickness: 12,
    outline: Outline { length: 680, width: 410, along: -340, across: 130 },
    patterns: [
      Pattern {
        along: 115,
        across: -118,
        rows: 4,
        lines: 2,
        pitch: 150,
        gauge: 60,
        undrilled: [Spot { row: 0, line: 0 }],
      },
      Pattern { along: 171, across: 47.5, angle: 135, rows: 3 },
      Pattern { along: 517.5, across: 39, angle: 45, rows: 3 },
      Pattern { size: :m16, along: 346, across: 30, angle: 90, rows: 3, pitch: 60 },
    ],
  }
}

fn chord(id: Int, name: Name) -> Plate {
  Plate {
    id,
    name,
    thickness: 12,
    outline: Outline { length: 900, width: 150, along: -450 },
    section: :angle_right,
    patterns: [Pattern { along: 225, across: 12, rows: 4, lines: 2, pitch: 150, gauge: 60 }],
  }
}

fn diagonal(id: Int, name: Name, angle: Angle) -> Plate {
  Plate {
    id,
    name,
    thickness: 8,
    outline: Outline { length: 340, width: 100, angle, along: 200 },
    section: :angle_left,
    leg: 65,
    patterns: [Pattern { along: 45, across: -6, rows: 3 }],
  }
}

fn vertical() -> Plate {
  Plate {
    id: 3,
    name: "Vertical V1",
    thickness: 8,
    outline: Outline { length: 300, width: 80, angle: 90, along: 125 },
    section: :angle_left,
    leg: 50,
    patterns: [Pattern { size: :m16, along: 35, across: -6, rows: 3, pitch: 60 }],
  }
}

// Two bars of different thickness between two covers. The thinner bar needs a packer.
pub fn chord_splice(mark: Name) -> Joint {
  holes = Pattern { size: :m24, along: 50, rows: 3, lines: 2, pitch: 80, gauge: 100 }
  cover = Plate {
    id: base_id,
    name: "Near cover",
    thickness: 12,
    outline: Outline { length: 530, width: 200, along: -265 },
    patterns: [holes, Pattern { ..holes, along: 320 }],
  }

  bar = Outline { length: 400, width: 220, along: 5 }
  Joint {
    mark,
    title: "Roof truss T2, chord splice",
    grade: :g10_9,
    fitting: Fitting { head_washers: 1 },
    plates: [
      cover,
      Plate {
        id: 1,
        name: "Left chord",
        thickness: 25,
        outline: Outline { ..bar, angle: 180 },
        patterns: [holes],
      },
      Plate { id: 2, name: "Right chord", thickness: 20, outline: bar, patterns: [holes] },
      Plate { ..cover, id: 3, name: "Far cover" },
    ],
  }
}
