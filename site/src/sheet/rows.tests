// Reads the rows of made-up joints as the crew would, and compares them with the plain model.
import ../rules/joint { Fitting }
import ../rules/model { Fastener, verdict_on }
import ../rules/release { Releases, sheet_for }
import ../rules/samples { numbers_in }
import ../rules/workshop { made_up }

fn in_mm(tenths: Int) -> Text {
  if tenths % 10 == 0 { "{tenths / 10}" } else { "{tenths / 10}.{tenths % 10}" }
}

fn size_of(bolt: Fastener) -> Text { "M{in_mm(bolt.size.diameter.units)}" }

fn expected_row(bolt: Fastener, joint: Joint) -> ScheduleRow {
  Fitting { nut_side, head_washers, nut_washers } = bolt.fitting
  plates = joint.plates.filter(plate => bolt.plates.has(plate.id))
  ScheduleRow {
    marks: "",
    count: 0,
    bolt: size_of(bolt)
      + if bolt.length == 0 { ", none in stock" } else { " × {in_mm(bolt.length)}" },
    through: plates.map(plate => "{plate.name} ({in_mm(plate.thickness.units)})").join(" + "),
    grip: in_mm(bolt.grip),
    head_washers,
    nut_washers: nut_washers + bolt.packing,
    nut_side: if nut_side == :near { "Near side" } else { "Far side" },
  }
}

test "the schedule has each bolt once, as the model has it" (seed: Int) {
  (joint, shop) = made_up(seed)
  expected = verdict_on(joint, shop) else return
  var listed = List<(Int, ScheduleRow)>()
  for row in schedule(sheet_for(joint, shop, Releases {}, []).review.bolts, joint) {
    expect row.count == numbers_in(row.marks).size
    for number in numbers_in(row.marks) {
      listed.push((number, ScheduleRow { ..row, marks: "", count: 0 }))
    }
  }

  expect listed.sorted_by(it => it.0)
    == List.filled_by(expected.bolts.size, i => (i + 1, expected_row(expected.bolts[i], joint)))
}

test "the bag list has just what the model's bolts take, and its spares apart" (seed: Int) {
  (joint, shop) = made_up(seed)
  expected = verdict_on(joint, shop) else return
  (grade, nuts) = if joint.grade == :g8_8 { ("8.8", "8") } else { ("10.9", "10") }

  // Each piece goes in a heap of its kind, and a bolt is tagged with its hole's number.
  var heaps = Map<Text, Int>(), tags = Map<Text, List<Int>>()
  for i, bolt in expected.bolts {
    if bolt.length > 0 {
      name = "Bolt {size_of(bolt)} × {in_mm(bolt.length)}, grade {grade}"
      heaps.get_or_insert(name, 0) += 1
      tags.get_or_insert(name, []).push(i + 1)
    }

    heaps.get_or_insert("Nut {size_of(bolt)}, grade {nuts}", 0) += 1
    for _ in 0..bolt.fitting.head_washers + bolt.fitting.nut_washers + bolt.packing {
      heaps.get_or_insert("Washer {size_of(bolt)}", 0) += 1
    }
  }

  sheet = sheet_for(joint, shop, Releases {}, [])
  needed = bag_rows(sheet.bag.needed, sheet.review.bolts, joint)
  expect needed.map(row => (row.item, row.count, numbers_in(row.marks))).sorted()
    == heaps.map((name, count) => (name, count, tags.get(name) else List<Int>())).sorted()

  // A nut and a washer are laid beside each spare bolt, and then the washers are made up to their
  // share.
  var laid_out = Map<Text, Int>()
  for name, count in heaps {
    if not name.starts_with("Bolt") { continue }
    size = name.words().list()[1]
    for _ in 0..(count * shop.spare_percent + 99) / 100 {
      laid_out.get_or_insert(name, 0) += 1
      laid_out.get_or_insert("Nut {size}, grade {nuts}", 0) += 1
      if heaps.has("Washer {size}") { laid_out.get_or_insert("Washer {size}", 0) += 1 }
    }
  }

  for name, count in heaps {
    while name.starts_with("Washer")
        and (laid_out.get(name) else 0) * 100 < count * shop.spare_percent {
      laid_out.get_or_insert(name, 0) += 1
    }
  }

  expect bag_rows(sheet.bag.spares, [], joint).map(row => (row.item, row.count)).sorted()
    == laid_out.map((name, count) => (name, count)).sorted()
}
