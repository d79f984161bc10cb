// Edits to a joint as the page makes them, for the tests of a bolt's own washers and direction.
import ./bolts { Bolt }
import ./drilling { drill_for }
import ./editing { add_twin }
import ./joint { Fitting, Joint, Pattern, Plate }
import ./review { Review }
import ./samples { reviewed }
import ./tracking { edited, set_fitting }

pub fn change(edit joint: Joint, make_change: fn(edit Joint)) { joint = edited(joint, make_change) }

pub fn change_plate(edit joint: Joint, id: Int, make_change: fn(edit Plate)) {
  change(edit joint, it => if edit it.plate(id) is some(plate) { make_change(edit plate) })
}

// Changes the plate's first pattern, if it has one.
pub fn change_pattern(edit joint: Joint, id: Int, make_change: fn(edit Pattern)) {
  change_plate(edit joint, id, plate => {
    if edit plate.patterns.first() is some(pattern) { make_change(edit pattern) }
  })
}

pub fn give(edit joint: Joint, number: Int, fitting: Fitting) {
  bolt = reviewed(joint).bolts[number - 1]
  change(edit joint, it => set_fitting(edit it, bolt, fitting))
}

pub fn drill(edit joint: Joint, id: Int) {
  bolts = reviewed(joint).bolts
  change(edit joint, it => drill_for(edit it, id, bolts))
}

pub fn twin(edit joint: Joint, id: Int) { change(edit joint, it => add_twin(edit it, id)) }

// The page asks the detailer which washers and direction the bolt should have.
pub fn is_asked_about(bolt: Bolt, checked: Review) -> Bool {
  checked.findings.any(
    it => it.bolt == bolt.number and it.fault is :fittings_differ | :fitting_in_doubt
  )
}

pub fn has_question(checked: Review) -> Bool {
  checked.bolts.any(bolt => is_asked_about(bolt, checked))
}
