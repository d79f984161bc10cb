// The joint on the desk, and what's selected in it.
import ./rules/bolts { Bolt }
import ./rules/examples
import ./rules/geometry { Point, distance }
import ./rules/issues { issues_of }
import ./rules/joint { base_id }
import ./rules/release { Releases, sheet_for }
import ./rules/shop { typical_shop }

pub live joint = examples.truss_node("N4")
pub live shop = typical_shop()
pub live sheet = sheet_for(@joint, @shop, Releases {})
pub live review = @sheet.review
pub live issues = issues_of(@review.findings)

// The id of the plate or the obstruction that's selected.
pub var part = base_id

// A bolt is remembered by where it is, since an edit can renumber the bolts.
var bolt_place: Point? = none

// Until one is chosen, this is the first bolt that has a fault.
pub live bolt: Bolt? = match @bolt_place {
  some(place) => @review.bolts.min_by(it => distance(it.at, place))
  none => @review.bolts.min_by(it => not @review.is_faulty(it))
}

pub fn select_part(id: Int) { @part = id }

pub fn select_bolt(number: Int) {
  @bolt_place = @review.bolts.first_where(it => it.number == number)?.at
}
