// Releasing a joint. A release is for the very joint and tables that were checked, so a change to
// either takes the stamp off the sheet.
import json { Json }
import time
import ./bag { Bag, bolt_count, has_its_spares, is_tidy, matches, pack }
import ./entered { is_true_to }
import ./joint { Joint, Name }
import ./promises { can_be_assembled, has_best_length, has_true_grip, is_one_piece }
import ./review { Finding, Review, review }
import ./shop { Shop }

pub data Signature { by: Name, on: time.Date }
pub Signature is Json

pub data Checked { joint: Joint, shop: Shop }
pub Checked is Json

// A joint's releases. Revision 1 has the first signature, and `latest` is what the last one signed.
pub data Releases { signatures: List<Signature> = [], latest: Checked? = none }
pub Releases is Json

pub type Status = held | ready | released

pub data Sheet { review: Review, bag: Bag, status: Status }

// Every sheet comes from here. The joint is checked afresh, even if it has a release, since that
// may have come from a file. `namesakes` has the latest revision of each other joint with its mark.
pub fn sheet_for(joint: Joint, shop: Shop, releases: Releases, namesakes: [Int]) -> Sheet {
  claim is_true_to(result.review, joint)
  claim every bolt in result.review.bolts {
    has_true_grip(bolt, joint) and has_best_length(bolt, shop)
  }

  claim if result.status != :held {
    can_be_assembled(joint, result.review.bolts, result.review.solids, shop)
  }

  claim if result.status != :held { is_one_piece(joint, result.review.bolts) }
  claim if joint.mark.is_blank() or not namesakes.is_empty() { result.status == :held }
  claim (result.status == :held) == not result.review.is_clear()
  claim (result.status == :released)
    == (result.review.is_clear()
      and releases.signatures.last() is some(last)
      and not last.by.is_blank()
      and releases.latest == Checked { joint, shop })
  claim matches(result.bag.needed, result.review.bolts, joint.grade)
  claim has_its_spares(result.bag.needed, result.bag.spares, shop.spare_percent)
  claim is_tidy(result.bag.needed)
  claim if result.status != :held { bolt_count(result.bag.needed) == result.review.bolts.size }

  var checked = review(joint, shop)
  if not namesakes.is_empty() and not joint.mark.is_blank() {
    checked.findings.push(Finding { fault: :shared_mark(releases.signatures.size, namesakes) })
  }

  bag = pack(checked.bolts, joint.grade, shop.spare_percent)
  is_signed = releases.latest == Checked { joint, shop }
    and releases.signatures.last() is some(last)
    and not last.by.is_blank()
  status: Status = if not checked.is_clear() {
    :held
  } else if is_signed {
    :released
  } else {
    :ready
  }

  Sheet { review: checked, bag, status }
}

// Returns false, and changes nothing, if the joint is held or is already released as it stands, or
// if the signature has no name.
pub fn Releases.sign(
  edit self,
  joint: Joint,
  shop: Shop,
  namesakes: [Int],
  signature: Signature,
) -> Bool {
  claim result
    == (sheet_for(joint, shop, old self, namesakes).status == :ready
      and not signature.by.is_blank())
  claim if result {
    @signatures == old @signatures + [signature] and @latest == Checked { joint, shop }
  } else {
    identical(self, old self)
  }

  claim if result { sheet_for(joint, shop, self, namesakes).status == :released }

  if signature.by.is_blank() or sheet_for(joint, shop, self, namesakes).status != :ready {
    return false
  }

  @signatures.push(signature)
  @latest = Checked { joint, shop }
  true
}
