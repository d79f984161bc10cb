// Releasing a joint. A release is for the very joint that was checked, and for what its papers
// said, so a change to the joint takes the stamp off, and so does one to the tables that reaches
// those.
import json { Json }
import time
import ./bag { Bag, bolt_count, count_of, has_its_spares, is_tidy, matches, pack }
import ./bolts { Bolt, find_bolts }
import ./entered { is_true_to }
import ./joint { Joint, Name }
import ./promises {
  are_at_one_length, can_be_assembled, has_best_length, has_true_grip, is_one_piece,
}
import ./review { Finding, Review, review }
import ./shop { Shop }

pub data Signature { by: Name, on: time.Date }
pub Signature is Json

pub data Checked { joint: Joint, shop: Shop }
pub Checked is Json

// A joint's releases. Revision 1 has the first signature, and `latest` is what the last one signed.
pub data Releases { signatures: List<Signature> = [], latest: Checked? = none }
pub Releases is Json

pub type Status = held | ready | released

pub data Sheet { review: Review, bag: Bag, status: Status }

// The tolerance, the share of spares and the hole clearance of each of the bolts' sizes are as they
// were.
spec fn has_same_figures(then: Shop, today: Shop, bolts: [Bolt]) -> Bool {
  then.tolerance == today.tolerance
    and then.spare_percent == today.spare_percent
    and every bolt in bolts {
      then.table_for(bolt.size).clearance == today.table_for(bolt.size).clearance
    }
}

// Every sheet comes from here. The joint is checked afresh, even if it has a release, since that
// may have come from a file. `namesakes` has the latest revision of each other joint with its mark.
pub fn sheet_for(joint: Joint, shop: Shop, releases: Releases, namesakes: [Int]) -> Sheet {
  claim is_true_to(result.review, joint)
  claim every bolt in result.review.bolts { has_true_grip(bolt, joint) }

  // `ticking_gives_the_longest` says what the lengths are otherwise.
  claim if not joint.has_one_length {
    every bolt in result.review.bolts { has_best_length(bolt, shop) }
  }

  claim if result.status != :held {
    can_be_assembled(joint, result.review.bolts, result.review.solids, shop)
  }

  claim if result.status != :held { is_one_piece(joint, result.review.bolts) }
  claim if joint.mark.is_blank() or not namesakes.is_empty() { result.status == :held }
  claim (result.status == :held) == not result.review.is_clear()

  claim (result.status == :released)
    == (result.review.is_clear()
      and releases.signatures.last() is some(last)
      and not last.by.is_blank()
      and releases.latest is some(signed)
      and signed.joint == joint
      and result.review.bolts == find_bolts(result.review.layers, joint, signed.shop)
      and has_same_figures(signed.shop, shop, result.review.bolts))

  // A stamped joint has the very bolts, washers and bag list that were on the papers that were
  // signed.
  claim if result.status == :released
      and releases.latest is some(signed)
      and review(signed.joint, signed.shop) returns then {
    result.review.bolts == then.bolts
      and result.bag == pack(then.bolts, signed.joint.grade, signed.shop.spare_percent)
  }

  claim matches(result.bag.needed, result.review.bolts, joint.grade)
  claim has_its_spares(result.bag.needed, result.bag.spares, shop.spare_percent)
  claim is_tidy(result.bag.needed)
  claim if result.status != :held { bolt_count(result.bag.needed) == result.review.bolts.size }

  var checked = review(joint, shop)
  if not namesakes.is_empty() and not joint.mark.is_blank() {
    checked.findings.push(Finding { fault: :shared_mark(releases.signatures.size, namesakes) })
  }

  bag = pack(checked.bolts, joint.grade, shop.spare_percent)
  is_signed = releases.latest is some(signed)
    and signed.joint == joint
    and (signed.shop == shop or gives_the_same(signed.shop, shop, joint, checked))
    and releases.signatures.last() is some(last)
    and not last.by.is_blank()
  status: Status = if not checked.is_clear() {
    :held
  } else if is_signed {
    :released
  } else {
    :ready
  }

  Sheet { review: checked, bag, status }
}

// Compares a joint's sheets with and without one length for each size.
pub proof fn ticking_gives_the_longest(
  joint: Joint,
  shop: Shop,
  releases: Releases,
  namesakes: [Int],
  ticked: Sheet,
  unticked: Sheet,
) {
  require ticked == sheet_for(Joint { ..joint, has_one_length: true }, shop, releases, namesakes)
  require unticked == sheet_for(Joint { ..joint, has_one_length: false }, shop, releases, namesakes)
  claim are_at_one_length(ticked.review.bolts, unticked.review.bolts, shop)

  // No bolt gets shorter or loses its length, and its panel gives the one that it has gone up from.
  claim every i, bolt in unticked.review.bolts {
    if bolt.choice is some(before) {
      ticked.review.bolts[i].choice is some(after)
        and after.length >= before.length
        and ticked.review.bolts[i].gone_up_from(shop)
          == if after.length > before.length { some(before.length) } else { none }
    }
  }

  // The crew never finds two lengths of one size in the bag.
  claim every a in ticked.bag.needed {
    every b in ticked.bag.needed {
      if a.item is :bolt(size, length, _) and b.item is :bolt(other_size, other_length, _) {
        size != other_size or length == other_length
      }
    }
  }

  // Without the tick, no bolt is said to have gone up, or holds the joint for being too long.
  claim every bolt in unticked.review.bolts {
    bolt.gone_up_from(shop) is none and not bolt.is_too_long(shop)
  }

  prove every line in ticked.bag.needed {
    if line.item is :bolt(size, length, _) {
      any bolt in ticked.review.bolts { bolt.size == size and bolt.choice?.length == length }
    }
  } by {
    prove count_of(ticked.bag.needed, line.item) > 0
  }
}

// `checked` is the joint's review under today's tables.
fn gives_the_same(then: Shop, today: Shop, joint: Joint, checked: Review) -> Bool {
  claim result
    == (has_same_figures(then, today, checked.bolts)
      and find_bolts(checked.layers, joint, then) == checked.bolts)

  then.tolerance == today.tolerance
    and then.spare_percent == today.spare_percent
    and checked.bolts.all(
      bolt => then.table_for(bolt.size).clearance == today.table_for(bolt.size).clearance
    )
    and find_bolts(checked.layers, joint, then) == checked.bolts
}

// Returns false, and changes nothing, if the joint is held or is already released as it stands, or
// if the signature has no name.
pub fn Releases.sign(
  edit self,
  joint: Joint,
  shop: Shop,
  namesakes: [Int],
  signature: Signature,
) -> Bool {
  claim result
    == (sheet_for(joint, shop, old self, namesakes).status == :ready
      and not signature.by.is_blank())
  claim if result {
    @signatures == old @signatures + [signature] and @latest == Checked { joint, shop }
  } else {
    identical(self, old self)
  }

  claim if result { sheet_for(joint, shop, self, namesakes).status == :released }

  if signature.by.is_blank() or sheet_for(joint, shop, self, namesakes).status != :ready {
    return false
  }

  @signatures.push(signature)
  @latest = Checked { joint, shop }
  true
}
