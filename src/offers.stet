// Notes each applicant's offer on their bids, which is where the reports find it.
part proofs/offers

import ./bars { is_refused, is_tried }
import ./bids { Bids, Candidate, are_grouped, first_offer }

// None of the applicant's earlier bids is their offer.
pub spec fn is_reached(bids: Bids, number: Int) -> Bool {
  decreases number

  not bids.follows(number) or (not bids.bid(number - 1).is_offer() and is_reached(bids, number - 1))
}

// Each bid has the course of the first from it on that's an offer, or `course_count` if none is.
pub spec fn are_passed_back(bids: Bids, course_count: Int) -> Bool {
  opaque

  every number in 0..1 << 32 {
    bid = bids.bid(number)
    if bids.has(number) and not bid.is_offer() {
      bid.offer == if bids.follows(number + 1) { bids.bid(number + 1).offer } else { course_count }
    }
  }
}

// The bids are as they were, and those that the bars don't refuse are marked as offers.
pub spec fn are_noted(noted: Bids, bids: Bids, bars: [Candidate]) -> Bool {
  noted.differ_only_in_offers(bids) and every number in 0..1 << 32 {
    if bids.has(number) {
      noted.bid(number).is_offer() == not is_refused(bids, bars, number)
        and is_reached(noted, number) == is_tried(bids, bars, number)
    }
  }
}

pub fn note(take bids: Bids, bars: [Candidate]) -> Bids {
  proved require bids.are_for_courses_below(bars.size)
  proved require every list in bids.sections { are_grouped(list.items) }
  claim are_noted(result, bids, bars) and are_passed_back(result, bars.size)

  spec before = bids
  noted = bids.with_offers(bars)
  prove every number in 0..1 << 32 {
    if before.has(number) {
      noted.bid(number).offer == offer_from(before, bars, number)
        and noted.bid(number).is_offer() == not is_refused(before, bars, number)
    }
  } by {
    noted.match_apart_from_offers(before, number)
    notes_offer_from(before, bars, before.section_of(number), before.position_of(number))
    refusal_stands(
      before,
      bars,
      before.section_of(number),
      before.position_of(number),
      before.position_of(number),
    )
  }

  prove every number in 0..=1 << 32 {
    noted.has(number) == before.has(number) and noted.follows(number) == before.follows(number)
  } by {
    noted.match_apart_from_offers(before, number)
  }

  noted
}
