// Notes each applicant's offer on their bids, which is where the reports find it.
import ./bars { is_refused, is_tried }
import ./bids { Bids, Candidate, are_grouped, first_offer }

// None of the applicant's earlier bids is their offer.
pub spec fn is_reached(bids: Bids, number: Int) -> Bool {
  decreases number

  not bids.follows(number) or (not bids.bid(number - 1).is_offer() and is_reached(bids, number - 1))
}

// Each bid has the course of the first from it on that's an offer, or `course_count` if none is.
pub spec fn are_passed_back(bids: Bids, course_count: Int) -> Bool {
  opaque

  every number in 0..1 << 32 {
    bid = bids.bid(number)
    if bids.has(number) and not bid.is_offer() {
      bid.offer == if bids.follows(number + 1) { bids.bid(number + 1).offer } else { course_count }
    }
  }
}

// The bids are as they were, and those that the bars don't refuse are marked as offers.
pub spec fn are_noted(noted: Bids, bids: Bids, bars: [Candidate]) -> Bool {
  noted.differ_only_in_offers(bids) and every number in 0..1 << 32 {
    if bids.has(number) {
      noted.bid(number).is_offer() == not is_refused(bids, bars, number)
        and is_reached(noted, number) == is_tried(bids, bars, number)
    }
  }
}

pub fn note(take bids: Bids, bars: [Candidate]) -> Bids {
  proved require bids.are_for_courses_below(bars.size)
  proved require every list in bids.sections { are_grouped(list.items) }
  claim are_noted(result, bids, bars) and are_passed_back(result, bars.size)

  spec before = bids
  noted = bids.with_offers(bars)
  prove every number in 0..1 << 32 {
    if before.has(number) {
      noted.bid(number).offer == offer_from(before, bars, number)
        and noted.bid(number).is_offer() == not is_refused(before, bars, number)
    }
  } by {
    noted.match_apart_from_offers(before, number)
    notes_offer_from(before, bars, before.section_of(number), before.position_of(number))
    refusal_stands(
      before,
      bars,
      before.section_of(number),
      before.position_of(number),
      before.position_of(number),
    )
  }

  prove every number in 0..=1 << 32 {
    noted.has(number) == before.has(number) and noted.follows(number) == before.follows(number)
  } by {
    noted.match_apart_from_offers(before, number)
  }

  noted
}

spec fn offer_from(bids: Bids, bars: [Candidate], number: Int) -> Int {
  decreases (1 << 32) - number

  if not is_refused(bids, bars, number) { return bids.bid(number).course }
  if bids.follows(number + 1) { offer_from(bids, bars, number + 1) } else { bars.size }
}

proof fn notes_offer_from(bids: Bids, bars: [Candidate], section: Int, at: Int) {
  require 0 <= section < bids.sections.size

  spec items = bids.sections[section].items

  require 0 <= at < items.size
  decreases items.size - at

  claim first_offer(items, bids.first_numbers[section], bars, at)
    == offer_from(bids, bars, bids.number_at(section, at))

  if at + 1 < items.size { notes_offer_from(bids, bars, section, at + 1) }
}

// A course that refuses an applicant's bid would refuse any later one of theirs too.
proof fn refusal_stands(bids: Bids, bars: [Candidate], section: Int, at: Int, later: Int) {
  require 0 <= section < bids.sections.size, bids.are_for_courses_below(bars.size)

  spec items = bids.sections[section].items

  require 0 <= at <= later < items.size,
    are_grouped(items),
    items[at].applicant == items[later].applicant
  decreases items.size - later

  claim if is_refused(bids, bars, bids.number_at(section, at)) {
    offer_from(bids, bars, bids.number_at(section, later)) != items[at].course
  }

  next = bids.number_at(section, later) + 1
  if bids.follows(next) { refusal_stands(bids, bars, section, at, later + 1) }
}
