// Why a bid is marked as an offer just if its course doesn't refuse it.
part of offers

spec fn offer_from(bids: Bids, bars: [Candidate], number: Int) -> Int {
  decreases (1 << 32) - number

  if not is_refused(bids, bars, number) { return bids.bid(number).course }
  if bids.follows(number + 1) { offer_from(bids, bars, number + 1) } else { bars.size }
}

proof fn notes_offer_from(bids: Bids, bars: [Candidate], section: Int, at: Int) {
  require 0 <= section < bids.sections.size

  spec items = bids.sections[section].items

  require 0 <= at < items.size
  decreases items.size - at

  claim first_offer(items, bids.first_numbers[section], bars, at)
    == offer_from(bids, bars, bids.number_at(section, at))

  if at + 1 < items.size { notes_offer_from(bids, bars, section, at + 1) }
}

// A course that refuses an applicant's bid would refuse any later one of theirs too.
proof fn refusal_stands(bids: Bids, bars: [Candidate], section: Int, at: Int, later: Int) {
  require 0 <= section < bids.sections.size, bids.are_for_courses_below(bars.size)

  spec items = bids.sections[section].items

  require 0 <= at <= later < items.size,
    are_grouped(items),
    items[at].applicant == items[later].applicant
  decreases items.size - later

  claim if is_refused(bids, bars, bids.number_at(section, at)) {
    offer_from(bids, bars, bids.number_at(section, later)) != items[at].course
  }

  next = bids.number_at(section, later) + 1
  if bids.follows(next) { refusal_stands(bids, bars, section, at, later + 1) }
}
