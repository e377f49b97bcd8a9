// Turns the choices that stand into bids, leaving out those that the applicant doesn't qualify for.
part proofs/rebidding

import ./bids { Bid, BidList, BidNumber, Bids, are_grouped, differ_only_in_offers }
import ./history { History, Round }
import ./labels { Label, Location, are_ascending }
import ./merits { Merits }

// Whose bid this is, as a position in the applicants file, or -1 if it's nobody's. Here and below,
// `locations` and `histories` have an item for each applicant.
pub spec fn owner(bids: Bids, locations: [Location], number: Int) -> Int {
  applicant_at(locations, bids.section_of(number), bids.bid(number).applicant)
}

// The bid is for a choice that stands, and has its number, course and score.
pub spec fn is_bid_of(bid: Bid, history: History) -> Bool {
  history.stands(bid.choice)
    and history.choices[bid.choice].course == bid.course
    and history.choices[bid.choice].score == bid.score
    and bid.is_accepted == (history.status is :accepted)
}

pub spec fn needs_bid(history: History, choice: Int) -> Bool {
  history.stands(choice) and history.choices[choice].score is not none
}

// The bids are just the choices that stand and that their applicants qualify for.
pub spec fn are_bids_of(bids: Bids, histories: [History], locations: [Location]) -> Bool {
  opaque

  (every number: BidNumber {
    if bids.has(number) {
      histories.get(owner(bids, locations, number)) is some(history)
        and is_bid_of(bids.bid(number), history)
    }
  })
    and every at, history in histories {
      every choice in 0..history.choices.size {
        if needs_bid(history, choice) { number_for(bids, locations, at, choice) >= 0 }
      }
    }
}

// The round in which a bid's choice was made.
pub spec fn round_of(bids: Bids, histories: [History], locations: [Location], number: Int) -> Int {
  history = histories.get(owner(bids, locations, number)) else return 0
  history.choices.get(bids.bid(number).choice)?.round else 0
}

// Merits go by round and then by score, and numbers by applicant and then by choice.
pub spec fn are_in_order(bids: Bids, histories: [History], locations: [Location]) -> Bool {
  opaque

  every a: BidNumber {
    every b: BidNumber {
      if bids.has(a) and bids.has(b) { is_in_order(bids, histories, locations, a, b) }
    }
  }
}

pub spec fn is_in_order(
  bids: Bids,
  histories: [History],
  locations: [Location],
  a: Int,
  b: Int,
) -> Bool {
  (first, second) = (bids.bid(a), bids.bid(b))
  is_higher = (round_of(bids, histories, locations, a), -first.score)
    < (round_of(bids, histories, locations, b), -second.score)
  is_earlier =
    (owner(bids, locations, a), first.choice) < (owner(bids, locations, b), second.choice)
  (first.merit > second.merit) == is_higher and (a < b) == is_earlier
}

// Returns a list for each section. `lists_are_right` says what they are once they're numbered.
pub fn bid_lists(
  histories: [History],
  locations: [Location],
  section_count: Size,
  merits: Merits,
) -> List<BidList> {
  require histories.size == locations.size
  proved require are_ascending(locations)
  proved require every history in histories {
    every choice in history.choices { merits.cover(choice) }
  }

  claim result.size == section_count and are_lists_of(result, histories, locations, merits)
  claim every list in result { are_grouped(list.items) }

  var lists = List.filled(section_count, BidList())
  for at, location in locations {
    invariant every section, list in lists {
      is_list_of(list.items, section, histories, locations, merits, at)
    }

    spec before = lists
    add_bids(histories[at], location.label, merits, edit lists[location.section])
    prove every section, list in lists {
      is_list_of(list.items, section, histories, locations, merits, at + 1)
    } by {
      list_grows(before[section].items, list.items, section, histories, locations, merits, at)
    }
  }

  lists
}

fn add_bids(history: History, applicant: Label, merits: Merits, edit list: BidList) {
  proved require every choice in history.choices { merits.cover(choice) }
  claim are_added(list.items, old list.items, history, applicant, merits, history.choices.size)

  first = list.size()
  for at, choice in history.choices {
    if choice.is_given_up { continue }
    score = choice.score else continue
    list.push(Bid {
      applicant,
      is_first: list.size() == first,
      is_accepted: history.status is :accepted,
      choice: u32(at),
      course: u32(choice.course),
      score,
      merit: merits.of(choice.round, score),
    })
  }
}
