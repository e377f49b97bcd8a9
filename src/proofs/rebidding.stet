// Why adding one applicant's bids at a time gives just the right bids, in the right order.
part of rebidding

spec fn applicant_at(locations: [Location], section: Int, label: Int) -> Int {
  opaque

  claim -1 <= result < locations.size
  claim if result >= 0 {
    locations[result].section == section and locations[result].label == label
  }

  claim if are_ascending(locations) {
    every at, each in locations {
      if each.section == section and each.label == label { result == at }
    }
  }

  locations.find_where(each => each.section == section and each.label == label) else -1
}

// The number of this applicant's bid for this choice, or -1 if there's none.
pub spec fn number_for(bids: Bids, locations: [Location], applicant: Int, choice: Int) -> Int {
  opaque

  claim result == -1
    or (0 <= applicant < locations.size
      and bids.is_by(result, locations[applicant].section, locations[applicant].label)
      and bids.bid(result).choice == choice)

  location = locations.get(applicant) else return -1
  list = bids.sections.get(location.section) else return -1
  at = list.items.find_where(bid => bid.applicant == location.label and bid.choice == choice)
    else return -1
  bids.number_at(location.section, at)
}

spec fn is_rated_bid_of(bid: Bid, history: History, merits: Merits) -> Bool {
  is_bid_of(bid, history) and merits.give(history.choices[bid.choice].round, bid.score, bid.merit)
}

spec fn has_bid(items: [Bid], applicant: Int, choice: Int) -> Bool {
  any bid in items { bid.applicant == applicant and bid.choice == choice }
}

// After the earlier items come the bids for this applicant's first `count` choices.
spec fn are_added(
  items: [Bid],
  earlier: [Bid],
  history: History,
  applicant: Int,
  merits: Merits,
  count: Int,
) -> Bool {
  earlier.is_prefix_of(items)
    and (every at in earlier.size..items.size {
      bid = items[at]
      bid.applicant == applicant
        and bid.is_first == (at == earlier.size)
        and bid.choice < count
        and is_rated_bid_of(bid, history, merits)
        and every other in earlier.size..at { items[other].choice < bid.choice }
    })
    and every choice in 0..count {
      if needs_bid(history, choice) { has_bid(items, applicant, choice) }
    }
}

// These are the section's bids by the file's first `count` applicants.
spec fn is_list_of(
  items: [Bid],
  section: Int,
  histories: [History],
  locations: [Location],
  merits: Merits,
  count: Int,
) -> Bool {
  opaque

  claim if result { are_grouped(items) }

  count <= histories.size == locations.size
    and are_grouped(items)
    and (every bid in items {
      own = applicant_at(locations, section, bid.applicant)
      0 <= own < count and is_rated_bid_of(bid, histories[own], merits)
    })
    and (every at, bid in items {
      every other in 0..at {
        if items[other].applicant == bid.applicant { items[other].choice < bid.choice }
      }
    })
    and every own in 0..count {
      every choice in 0..histories[own].choices.size {
        if locations[own].section == section and needs_bid(histories[own], choice) {
          has_bid(items, locations[own].label, choice)
        }
      }
    }
}

pub spec fn are_lists_of(
  lists: [BidList],
  histories: [History],
  locations: [Location],
  merits: Merits,
) -> Bool {
  opaque

  histories.size == locations.size
    and (every location in locations { location.section < lists.size })
    and every section, list in lists {
      is_list_of(list.items, section, histories, locations, merits, locations.size)
    }
}

proof fn list_grows(
  earlier: [Bid],
  items: [Bid],
  section: Int,
  histories: [History],
  locations: [Location],
  merits: Merits,
  at: Int,
) {
  require 0 <= at < locations.size == histories.size, are_ascending(locations)
  require is_list_of(earlier, section, histories, locations, merits, at)
  require if section == locations[at].section {
    are_added(
      items,
      earlier,
      histories[at],
      locations[at].label,
      merits,
      histories[at].choices.size,
    )
  } else {
    items == earlier
  }

  claim is_list_of(items, section, histories, locations, merits, at + 1)
}

pub proof fn lists_are_right(
  bids: Bids,
  lists: [BidList],
  histories: [History],
  locations: [Location],
  merits: Merits,
) {
  require are_ascending(locations), are_lists_of(lists, histories, locations, merits)
  require are_numbered(bids, lists)
  claim are_bids_of(bids, histories, locations) and are_in_order(bids, histories, locations)

  prove every number: BidNumber {
    if bids.has(number) {
      histories.get(owner(bids, locations, number)) is some(history)
        and is_rated_bid_of(bids.bid(number), history, merits)
    }
  } by {
    bid_is_listed(bids, lists, number)
  }

  prove every at, history in histories {
    every choice in 0..history.choices.size {
      if needs_bid(history, choice) { number_for(bids, locations, at, choice) >= 0 }
    }
  } by {
    prove has_bid(lists[locations[at].section].items, locations[at].label, choice)
    prove has_bid(bids.sections[locations[at].section].items, locations[at].label, choice)
  }

  prove every a: BidNumber {
    every b: BidNumber {
      if bids.has(a) and bids.has(b) { is_in_order(bids, histories, locations, a, b) }
    }
  } by {
    bid_is_listed(bids, lists, a)
    bid_is_listed(bids, lists, b)
    bids.numbers_ascend(a, b)
    merits.go_by_round_and_score(
      Round(round_of(bids, histories, locations, a)),
      bids.bid(a),
      Round(round_of(bids, histories, locations, b)),
      bids.bid(b),
    )
  }
}

spec fn are_numbered(bids: Bids, lists: [BidList]) -> Bool {
  bids.sections.size == lists.size
    and every at, list in lists { differ_only_in_offers(bids.sections[at].items, list.items) }
}

proof fn bid_is_listed(bids: Bids, lists: [BidList], number: Int) {
  require bids.has(number), are_numbered(bids, lists)
  claim lists[bids.section_of(number)].items.get(bids.position_of(number)) is some(bid)
    and bids.bid(number) == Bid { ..bid, offer: bids.bid(number).offer }
}
