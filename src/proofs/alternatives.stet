// Why running counts over a tile's bids say who has an offer.
part of alternatives

// The next tile starts at this row, or at the end if there are fewer rows.
spec fn Lists.are_up_to(self, row: Int, labels: Labels, bids: [Bid]) -> Bool {
  labels.starts.get(min(row, labels.count)) == @labels[lanes]
    and @next_bid <= bids.size
    and every at, bid in bids { (at < @next_bid) == (bid.applicant < @labels[lanes]) }
}

proof fn labels_ascend(labels: Labels) {
  claim every at, label in labels.starts {
    every earlier in 0..at { labels.starts[earlier] < label }
  }
}

spec fn has_offer_in(bids: [Bid], start: Int, end: Int, applicant: Int) -> Bool {
  require 0 <= start, end <= bids.size
  decreases end - start
  claim result == any at in start..end { bids[at].applicant == applicant and bids[at].is_offer() }

  start < end
    and (has_offer_in(bids, start, end - 1, applicant)
      or (bids[end - 1].applicant == applicant and bids[end - 1].is_offer()))
}

// The bids in `start..end` are by `count` bidders, and the count of offers goes up at each who has
// one.
spec fn are_counted(
  bidders: [Int; lanes + 2],
  offer_counts: [Int; lanes + 2],
  count: Int,
  bids: [Bid],
  start: Int,
  end: Int,
) -> Bool {
  0 <= start <= end <= bids.size
    and 0 <= count < lanes + 2
    and (if start == end {
      count == 0
    } else {
      count > 0 and bidders[count] == bids[end - 1].applicant
    })
    and (every unused in count + 1..lanes + 2 { bidders[unused] == -1 })
    and (every each in 1..count { bidders[each] < bidders[count] })
    and (every at in start..end {
      any each in 1..=count { bidders[each] == bids[at].applicant }
    })
    and every each in 1..=count {
      offer_counts[each - 1] <= offer_counts[each]
        and (offer_counts[each - 1] < offer_counts[each])
          == has_offer_in(bids, start, end, bidders[each])
    }
}
