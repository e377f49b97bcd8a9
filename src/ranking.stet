// Ranks everyone who tried each course. Those it admits come first, and the rest are waiting.
import parallel
import ./bids { BidList, BidNumber, Bids, Candidate, number_of, score_of }
import ./piles { Piles }

// Returns each course's bids, from the highest ranked down. The bids have to have their offers.
pub fn rank(bids: Bids, course_count: Size) -> List<List<BidNumber>> {
  tries = parallel.filled_by(bids.sections.size, section => {
    list = bids.sections[section]
    Piles(list, bids.first_numbers[section], course_count, tried_bids(list))
  })

  parallel.filled_by(course_count, course => rank_course(tries.map(piles => piles.of(course))))
}

// Each applicant tried their bids as far as their offer.
fn tried_bids(list: BidList) -> List<u32> {
  var found = List<u32>.filled(list.size(), 0), count: Size = 0, is_free = true
  for at in 0..list.size() {
    bid = list.get(at)
    is_tried = is_free | bid.is_first
    is_free = is_tried & (not bid.is_offer())
    found[count] = u32(at)
    count += Int(is_tried)
  }

  found.truncate(count)
  found
}

// The piles are in the order of the file, so counting each score is enough to sort them, unless the
// scores are spread too widely.
fn rank_course(piles: [[Candidate]]) -> List<BidNumber> {
  var count = 0, best = Candidate.max_value(), worst: Candidate = 0
  for pile in piles {
    count += pile.size
    for each in pile { (best, worst) = (min(best, each), max(worst, each)) }
  }

  top = score_of(best)
  if count == 0 or top - score_of(worst) > 16 * count {
    return piles.flat_map(pile => pile.list()).sorted().map(number_of)
  }

  var starts = List<u32>.filled(top - score_of(worst) + 2, 0)
  for pile in piles {
    for each in pile { starts[top - score_of(each) + 1] += 1 }
  }

  for at in 1..starts.size { starts[at] += starts[at - 1] }

  var ranked = List<BidNumber>.filled(count, 0)
  for pile in piles {
    for each in pile {
      edit start = starts[top - score_of(each)]
      ranked[start] = number_of(each)
      start += 1
    }
  }

  ranked
}
