// Ranks everyone who tried each course. Those it admits come first, and the rest are waiting.
import parallel
import ./bids { BidNumber, Bids, Candidate, number_of, score_of }
import ./piles { Piles }

// Returns each course's bids, from the highest ranked down.
pub fn rank(bids: Bids, bars: [Candidate]) -> List<List<BidNumber>> {
  tries = parallel.filled_by(bids.sections.size, section => {
    var is_free = true
    Piles(
      bids.sections[section],
      bids.first_numbers[section],
      bars.size,
      (is_first, course, tried) => {
        is_tried = is_free | is_first
        is_free = is_tried & (tried >= bars[course])
        is_tried
      },
    )
  })

  parallel.filled_by(bars.size, course => rank_course(tries.map(piles => piles.of(course))))
}

// The piles are in the order of the file, so counting each score is enough to sort them, unless the
// scores are spread too widely.
fn rank_course(piles: [[Candidate]]) -> List<BidNumber> {
  var count = 0, best = Candidate.max_value(), worst: Candidate = 0
  for pile in piles {
    count += pile.size
    for each in pile { (best, worst) = (min(best, each), max(worst, each)) }
  }

  top = score_of(best)
  if count == 0 or top - score_of(worst) > 16 * count {
    return piles.flat_map(pile => pile.list()).sorted().map(number_of)
  }

  var starts = List<u32>.filled(top - score_of(worst) + 2, 0)
  for pile in piles {
    for each in pile { starts[top - score_of(each) + 1] += 1 }
  }

  for at in 1..starts.size { starts[at] += starts[at - 1] }

  var ranked = List<BidNumber>.filled(count, 0)
  for pile in piles {
    for each in pile {
      edit start = starts[top - score_of(each)]
      ranked[start] = number_of(each)
      start += 1
    }
  }

  ranked
}
