// Ranks everyone who tried each course. Those it admits come first, and the rest are waiting.
part proofs/ranking

import parallel
import ./bids { BidNumber, Bids, Candidate, number_of, merit_of }
import ./offers { is_reached }
import ./piles { Piles, count_in_pile, pile_of }

// These are just the course's bids that were reached, from the highest ranked down.
pub spec fn is_ranking(numbers: [BidNumber], bids: Bids, course: Int) -> Bool {
  opaque

  (every number: BidNumber { numbers.has(number) == is_in_line(bids, course, number) })
    and every at, number in numbers {
      every earlier in 0..at {
        bids.candidate_of(numbers[earlier]) < bids.candidate_of(number)
      }
    }
}

pub spec fn is_in_line(bids: Bids, course: Int, number: Int) -> Bool {
  bids.has(number) and bids.bid(number).course == course and is_reached(bids, number)
}

// Returns each course's bids, from the highest ranked down. The bids have to have their offers.
pub fn rank(bids: Bids, course_count: Size) -> List<List<BidNumber>> {
  claim result.size == course_count
  claim every course, numbers in result { is_ranking(numbers, bids, course) }

  tries = parallel.filled_by(bids.sections.size, section => piles_of(bids, section, course_count))
  source: ProofOnly<Bids> = proof_only(bids)
  parallel.filled_by(course_count, course => rank_course(tries, course, source))
}

fn piles_of(bids: Bids, section: Size, course_count: Size) -> Piles {
  claim result.by_course.size == course_count
  claim every course, pile in result.by_course { is_line(pile, bids, course, section, section + 1) }

  tried = tried_bids(bids, section)
  found = Piles(bids.sections[section], bids.first_numbers[section], course_count, tried)
  prove every course, pile in found.by_course {
    is_line(pile, bids, course, section, section + 1)
  } by {
    pile_is_line(bids, section, tried, course)
  }

  found
}

// Each applicant tried their bids as far as their offer.
fn tried_bids(bids: Bids, section: Size) -> List<u32> {
  claim section < bids.sections.size
    and are_reached(result, bids, section, bids.sections[section].items.size)

  list = bids.sections[section]
  var found = List<u32>.filled(list.size(), 0), count: Size = 0, is_free = true
  for at in 0..list.size() {
    invariant count <= at and are_reached(found[..count], bids, section, at)
    invariant is_free
      == (at == 0
        or (is_reached(bids, bids.number_at(section, at - 1))
          and not list.items[at - 1].is_offer()))

    spec before = found[..count]
    bid = list.get(at)
    is_tried = is_free | bid.is_first
    prove is_tried == is_reached(bids, bids.number_at(section, at))
    is_free = is_tried & (not bid.is_offer())
    found[count] = u32(at)
    count += Int(is_tried)
    prove found[..count] == if is_tried { before + [u32(at)] } else { before }
  }

  found.truncate(count)
  found
}

fn rank_course(tries: [Piles], course: Size, bids: ProofOnly<Bids>) -> List<BidNumber> {
  proved require every section, piles in tries {
    course < piles.by_course.size
      and is_line(piles.by_course[course], bids, course, section, section + 1)
  }

  claim if tries.size == bids.sections.size { is_ranking(result, bids, course) }

  own = tries.map(piles => piles.of(course))
  proof lines_join(own, bids, course)
  numbers = sorted_numbers(own)
  proof if tries.size == bids.sections.size { sorted_line_is_ranking(joined(own), bids, course) }
  numbers
}

// The piles are in the order of the file, so counting each merit is enough to sort them, unless the
// merits are spread too widely.
fn sorted_numbers(piles: [[Candidate]]) -> List<BidNumber> {
  proved require are_in_file_order(joined(piles))
  claim result == in_order(joined(piles)).map(each => number_of(each))

  var count = 0, best = Candidate.max_value(), worst: Candidate = 0
  for done, pile in piles {
    invariant count == joined(piles[..done]).size

    count += pile.size
    for each in pile { (best, worst) = (min(best, each), max(worst, each)) }
  }

  top = merit_of(best)
  if count == 0 or top - merit_of(worst) > 16 * count {
    return piles.flat_map(pile => pile.list()).sorted().map(number_of)
  }

  spec all = joined(piles)
  var starts = starts_by_merit(piles, top, top - merit_of(worst) + 2)
  var ranked = List<BidNumber>.filled(count, 0)
  spec var seen = 0
  for done, pile in piles {
    invariant seen == joined(piles[..done]).size and is_dealt(all, seen, top, starts, ranked)

    proof joined_around(piles, done)
    for at, each in pile {
      invariant seen == joined(piles[..done]).size + at and is_dealt(all, seen, top, starts, ranked)

      proof deals_one(all, seen, top, starts, ranked)
      edit start = starts[top - merit_of(each)]
      ranked[start] = number_of(each)
      start += 1
      spec seen += 1
    }
  }

  proof all_are_dealt(all, top, starts, ranked)
  ranked
}

// Returns how many candidates are above each merit, from `top` down.
fn starts_by_merit(piles: [[Candidate]], top: Int, size: Size) -> List<u32> {
  claim every gap, start in result { start == count_above(joined(piles), top - gap) }

  var starts = List<u32>.filled(size, 0)
  for done, pile in piles {
    invariant is_tally(starts, joined(piles[..done]), top)

    for at, each in pile {
      invariant is_tally(starts, joined(piles[..done]) + pile[..at], top)

      starts[top - merit_of(each) + 1] += 1
    }
  }

  spec tally = starts
  for at in 1..starts.size {
    invariant every gap, start in starts {
      start == if gap < at { count_above(joined(piles), top - gap) } else { Int(tally[gap]) }
    }

    starts[at] += starts[at - 1]
  }

  starts
}
