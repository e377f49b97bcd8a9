// Sorts some of one section's bids into a pile for each course.
import ./bids { Bid, BidList, BidNumber, Bids, Candidate, candidate, number_of }

pub type Piles {
  bounds: List<u32>,
  candidates: List<Candidate>,
  pub readonly by_course: ProofOnly<List<List<Candidate>>>,
}
  claim @bounds.size == @by_course.size + 1
  claim every course, pile in @by_course {
    is_at(pile, @candidates, @bounds[course], @bounds[course + 1])
  }

spec fn is_at(pile: [Candidate], candidates: [Candidate], start: Int, end: Int) -> Bool {
  0 <= start <= end <= candidates.size and candidates[start..end] == pile
}

pub fn Piles.empty() -> Piles {
  Piles { bounds: [0], candidates: [], by_course: proof_only([]) }
}

pub inline fn Piles.of(self, course: Size) -> [Candidate] {
  claim course < @by_course.size and result == @by_course[course]

  @candidates[@bounds[course]..@bounds[course + 1]]
}

// The wanted bids that are for this course, in the order that they were given.
pub spec fn pile_of(
  bids: [Bid],
  first_number: BidNumber,
  wanted: [u32],
  course: Int,
) -> List<Candidate> {
  claim result.size == start_of(bids, wanted, course + 1) - start_of(bids, wanted, course)

  at = wanted.first() else return []
  later = pile_of(bids, first_number, wanted[1..], course)
  if bids.get(at) is some(bid) and bid.course == course {
    [candidate(first_number +% at, bid.merit)] + later
  } else {
    later
  }
}

// Counts the wanted bids that are for the courses before this one.
spec fn start_of(bids: [Bid], wanted: [u32], course: Int) -> Int {
  wanted.count(at => bids.get(at) is some(bid) and bid.course < course)
}

// `wanted` has positions in the list.
pub fn Piles.new(
  list: BidList,
  first_number: BidNumber,
  course_count: Size,
  wanted: [u32],
) -> Piles {
  claim result.by_course.size == course_count
  claim every course, pile in result.by_course {
    pile == pile_of(list.items, first_number, wanted, course)
  }

  var bounds = pile_ends(list, course_count, wanted)
  spec ends = bounds
  var candidates = List<Candidate>.filled(wanted.size, 0)
  spec var piles = range_list(0, course_count + 1).map(_ => List<Candidate>())
  for done, at in reverse wanted {
    invariant bounds.size == piles.size == course_count + 1
    invariant every course, pile in piles {
      pile == pile_of(list.items, first_number, wanted[done..], course)
    }

    invariant every course, pile in piles { is_at(pile, candidates, bounds[course], ends[course]) }

    bid = list.get(at)
    bounds[bid.course] -= 1
    candidates[bounds[bid.course]] = candidate(first_number + at, bid.merit)
    spec piles =
      piles.with_item_at(bid.course, [candidates[bounds[bid.course]]] + piles[bid.course])
    prove every course in 0..bid.course { ends[course] <= bounds[bid.course] }
  }

  Piles { bounds, candidates, by_course: proof_only(piles[..course_count]) }
}

// Returns where each course's pile will end. There's an empty pile after the last.
fn pile_ends(list: BidList, course_count: Size, wanted: [u32]) -> List<u32> {
  claim result.size == course_count + 1
  claim every course, end in result { end == start_of(list.items, wanted, course + 1) }

  var ends = List<u32>.filled(course_count + 1, 0)
  for done, at in wanted {
    invariant every course, size in ends {
      size
        == start_of(list.items, wanted[..done], course + 1)
          - start_of(list.items, wanted[..done], course)
    }

    ends[list.get(at).course] += 1
  }

  for done in 0..course_count {
    invariant every course, end in ends {
      end
        == start_of(list.items, wanted, course + 1)
          - if course > done { start_of(list.items, wanted, course) } else { 0 }
    }

    ends[done + 1] += ends[done]
  }

  ends
}

// A pile has a candidate as often as its bid is wanted.
pub proof fn count_in_pile(bids: Bids, section: Int, wanted: [u32], course: Int, each: Candidate) {
  require 0 <= section < bids.sections.size
  decreases wanted.size
  claim pile_of(bids.sections[section].items, bids.first_numbers[section], wanted, course)
      .count_of(each)
    == if bids.is_for(each, course) and bids.section_of(number_of(each)) == section {
      wanted.count_of(u32(bids.position_of(number_of(each))))
    } else {
      0
    }

  if wanted.first() is some(at) {
    count_in_pile(bids, section, wanted[1..], course, each)
    prove if bids.sections[section].items.get(at) is some(bid) {
      bids.candidate_of(bids.number_at(section, at))
        == candidate(bids.first_numbers[section] +% at, bid.merit)
    }
  }
}
