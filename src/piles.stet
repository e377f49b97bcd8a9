// Sorts some of one section's bids into a pile for each course.
import ./bids { BidList, BidNumber, Candidate, candidate }

pub type Piles { bounds: List<u32>, candidates: List<Candidate> }

pub fn Piles.empty() -> Piles { Piles { bounds: [], candidates: [] } }

// The candidates are in the order that they were given.
pub inline fn Piles.of(self, course: Size) -> [Candidate] {
  @candidates[@bounds[course]..@bounds[course + 1]]
}

// `wanted` has positions in the list.
pub fn Piles.new(
  list: BidList,
  first_number: BidNumber,
  course_count: Size,
  wanted: [u32],
) -> Piles {
  var bounds = List<u32>.filled(course_count + 1, 0)
  for at in wanted { bounds[list.get(at).course] += 1 }
  for course in 0..course_count { bounds[course + 1] += bounds[course] }

  var candidates = List<Candidate>.filled(wanted.size, 0)
  for at in reverse wanted {
    bid = list.get(at)
    bounds[bid.course] -= 1
    candidates[bounds[bid.course]] = candidate(first_number + at, bid.score)
  }

  Piles { bounds, candidates }
}
