// Sorts some of one section's bids into a pile for each course.
import ./bids { BidList, BidNumber, Candidate, candidate }

pub type Piles { bounds: List<u32>, candidates: List<Candidate> }

// The candidates are in the order of the file.
pub inline fn Piles.of(self, course: Size) -> [Candidate] {
  @candidates[@bounds[course]..@bounds[course + 1]]
}

// `is_wanted` is asked about each bid in turn, with its `is_first`, its course and its candidate.
pub inline fn Piles.new(
  list: BidList,
  first_number: BidNumber,
  course_count: Size,
  is_wanted: fn(Bool, u32, Candidate) -> Bool,
) -> Piles {
  // Every position is stored, and overwritten unless it's wanted, since a branch would often be
  // mispredicted.
  var wanted = List<u32>.filled(list.size(), 0), count: Size = 0
  for at in 0..list.size() {
    bid = list.get(at)
    wanted[count] = u32(at)
    count += Int(is_wanted(bid.is_first, bid.course, candidate(first_number + u32(at), bid.score)))
  }

  pile_up(list, first_number, course_count, wanted[..count])
}

fn pile_up(list: BidList, first_number: BidNumber, course_count: Size, wanted: [u32]) -> Piles {
  var bounds = List<u32>.filled(course_count + 1, 0)
  for at in wanted { bounds[list.get(at).course] += 1 }
  for course in 0..course_count { bounds[course + 1] += bounds[course] }

  var candidates = List<Candidate>.filled(wanted.size, 0)
  for at in reverse wanted {
    bid = list.get(at)
    bounds[bid.course] -= 1
    candidates[bounds[bid.course]] = candidate(first_number + at, bid.score)
  }

  Piles { bounds, candidates }
}
