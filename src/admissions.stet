// A whole round of admissions: checks everyone, fills the places, and says what's left.
import parallel
import ./courses { Applicant, Course }
import ./placement { Bid, Candidate, Placement }
import ./tiles { ApplicantTile, Checker, lanes }

// A course's candidates, from the highest ranked down. The waiting list has those who qualify, and
// would rather have this course than what they were offered.
pub data Lists { admitted: List<Candidate>, waiting: List<Candidate> }

pub type Outcome {
  pub readonly courses: [Course],
  pub readonly applicants: [Applicant],
  pub readonly lists: List<Lists>,  // One for each course.
  bids: List<List<Bid>>,
  refusals: List<Size>,
  eligibility: List<Eligibility>,  // One for each tile of applicants.
  vacant_courses: List<Size>,
}

type Eligibility { qualified: List<[u8; lanes]>, counts: List<u32> }

type Batch { bids: List<List<Bid>>, eligibility: Eligibility }

pub fn decide(courses: [Course], applicants: [Applicant], subject_count: Size) -> Outcome {
  checker = Checker.new(courses, subject_count)
  batches = parallel.map(
    applicants.chunks(lanes).list(),
    batch => check_batch(checker, batch, subject_count),
  )
  var bids = List<List<Bid>>(), eligibility = List<Eligibility>()
  for batch in take batches {
    bids.append(take batch.bids)
    eligibility.push(take batch.eligibility)
  }

  placed = placement.place(courses.map(course => course.places), bids)
  lists = ranked_lists(bids, placed)
  var vacant_courses = List<Size>()
  for index, course in courses {
    if lists[index].admitted.size < course.places { vacant_courses.push(index) }
  }

  Outcome {
    courses,
    applicants,
    lists,
    bids,
    refusals: placed.refusals,
    eligibility,
    vacant_courses,
  }
}

fn check_batch(checker: Checker, applicants: [Applicant], subject_count: Size) -> Batch {
  var tile = ApplicantTile(subject_count), scores = checker.blank_scores()
  for lane, applicant in applicants { tile.set(lane, applicant) }
  checker.check(tile, edit scores)
  bids = List.filled_by(applicants.size, at => {
    applicants[at].choices
      .filter(course => scores.qualifies(at, course))
      .map(course => Bid { course, score: checker.score(scores, at, course) })
  })

  Batch {
    bids,
    eligibility: Eligibility { qualified: scores.qualified, counts: scores.qualified_counts },
  }
}

fn ranked_lists(bids: [List<Bid>], placed: Placement) -> List<Lists> {
  var lists = placed.admitted.map(admitted => Lists { admitted, waiting: [] })
  for applicant, refusals in placed.refusals {
    for bid in bids[applicant][..refusals] {
      lists[bid.course].waiting.push(Candidate { applicant, score: bid.score })
    }
  }

  lists.parallel_each((_, edit each) => {
    each.admitted.sort_with((a, b) => placement.ranks_below(b, a))
    each.waiting.sort_with((a, b) => placement.ranks_below(b, a))
  })

  lists
}

pub fn Outcome.offer(self, applicant: Size) -> Bid? { @bids[applicant].get(@refusals[applicant]) }

// Returns the courses that the applicant is waiting for, with the favorite first.
pub fn Outcome.waiting_for(self, applicant: Size) -> [Bid] {
  @bids[applicant][..@refusals[applicant]]
}

// Returns the courses that the applicant qualifies for, and that still have a place.
pub fn Outcome.alternatives(self, applicant: Size) -> List<Size> {
  qualified = @eligibility[applicant / lanes].qualified
  @vacant_courses.filter(
    course => (qualified[course / 8][applicant % lanes] >> (course % 8)) & 1 == 1
  )
}

pub fn Outcome.vacancies(self, course: Size) -> Int {
  @courses[course].places - @lists[course].admitted.size
}

// Counts everyone who qualifies for the course, whether or not they chose it.
pub fn Outcome.qualified_count(self, course: Size) -> Int {
  @eligibility.sum(batch => Int(batch.counts[course]))
}
