// Checks tiles of applicants against tiles of courses, with one applicant in each vector lane.
import masks
import ./assignment
import ./courses { Applicant, Course, Score, Utme }
import ./plan { Plan, Step, Term, slot_count, term_count, unmet, unmet_slot, zero_slot }

pub const lanes = 64

// Enough tiles to reuse a tile of courses while it's in the cache, and few enough that their scores
// stay in the cache too.
pub const batch_size = 4 * lanes

type Row = [i16; lanes]

// Grades turned sideways, so that one subject's are next to each other.
type ApplicantTile { utme: Row, grades: List<Row> }

// Courses that share one list of terms. Most ask for English at C6, and that's worked out once.
type CourseTile { terms: List<Term> = [], courses: List<PlannedCourse> = [] }

type PlannedCourse {
  index: Size,
  minimum_utme: i16,
  utme_weight: i32,
  steps: List<Step>,
  answer: u8,
}

type Scratch { terms: [Row; term_count], slots: [Row; slot_count] }

pub type Checker {
  pub readonly courses: [Course],
  subject_count: Size,
  tiles: List<CourseTile>,
  unplanned: List<Size>,  // The courses that have no plan, and are checked one applicant at a time.
}

// A tile of applicants' results for one course. A score means nothing unless its bit is set.
type Results { qualified: u64 = 0, scores: [i32; lanes] = [0; lanes] }

// Each applicant's result for each course.
pub type Scores { course_count: Size, results: List<Results> }

pub fn Scores.get(self, applicant: Size, course: Size) -> Score? {
  results = @results[applicant / lanes * @course_count + course]
  lane = applicant % lanes
  if (results.qualified >> lane) & 1 == 1 { Score(results.scores[lane]) } else { none }
}

// Who qualifies for what, with a bit for each pair. That's small enough to keep for everyone.
pub type Eligibility { course_count: Size, qualified: List<u64> }

pub fn Scores.eligibility(self) -> Eligibility {
  Eligibility { course_count: @course_count, qualified: @results.map(each => each.qualified) }
}

// Returns those of these courses that the applicant qualifies for.
pub fn Eligibility.among(self, applicant: Size, courses: [Size]) -> List<Size> {
  qualified = @qualified.chunk(applicant / lanes, @course_count)
  courses.filter(course => (qualified[course] >> (applicant % lanes)) & 1 == 1)
}

// Counts the applicants who qualify for a course.
pub fn Eligibility.count(self, course: Size) -> Int {
  @qualified.chunks(@course_count).map(tile => tile[course].count_ones()).sum()
}

pub fn Checker.new(courses: [Course], subject_count: Size) -> Checker {
  require courses.all(course => course.scores_fit())

  var tiles = List<CourseTile>(), tile = CourseTile {}, unplanned = List<Size>()
  for index, course in courses {
    course_plan = plan.for_course(course, subject_count) else {
      unplanned.push(index)
      continue
    }

    if tile.terms.size + course_plan.terms.count(term => not tile.terms.has(term)) > term_count {
      tiles.push(replace(edit tile, CourseTile {}))
    }

    tile.add(index, course, course_plan)
  }

  tiles.push(tile)
  Checker { courses, subject_count, tiles, unplanned }
}

fn CourseTile.add(edit self, index: Size, course: Course, course_plan: Plan) {
  for term in course_plan.terms { @terms.push_unique(term) }
  positions = course_plan.terms.map(term => u8(@terms.find(term) else panic("it was just added")))
  @courses.push(PlannedCourse {
    index,
    minimum_utme: i16(course.minimum_utme),
    utme_weight: i32(course.utme_weight),
    steps: course_plan.steps.map(step => Step { ..step, term: positions[step.term] }),
    answer: course_plan.answer,
  })
}

// Checks each of these applicants against every course. It's fastest for `batch_size` of them.
pub fn Checker.check(self, applicants: [Applicant]) -> Scores {
  course_count = @courses.size
  applicant_tiles = applicants.chunks(lanes).map(each => applicant_tile(each, @subject_count))
  var results = List.filled(applicant_tiles.size * course_count, Results {})
  var scratch = Scratch { terms: [[0; lanes]; term_count], slots: [[0; lanes]; slot_count] }
  scratch.slots[unmet_slot] = [unmet; lanes]
  scratch.slots[zero_slot] = [0; lanes]

  for course_tile in @tiles {
    for at, tile in applicant_tiles {
      check_tile(tile, course_tile, edit scratch, edit results.chunk(at, course_count))
    }
  }

  for course in @unplanned {
    for at, applicant in applicants {
      found = assignment.best(@courses[course], applicant) else continue
      edit result = results[at / lanes * course_count + course]
      result.qualified |= u64(1) << (at % lanes)
      result.scores[at % lanes] = i32(found.score)
    }
  }

  Scores { course_count, results }
}

// A lane with no applicant gets a UTME score of -1, which no course accepts.
fn applicant_tile(applicants: [Applicant], subject_count: Size) -> ApplicantTile {
  require applicants.size <= lanes

  var tile = ApplicantTile { utme: [-1; lanes], grades: List.filled(subject_count, [0; lanes]) }
  for lane, applicant in applicants {
    tile.utme[lane] = i16(applicant.utme)
    for subject, grade in applicant.grades { tile.grades[subject][lane] = grade }
  }

  tile
}

// Nothing here wraps. A course has a plan only if its points fit in an i16, and `Checker.new`
// requires its scores to fit in an i32. The wrapping operators spare each lane a test for overflow.
simd fn check_tile(
  tile: ApplicantTile,
  courses: CourseTile,
  edit scratch: Scratch,
  edit results: [Results],
) {
  for at, term in courses.terms {
    grades = tile.grades[term.subject]
    minimum = i16(term.minimum)
    var worth: Row = [0; lanes]
    for k in 0..lanes {
      worth[k] = if grades[k] >= minimum { grades[k] *% term.weight } else { unmet }
    }

    scratch.terms[at] = worth
  }

  for course in courses.courses {
    for step in course.steps {
      var best: Row = [0; lanes]
      for k in 0..lanes {
        sum = scratch.slots[step.from][k].saturating_add(scratch.terms[step.term][k])
        best[k] = max(scratch.slots[step.rival][k], sum)
      }

      scratch.slots[step.to] = best
    }

    points = scratch.slots[course.answer]
    edit result = results[course.index]
    result.qualified =
      masks.bitmask_x64(k => (points[k] >= 0) & (tile.utme[k] >= course.minimum_utme))
    for k in 0..lanes {
      result.scores[k] = i32(tile.utme[k]) *% course.utme_weight +% i32(points[k])
    }
  }
}
