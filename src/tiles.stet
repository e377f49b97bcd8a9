// Checks tiles of applicants against tiles of courses, with one applicant in each vector lane.
part proofs/tiles

import masks
import ./assignment
import ./course_tiles { CourseTile, Rows, Tiler, are_rows_of, low_bits_in, trees_in }
import ./courses { Applicant, Course, Points, max_score, max_utme }
import ./formulas { Tree }
import ./needs { are_grades, base_of, gives_points, top_of }
import ./plain_check { is_plain_score }
import ./planner

pub const lanes = 128

pub type Lane = Int where 0 <= it < lanes

// The UTME score of a lane with no applicant, which no course accepts.
pub const nobody: i16 = -1

// Grades turned sideways, so that one subject's are next to each other.
pub data ApplicantTile { utme: [i16; lanes], grades: List<[u8; lanes]> }

pub fn ApplicantTile.new(subject_count: Size) -> ApplicantTile {
  ApplicantTile { utme: [nobody; lanes], grades: List.filled(subject_count, [0; lanes]) }
}

pub spec fn ApplicantTile.grades_in(self, lane: Lane) -> List<u8> { @grades.map(row => row[lane]) }

// The lane has a grade or a blank for each subject, and a UTME score that isn't too high.
pub spec fn ApplicantTile.is_valid(self, lane: Lane, subject_count: Int) -> Bool {
  are_grades(@grades_in(lane), subject_count) and @utme[lane] <= max_utme
}

pub fn ApplicantTile.set(edit self, lane: Lane, applicant: Applicant) {
  @utme[lane] = i16(applicant.utme)
  for subject, grade in applicant.grades { @grades[subject][lane] = grade }
}

// A course with no plan is checked one applicant at a time.
pub type Method = narrow | wide | unplanned

// Where a course's points are, and what turns them into a score.
pub data Scoring { method: Method, minimum_utme: i16, row: u32, utme_weight: u32, base_points: u32 }

pub type Checker {
  pub readonly courses: [Course],
  pub readonly subject_count: Size,
  pub readonly scorings: List<Scoring>,  // One for each course.
  narrow: List<CourseTile<i8>>,
  wide: List<CourseTile<i32>>,
  unplanned: List<Size>,
}
  claim @scorings.size == @courses.size
  claim every index, course in @courses {
    @scorings[index].suits(
      course,
      index,
      @subject_count,
      trees_in(@narrow),
      trees_in(@wide),
      @unplanned,
    )
  }

pub fn Checker.new(courses: [Course], subject_count: Size) -> Checker {
  require courses.all(course => course.scores_fit())
  claim result.courses == courses and result.subject_count == subject_count

  var narrow = Tiler<i8>.new(), wide = Tiler<i32>.new()
  var unplanned = List<Size>(), scorings = List<Scoring>()
  for index, course in courses {
    invariant scorings.size == index
    invariant every done, scoring in scorings {
      scoring.suits(courses[done], done, subject_count, narrow.trees(), wide.trees(), unplanned)
    }

    is_narrow = planner.spread(course) <= i8.max_value()
    row = if is_narrow {
      narrow.add(course, subject_count)
    } else {
      wide.add(course, subject_count)
    }

    scorings.push(Scoring {
      method: if row is none { :unplanned } else if is_narrow { :narrow } else { :wide },
      minimum_utme: i16(course.minimum_utme),
      row: u32(row else unplanned.size),
      utme_weight: u32(course.utme_weight),
      base_points: u32(planner.base_points(course)),
    })

    if row is none { unplanned.push(index) }
  }

  Checker {
    courses,
    subject_count,
    scorings,
    narrow: narrow.finish(),
    wide: wide.finish(),
    unplanned,
  }
}

// Each applicant's result for each course, for the tile that was checked last.
pub type Scores {
  // Bit k of `qualified[group][lane]` is set if that applicant qualifies for course 8 * group + k.
  pub readonly qualified: List<[u8; lanes]>,
  // How many qualify for each course, in all the tiles so far.
  pub readonly qualified_counts: List<u32>,
  utme: [i16; lanes] = [nobody; lanes],
  narrow: Rows<i8>,
  wide: Rows<i32>,
  unplanned: List<[i32; lanes]>,
}

pub fn Checker.blank_scores(self) -> Scores {
  Scores {
    qualified: List.filled(@courses.size.ceil_div(8), [0; lanes]),
    qualified_counts: List.filled(@courses.size, 0),
    narrow: Rows.new(@narrow),
    wide: Rows.new(@wide),
    unplanned: List.filled(@unplanned.size, [0; lanes]),
  }
}

pub spec fn has_bit(flags: u8, bit: Int) -> Bool {
  opaque

  0 <= bit < 8 and (flags >> bit) & 1 == 1
}

pub spec fn has_mark(qualified: [[u8; lanes]], lane: Lane, course: Int) -> Bool {
  opaque

  course >= 0 and qualified.get(course / 8) is some(flags) and has_bit(flags[lane], course % 8)
}

pub spec fn Scores.is_marked(self, lane: Lane, course: Int) -> Bool {
  has_mark(@qualified, lane, course)
}

pub inline fn Scores.qualifies(self, lane: Lane, course: Size) -> Bool {
  claim result == @is_marked(lane, course)

  (@qualified[course / 8][lane] >> (course % 8)) & 1 == 1
}

// The rows of the courses whose method is `narrow`.
pub inline fn Scores.narrow_points(self) -> [[i8; lanes]] { @narrow.points }

// The positions of each byte's set bits.
const set_bits: [[u8; 8]; 256] = list_set_bits()

fn list_set_bits() -> [[u8; 8]; 256] {
  var table = [[u8(0); 8]; 256]
  for byte in 0..256 {
    for bit in 0..8 {
      if (byte >> bit) & 1 == 1 { table[byte][(byte % (1 << bit)).count_ones()] = u8(bit) }
    }
  }

  table
}

// The courses that each of a tile's applicants qualifies for.
pub type CourseLists { bounds: [Size; lanes + 1] = [0; lanes + 1], courses: List<u32> }

pub fn CourseLists.new(scores: Scores) -> CourseLists {
  CourseLists { courses: List.filled(lanes * 8 * scores.qualified.size, 0) }
}

pub inline fn CourseLists.of(self, lane: Lane) -> [u32] {
  @courses[@bounds[lane]..@bounds[lane + 1]]
}

// Fills the lists of the first `lane_count` lanes, with no branch that depends on the data.
pub simd fn CourseLists.fill(edit self, scores: Scores, lane_count: Size) {
  require scores.qualified.size <= 1 << 28

  for lane in 0..lane_count {
    edit listed = @courses[@bounds[lane]..][..8 * scores.qualified.size]
    var count: Size = 0
    for group in 0..scores.qualified.size {
      flags = scores.qualified[group][lane]
      edit room = listed[count..count + 8]
      for k in 0..8 { room[k] = u32(8 * group) | u32(set_bits[flags][k]) }
      count += flags.count_ones()
    }

    @bounds[lane + 1] = @bounds[lane] + count
  }
}

spec fn Scores.points(self, scoring: Scoring, lane: Lane) -> Int {
  match scoring.method {
    :narrow => if @narrow.points.get(scoring.row) is some(row) { row[lane] } else { -1 }
    :wide => if @wide.points.get(scoring.row) is some(row) { row[lane] } else { -1 }
    :unplanned => if @unplanned.get(scoring.row) is some(row) { row[lane] } else { -1 }
  }
}

pub spec fn Checker.score_in(self, scores: Scores, lane: Lane, course: Int) -> Int {
  opaque

  scoring = @scorings.get(course) else return 0
  Int(scores.utme[lane]) * scoring.utme_weight + scoring.base_points + scores.points(scoring, lane)
}

// The number means nothing unless the applicant qualifies.
pub inline fn Checker.score(self, scores: Scores, lane: Lane, course: Size) -> Int {
  claim result == @score_in(scores, lane, course)

  scoring = @scorings[course]
  points: Int = if scoring.method is :narrow {
    scores.narrow.points[scoring.row][lane]
  } else {
    (if scoring.method is :wide {
      scores.wide.points[..]
    } else {
      scores.unplanned[..]
    })[scoring.row][lane]
  }

  Int(scores.utme[lane]) * scoring.utme_weight + scoring.base_points + points
}

// The applicant's score, or none if they aren't marked as qualifying.
pub spec fn Checker.result_in(self, scores: Scores, lane: Lane, course: Int) -> Int? {
  if scores.is_marked(lane, course) { @score_in(scores, lane, course) } else { none }
}

// Each valid lane has the plain check's result for each course.
pub spec fn Checker.has_checked(self, tile: ApplicantTile, scores: Scores) -> Bool {
  opaque

  every lane: Lane {
    every index in 0..@courses.size { @is_right(tile, scores, lane, index) }
  }
}

pub spec fn Checker.is_right(
  self,
  tile: ApplicantTile,
  scores: Scores,
  lane: Lane,
  index: Int,
) -> Bool {
  require 0 <= index < @courses.size

  found = @result_in(scores, lane, index)
  if tile.is_valid(lane, @subject_count) {
    is_plain_score(@courses[index], tile.utme[lane], tile.grades_in(lane), found)
      and 0 <= (found else 0) <= max_score
  }
}

// Checks each of the tile's applicants against every course.
pub fn Checker.check(self, tile: ApplicantTile, edit scores: Scores) {
  claim @has_checked(tile, scores)

  scores.utme = tile.utme
  scores.narrow.run_plans(@narrow, tile.grades)
  scores.wide.run_plans(@wide, tile.grades)
  if not @unplanned.is_empty() { @check_unplanned(tile, edit scores.unplanned) }
  mark_qualified(@scorings, edit scores)
  prove every lane: Lane {
    every index in 0..@courses.size { @is_right(tile, scores, lane, index) }
  } by {
    @marks_are_right(tile, scores, lane, index)
  }
}

fn Checker.check_unplanned(self, tile: ApplicantTile, edit points: [[i32; lanes]]) {
  claim every lane: Lane { @has_assigned(tile, points, lane, @unplanned.size) }

  for lane, utme in tile.utme {
    invariant every done in 0..lane { @has_assigned(tile, points, done, @unplanned.size) }

    if utme == nobody { continue }
    applicant = Applicant { utme, grades: tile.grades.map(row => Points(row[lane])) }
    prove applicant.grades == tile.grades_in(lane)
    for row, course in @unplanned { points[row][lane] = @points_of(applicant, course) }
  }
}

fn Checker.points_of(self, applicant: Applicant, course: Size) -> i32 {
  claim @are_points(result, course, applicant.utme, applicant.grades)

  found = assignment.best(@courses[course], applicant) else return -1
  scoring = @scorings[course]
  i32(u32(found.score - applicant.utme * scoring.utme_weight - scoring.base_points))
}

simd fn mark_qualified(scorings: [Scoring], edit scores: Scores) {
  require scorings.size <= 8 * scores.qualified.size
  claim every lane: Lane {
    every course, scoring in scorings {
      scores.is_marked(lane, course) == scores.passes(scoring, lane)
    }
  }

  utme = copy scores.utme
  for group in 0..scores.qualified.size {
    invariant every course in 0..min(8 * group, scorings.size) {
      (old scores).are_flagged(scorings[course], scores.qualified[course / 8], course % 8)
    }

    var flags = [u8(0); lanes]
    for course in 8 * group..min(8 * group + 8, scorings.size) {
      invariant every done in 8 * group..course {
        (old scores).are_flagged(scorings[done], flags, done % 8)
      }

      invariant every lane: Lane {
        every bit in course - 8 * group..8 { not has_bit(flags[lane], bit) }
      }

      scoring = scorings[course]
      met = match scoring.method {
        :narrow => at_least(scores.narrow.points[scoring.row], 0)
        :wide => at_least(scores.wide.points[scoring.row], 0)
        :unplanned => at_least(scores.unplanned[scoring.row], 0)
      }

      passed = met.and_also(at_least(utme, scoring.minimum_utme))
      scores.qualified_counts[course] += u32(passed.low.count_ones() + passed.high.count_ones())
      set_flags(edit flags, course % 8, passed)
    }

    scores.qualified[group] = flags
  }
}

// A bit for each lane.
type LaneSet { low: u64, high: u64 }

spec fn LaneSet.has(self, lane: Lane) -> Bool {
  opaque

  if lane < 64 { (@low >> lane) & 1 == 1 } else { (@high >> (lane - 64)) & 1 == 1 }
}

inline fn LaneSet.and_also(self, other: LaneSet) -> LaneSet {
  claim every lane: Lane { result.has(lane) == (@has(lane) and other.has(lane)) }

  LaneSet { low: @low & other.low, high: @high & other.high }
}

inline fn at_least<N: Plain + Ordered>(row: [N; lanes], minimum: N) -> LaneSet {
  claim every lane: Lane { result.has(lane) == (row[lane] >= minimum) }

  LaneSet {
    low: masks.bitmask_x64(k => row[k] >= minimum),
    high: masks.bitmask_x64(k => row[64 + k] >= minimum),
  }
}

inline fn set_flags(edit flags: [u8; lanes], bit: Int, chosen: LaneSet) {
  require 0 <= bit < 8
  claim every lane: Lane {
    every other in 0..8 {
      has_bit(flags[lane], other)
        == (has_bit((old flags)[lane], other) or (other == bit and chosen.has(lane)))
    }
  }

  flag = u8(1) << bit
  for k in 0..64 {
    flags[k] |= if (chosen.low >> k) & 1 == 1 { flag } else { 0 }
  }

  for k in 0..64 {
    flags[64 + k] |= if (chosen.high >> k) & 1 == 1 { flag } else { 0 }
  }
}
