// Why a course's row of points, with its scoring, gives the plain check's result.
part of tiles

spec fn Scoring.suits(
  self,
  course: Course,
  index: Int,
  subject_count: Int,
  narrow: [Tree],
  wide: [Tree],
  unplanned: [Size],
) -> Bool {
  @minimum_utme == course.minimum_utme
    and @utme_weight == course.utme_weight
    and @base_points == base_of(course.requirements)
    and top_of(course.requirements) + course.utme_weight * max_utme <= max_score
    and match @method {
      :narrow =>
        narrow.get(@row) is some(tree) and fits_lanes(tree, course, subject_count, i8.max_value())
      :wide =>
        wide.get(@row) is some(tree) and fits_lanes(tree, course, subject_count, i32.max_value())
      :unplanned => unplanned.get(@row) is some(own) and own == index
    }
}

spec fn fits_lanes(tree: Tree, course: Course, subject_count: Int, limit: Int) -> Bool {
  opaque

  tree.is_tidy()
    and tree.points([]) <= limit
    and gives_points(tree, course.requirements, subject_count)
}

spec fn Scores.passes(self, scoring: Scoring, lane: Lane) -> Bool {
  @points(scoring, lane) >= 0 and @utme[lane] >= scoring.minimum_utme
}

spec fn Scores.are_flagged(self, scoring: Scoring, flags: [u8; lanes], bit: Int) -> Bool {
  every lane: Lane { has_bit(flags[lane], bit) == @passes(scoring, lane) }
}

// These are the plain check's points above the base, or are negative if the applicant doesn't
// qualify.
spec fn Checker.are_points(self, points: Int, index: Int, utme: Int, grades: [u8]) -> Bool {
  opaque

  course = @courses.get(index) else return false
  score = utme * course.utme_weight + base_of(course.requirements) + points
  if points < 0 {
    is_plain_score(course, utme, grades, none)
  } else {
    is_plain_score(course, utme, grades, score) and 0 <= score <= max_score
  }
}

// The lane has its points for the first `count` courses that have no plan.
spec fn Checker.has_assigned(
  self,
  tile: ApplicantTile,
  points: [[i32; lanes]],
  lane: Lane,
  count: Int,
) -> Bool {
  require count <= @unplanned.size

  tile.utme[lane] == nobody or every row in 0..count {
    row < points.size
      and @are_points(points[row][lane], @unplanned[row], tile.utme[lane], tile.grades_in(lane))
  }
}

proof fn Checker.marks_are_right(
  self,
  tile: ApplicantTile,
  scores: Scores,
  lane: Lane,
  index: Int,
) {
  require 0 <= index < @courses.size, scores.utme == tile.utme
  require are_rows_of(scores.narrow.points, trees_in(@narrow), tile.grades)
  require are_rows_of(scores.wide.points, trees_in(@wide), tile.grades)
  require @has_assigned(tile, scores.unplanned, lane, @unplanned.size)
  require scores.is_marked(lane, index) == scores.passes(@scorings[index], lane)
  claim @is_right(tile, scores, lane, index)

  (scoring, grades) = (@scorings[index], tile.grades_in(lane))
  if not tile.is_valid(lane, @subject_count) { return }
  prove low_bits_in(tile.grades, lane) == grades
  if scoring.method is :unplanned { return }
  tree = (if scoring.method is :narrow { trees_in(@narrow) } else { trees_in(@wide) })[scoring.row]
  limit = if scoring.method is :narrow { Int(i8.max_value()) } else { Int(i32.max_value()) }
  prove fits_lanes(tree, @courses[index], @subject_count, limit)
  tree.lanes_are_exact(grades, limit)
}
