import random
import ./courses { Alternative }
import ./plain

fn one_of(subjects: [Int], weight: Score = 1) -> Requirement {
  Requirement { alternatives: subjects.map(subject => Alternative { subject, minimum: 4 }), weight }
}

fn score_of(take requirements: List<Requirement>, take grades: List<Points>) -> Int? {
  best(Course { requirements }, Applicant { grades })?.score
}

test "one subject never fills two requirements" {
  expect score_of([one_of([0]), one_of([0])], [9, 9]) is none
  expect score_of([one_of([0, 1]), one_of([0, 1])], [9, 3]) is none
  expect score_of([one_of([0, 1]), one_of([0, 1])], [9, 4]) == 13
}

test "a subject is kept for the requirement that needs it" {
  expect score_of([one_of([0, 1]), one_of([1, 2]), one_of([0])], [9, 8, 4]) == 21
}

test "the best grade goes where it weighs most" {
  expect score_of([one_of([0, 1]), one_of([0, 1], weight: 3)], [9, 4]) == 31
}

test "a course with no requirements takes anyone" { expect score_of([], []) == 0 }

test "the score is the plain check's, and the subjects shown earn it" (seed: u32) {
  var rng = random.new(seed)
  for _ in 0..40 {
    course = plain.random_course(edit rng)
    applicant = plain.random_applicant(edit rng)
    found = best(course, applicant)
    expect found?.score == plain.score(course, applicant)

    assignment = found else continue
    var total = applicant.utme * course.utme_weight
    for index, requirement in course.requirements {
      filling =
        assignment.subjects.filter(each => each.requirement == index).map(each => each.subject)
      expect filling.size == requirement.count
      expect filling.all(subject => plain.meets(requirement, subject, applicant.grades[subject]))
      total += requirement.weight * filling.sum(subject => Int(applicant.grades[subject]))
    }

    expect total == assignment.score
    expect Set.of(assignment.subjects.map(each => each.subject)).size == assignment.subjects.size
  }
}
