import random
import ./courses { Alternative, Requirement, Score }
import ./plain

fn expect_plain_scores(
  courses: [Course],
  applicants: [Applicant],
  subject_count: Size = plain.subject_count,
) {
  checker = Checker.new(courses, subject_count)
  var scores = checker.blank_scores(), counts = List<u32>.filled(courses.size, 0)
  for part in applicants.chunks(lanes) {
    var tile = ApplicantTile(subject_count)
    for lane, applicant in part { tile.set(lane, applicant) }
    checker.check(tile, edit scores)
    for lane, applicant in part {
      for index, course in courses {
        expected = plain.score(course, applicant)
        expect scores.qualifies(lane, index) == (expected is not none)
        if expected is none { continue }
        expect checker.score(scores, lane, index) == expected
        counts[index] += 1
      }
    }
  }

  expect scores.qualified_counts == counts
}

fn random_applicants(edit rng: random.Rng, count: Size) -> List<Applicant> {
  List.filled_by(count, _ => plain.random_applicant(edit rng))
}

fn any_subject(count: Size, weight: Score, minimum: u8 = 2) -> Requirement {
  Requirement { alternatives: [Alternative { subject: none, minimum }], count, weight }
}

test "eligibility and scores are the plain check's" (seed: u32) {
  var rng = random.new(seed)
  courses = List.filled_by(rng.below(6), _ => plain.random_course(edit rng))
  expect_plain_scores(courses, random_applicants(edit rng, rng.below(20)))
}

test "a tile of applicants may be full or not" {
  var rng = random.new(1)
  courses = List.filled_by(4, _ => plain.random_course(edit rng))
  expect_plain_scores(courses, random_applicants(edit rng, each(0, 1, 63, 64, 65, 127, 128, 129)))
}

test "courses with many different terms take several tiles" {
  var rng = random.new(2)
  courses = List.filled_by(300, weight => Course { requirements: [any_subject(2, weight)] })
  expect Checker.new(courses, plain.subject_count).wide.size == 2
  expect_plain_scores(courses, random_applicants(edit rng, 66))
}

// Narrow lanes hold up to 127 points above a course's base, and the first two courses have 127 and
// 128. The large weights are the highest that a score has room for.
test "the largest scores are exact, in narrow lanes and wide ones" {
  var rng = random.new(3)
  courses = [
    Course { requirements: [any_subject(3, 6), any_subject(1, 1, minimum: 8)] },
    Course { requirements: [any_subject(3, 6), any_subject(1, 2, minimum: 8)] },
    Course { requirements: [any_subject(1, 127, minimum: 8), any_subject(3, 0)] },
    Course { requirements: [any_subject(1, 238_609_294, minimum: 9)] },
    Course { requirements: [any_subject(4, 59_652_323)] },
    Course { requirements: [any_subject(1, 5)], utme_weight: 5_368_709 },
    Course { requirements: [any_subject(1, 238_609_294)] },
  ]

  expect Checker.new(courses, plain.subject_count).scorings.map(each => each.method)
    == [:narrow, :wide, :narrow, :narrow, :wide, :narrow, :wide]
  extremes: List<Applicant> = [
    Applicant { utme: 400, grades: [9, 9, 9, 9, 9, 9] },
    Applicant { utme: 400, grades: [9, 9, 9, 1, 0, 0] },
    Applicant { utme: 0, grades: [0, 0, 0, 0, 0, 0] },
  ]

  expect_plain_scores(courses, random_applicants(edit rng, 64) + extremes)
}

test "the most tangled requirements are exact, with a plan and without" {
  var rng = random.new(4)
  courses = [7, 8, 9].map(count => Course {
    requirements: List.filled_by(count, at => Requirement {
      alternatives: [at, at + 1, at + 3].map(subject => Alternative {
        subject: subject % 9,
        minimum: 3,
      }),
      weight: at,
    }),
  })

  applicants =
    List.filled_by(30, _ => Applicant { grades: List.filled_by(9, _ => u8(rng.between(2, 9))) })
  expect Checker.new(courses, 9).unplanned == [1, 2]
  expect_plain_scores(courses, applicants, subject_count: 9)
}
