// The plain check that the real ones are compared with, and random cases to compare them on.
import random
import ./courses { Alternative, Applicant, Course, Requirement }

pub fn meets(requirement: Requirement, subject: Int, grade: u8) -> Bool {
  requirement.alternatives.any(alternative => {
    (alternative.subject is none or alternative.subject == subject) and grade >= alternative.minimum
  })
}

// Tries every way to give each place a subject that hasn't been used.
fn best_points(places: [Requirement], grades: [u8], edit is_used: [Bool]) -> Int? {
  place = places.first() else return 0
  var best: Int? = none
  for subject, grade in grades {
    if is_used[subject] or not meets(place, subject, grade) { continue }
    is_used[subject] = true
    if best_points(places[1..], grades, edit is_used) is some(rest) {
      best = max(best else 0, rest + Int(grade) * place.weight)
    }

    is_used[subject] = false
  }

  best
}

pub fn score(course: Course, applicant: Applicant) -> Int? {
  if applicant.utme < course.minimum_utme { return none }
  places = course.requirements.flat_map(requirement => List.filled(requirement.count, requirement))
  var is_used = List.filled(applicant.grades.size, false)
  points = try best_points(places, applicant.grades, edit is_used)
  applicant.utme * course.utme_weight + points
}

// There are few subjects, so that requirements often compete for them.
pub const subject_count = 6

fn random_requirement(edit rng: random.Rng) -> Requirement {
  alternatives = List.filled_by(1 + rng.below(4), _ => Alternative {
    subject: if rng.below(12) == 0 { none } else { rng.below(subject_count) },
    minimum: u8(1 + rng.below(6)),
  })

  Requirement { alternatives, count: if rng.below(5) == 0 { 2 } else { 1 }, weight: rng.below(5) }
}

pub fn random_course(edit rng: random.Rng) -> Course {
  Course {
    minimum_utme: 100 * rng.below(2),
    utme_weight: rng.below(3),
    requirements: List.filled_by(rng.below(5), _ => random_requirement(edit rng)),
  }
}

pub fn random_applicant(edit rng: random.Rng) -> Applicant {
  Applicant {
    utme: rng.choice([0, 99, 100, 101, 250, 400]) else panic("the list isn't empty"),
    grades: List.filled_by(subject_count, _ => u8(rng.below(10))),
  }
}
