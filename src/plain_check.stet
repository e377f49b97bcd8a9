// What it means to qualify for a course, and with what score. These are rules 1 and 2 of NOTES.md,
// and both checkers are proved against them. Nothing here calls the program's code.
import ./courses { Course, Requirement }

// Using one subject for one requirement. Both are positions.
pub spec data Pick { subject: Int, requirement: Int }

pub spec data Arrangement { picks: List<Pick> }

pub spec fn meets(requirement: Requirement, subject: Int, grade: Int) -> Bool {
  any alternative in requirement.alternatives {
    (alternative.subject else subject) == subject and grade >= alternative.minimum
  }
}

// What a pick adds to the score, or -1 if the grade doesn't meet the requirement.
pub spec fn gain(requirements: [Requirement], grades: [u8], pick: Pick) -> Int {
  opaque

  claim result >= -1
  claim if result >= 0 {
    0 <= pick.requirement < requirements.size
      and 0 <= pick.subject < grades.size
      and grades[pick.subject] > 0
  }

  requirement = requirements.get(pick.requirement) else return -1
  grade = grades.get(pick.subject) else return -1
  if meets(requirement, pick.subject, grade) { Int(grade) * requirement.weight } else { -1 }
}

pub spec fn count_for(picks: [Pick], requirement: Int) -> Int {
  picks.count(pick => pick.requirement == requirement)
}

// No subject is used twice, each meets its requirement, and each requirement has as many as it
// needs.
pub spec fn fills(requirements: [Requirement], grades: [u8], picks: [Pick]) -> Bool {
  opaque

  picks.all_distinct(pick => pick.subject)
    and (every pick in picks { gain(requirements, grades, pick) >= 0 })
    and (every index, requirement in requirements { count_for(picks, index) == requirement.count })
}

pub spec fn points_of(requirements: [Requirement], grades: [u8], picks: [Pick]) -> Int {
  picks.sum(pick => gain(requirements, grades, pick))
}

// These are the most points of any arrangement that fills the requirements, or negative if none
// does.
pub spec fn are_most_points(requirements: [Requirement], grades: [u8], points: Int) -> Bool {
  opaque

  is_unbeaten = every each: Arrangement {
    if fills(requirements, grades, each.picks) {
      points >= 0 and points_of(requirements, grades, each.picks) <= points
    }
  }

  is_earned = any each: Arrangement {
    fills(requirements, grades, each.picks)
      and points_of(requirements, grades, each.picks) == points
  }

  is_unbeaten and (points < 0 or is_earned)
}

// This is the applicant's score for the course, or none if they don't qualify.
pub spec fn is_plain_score(course: Course, utme: Int, grades: [u8], score: Int?) -> Bool {
  opaque

  match score {
    some(total) => utme >= course.minimum_utme
      and total >= utme * course.utme_weight
      and are_most_points(course.requirements, grades, total - utme * course.utme_weight)
    none => utme < course.minimum_utme or are_most_points(course.requirements, grades, -1)
  }
}

// So whichever checker is used, the answer is the same.
pub proof fn there_is_one_plain_score(course: Course, utme: Int, grades: [u8], a: Int?, b: Int?) {
  require is_plain_score(course, utme, grades, a), is_plain_score(course, utme, grades, b)
  claim a == b
}

// Adds up an amount that depends only on each pick's requirement.
pub spec fn total_of(picks: [Pick], amounts: [Int]) -> Int {
  picks.sum(pick => amounts.get(pick.requirement) else 0)
}

pub proof fn total_goes_by_counts(picks: [Pick], amounts: [Int]) {
  require amounts.size > 0

  spec last = amounts.size - 1
  claim total_of(picks, amounts)
    == total_of(picks, amounts[..last]) + count_for(picks, last) * amounts[last]

  if picks.last() is some(pick) { total_goes_by_counts(picks[..picks.size - 1], amounts) }
}
