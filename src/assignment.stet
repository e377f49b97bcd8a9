// Checks one applicant against one course, and says which subject fills which requirement.
//
// Giving each requirement its best remaining subject isn't enough, since that subject may be the
// only one that meets a later requirement. This is the assignment problem, and it's solved here by
// augmenting paths: each place is filled in turn, moving subjects that were placed earlier if that
// gives a better total.
import ./courses { Applicant, Course, Points, Requirement, Score, Subject, not_taken }

// A subject that the applicant took. It has room for just one requirement, so it can't fill two.
pub data Use { subject: Subject, grade: Points, requirement: Size? = none }

pub data Assignment { score: Score, subjects: List<Use> }

// The best way found so far to bring a subject into use. The subject takes over the requirement of
// the one at `replaces`, or else fills the new place.
type Path { gain: Int, replaces: Size? }

// Returns the assignment with the highest score, or none if the applicant doesn't qualify.
pub fn best(course: Course, applicant: Applicant) -> Assignment? {
  if applicant.utme < course.minimum_utme { return none }

  var subjects = List<Use>()
  for subject, grade in applicant.grades {
    if grade != not_taken { subjects.push(Use { subject, grade }) }
  }

  var score = applicant.utme * course.utme_weight
  for index, requirement in course.requirements {
    for _ in 0..requirement.count {
      score += try fill_one_place(course.requirements, index, edit subjects)
    }
  }

  Assignment { score, subjects }
}

// Gives one more subject to the requirement at `index`, and returns the change in the score.
fn fill_one_place(requirements: [Requirement], index: Size, edit subjects: [Use]) -> Int? {
  paths = best_paths(requirements, index, subjects)
  var end: Size? = none, gain = 0
  for at, found in paths {
    path = found else continue
    if subjects[at].requirement is none and (end is none or path.gain > gain) {
      (end, gain) = (at, path.gain)
    }
  }

  var at = try end
  while paths[at] is some(path) and path.replaces is some(replaced) {
    subjects[at].requirement = subjects[replaced].requirement
    at = replaced
  }

  subjects[at].requirement = index
  gain
}

// Finds the best path to each subject, by Bellman-Ford. The subjects that are already placed have
// the best total that they can, so no cycle of moves gains anything, and the search ends.
fn best_paths(requirements: [Requirement], index: Size, subjects: [Use]) -> List<Path?> {
  var paths: List<Path?> = subjects.map(each => {
    Path { gain: try requirements[index].gain(each.subject, each.grade), replaces: none }
  })

  var has_improved = true
  while has_improved {
    has_improved = false
    for from, leaving in subjects {
      path = paths[from] else continue
      vacated = requirements[leaving.requirement else continue]
      loss = vacated.gain(leaving.subject, leaving.grade) else panic("it met its requirement")
      for to, entering in subjects {
        gain = path.gain - loss + (vacated.gain(entering.subject, entering.grade) else continue)
        if paths[to] is some(known) and known.gain >= gain { continue }
        paths[to] = Path { gain, replaces: from }
        has_improved = true
      }
    }
  }

  paths
}
