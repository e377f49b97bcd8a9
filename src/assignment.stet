// Checks one applicant against one course, and says which subject fills which requirement.
//
// Giving each requirement its best remaining subject isn't enough, since that subject may be the
// only one that meets a later requirement. This is the assignment problem, and it's solved here by
// augmenting paths: each place is filled in turn, moving subjects that were placed earlier if that
// gives a better total.
part proofs/assignment

import ./courses { Applicant, Course, Points, Requirement, Score, Subject, not_taken }
import ./plain_check {
  Arrangement, Pick, are_most_points, count_for, fills, is_plain_score, points_of,
  total_goes_by_counts, total_of,
}

// A subject that the applicant took. It has room for just one requirement, so it can't fill two.
pub data Use { subject: Subject, grade: Points, requirement: Size? = none }

pub data Assignment { score: Score, subjects: List<Use> }

// The best way found so far to bring a subject into use. The subject takes over the requirement of
// the one at `replaces`, or else fills the new place.
type Path { gain: Int, replaces: Size? }

spec fn picks_of(subjects: [Use]) -> List<Pick> {
  last = subjects.last() else return []
  earlier = picks_of(subjects[..subjects.size - 1])
  if last.requirement is some(requirement) {
    earlier + [Pick { subject: last.subject, requirement }]
  } else {
    earlier
  }
}

// Returns the assignment with the highest score, or none if the applicant doesn't qualify.
pub fn best(course: Course, applicant: Applicant) -> Assignment? {
  claim is_plain_score(course, applicant.utme, applicant.grades, result?.score)

  // The subjects that are shown fill the requirements, with none used twice, and earn that score.
  claim if result is some(found) {
    picks = picks_of(found.subjects)
    fills(course.requirements, applicant.grades, picks)
      and found.score
        == applicant.utme * course.utme_weight
          + points_of(course.requirements, applicant.grades, picks)
  }

  if applicant.utme < course.minimum_utme { return none }

  task: ProofOnly<Task> =
    proof_only(Task { requirements: course.requirements, grades: applicant.grades })
  var subjects = List<Use>()
  for subject, grade in applicant.grades {
    invariant task.lists(subjects, subject) and every each in subjects { each.requirement is none }

    if grade != not_taken { subjects.push(Use { subject, grade }) }
  }

  var prices: ProofOnly<Prices> = proof_only(Prices { of: subjects.map(_ => 0) })
  var score = applicant.utme * course.utme_weight
  for index, requirement in course.requirements {
    // The prices show that no other way to fill the places so far has more points.
    invariant task.is_priced(subjects, prices.of)
    invariant score == applicant.utme * course.utme_weight + task.points(subjects)

    for place in 0..requirement.count {
      invariant task.is_filled_to(subjects, index, place)

      score += try fill_one_place(course.requirements, index, edit subjects, task, edit prices)
    }
  }

  proof filled_is_best(task, subjects, prices.of)
  Assignment { score, subjects }
}

// Gives one more subject to the requirement at `index`, and returns the change in the score.
fn fill_one_place(
  requirements: [Requirement],
  index: Size,
  edit subjects: [Use],
  task: ProofOnly<Task>,
  edit prices: ProofOnly<Prices>,
) -> Int? {
  proved require task.requirements == requirements and task.lists(subjects, task.grades.size)
  proved require task.is_priced(subjects, prices.of) and task.has_room(subjects, index)
  claim if result is none { are_most_points(requirements, task.grades, -1) }
  claim if result is some(gain) {
    are_same_subjects(subjects, old subjects)
      and task.is_priced(subjects, prices.of)
      and task.points(subjects) == task.points(old subjects) + gain
      and every each in 0..requirements.size {
        used_for(subjects, each) == used_for(old subjects, each) + Int(each == index)
      }
  }

  spec (before, old_prices) = (subjects, prices.of)
  paths = best_paths(requirements, index, subjects, task)
  (end, gain) = best_end(subjects, paths) else {
    prove every other: Arrangement { not fills(requirements, task.grades, other.picks) } by {
      dead_end_is_final(task, index, subjects, paths, other.picks)
    }

    return none
  }

  proof raising_keeps_bargains(task, index, subjects, paths, old_prices, gain)
  prices = proof_only(Prices { of: raised(old_prices, paths, gain) })
  var at = end
  spec var moved = List<Int>()
  while paths[at] is some(path) and path.replaces is some(replaced) {
    invariant at < subjects.size
      and are_same_subjects(subjects, before)
      and names(subjects) == names(before)
    invariant every other, each in before { moved.has(other) or subjects[other] == each }
    invariant every each in 0..requirements.size {
      used_for(subjects, each) == used_for(before, each) + Int(subjects[at].requirement == each)
    }

    // If the path came back to a subject, the loop would never end.
    invariant every each in moved {
      paths.get(each) is some(some(taken))
        and taken.replaces is some(next)
        and (next == at or moved.has(next))
    }

    invariant moved.has(at)
      or (task.is_priced(subjects, prices.of)
        and paths[at] is some(rest)
        and rest.gain - gain >= old_prices[at]
        and task.points(subjects) - task.points_from(subjects[at]) + rest.gain
          == task.points(before) + gain)

    proof move_is_a_bargain(task, index, before, paths, old_prices, gain, at)
    prove task.gain_through(before, paths, replaced, at) == path.gain
    subjects[at].requirement = subjects[replaced].requirement
    spec moved = moved + [at]
    at = replaced
  }

  proof move_is_a_bargain(task, index, before, paths, old_prices, gain, at)
  prove not moved.has(at) and paths[at]?.gain == task.gain(index, before[at].subject)
  subjects[at].requirement = index
  prove names(subjects) == names(before)
  gain
}

// Returns the unused subject whose path gains most, and that gain.
fn best_end(subjects: [Use], paths: [Path?]) -> (Size, Int)? {
  proved require paths.size == subjects.size
  claim if result is some((end, gain)) {
    end < subjects.size and subjects[end].requirement is none and paths[end]?.gain == gain
  }

  claim every at, each in subjects {
    if each.requirement is none and paths[at] is some(path) {
      result is some((_, gain)) and path.gain <= gain
    }
  }

  var end: Size? = none, gain = 0
  for at, found in paths {
    path = found else continue
    if subjects[at].requirement is none and (end is none or path.gain > gain) {
      (end, gain) = (at, path.gain)
    }
  }

  (try end, gain)
}

// Finds the best path to each subject, by Bellman-Ford. The subjects that are already placed have
// the best total that they can, so no cycle of moves gains anything, and the search ends.
fn best_paths(
  requirements: [Requirement],
  index: Size,
  subjects: [Use],
  task: ProofOnly<Task>,
) -> List<Path?> {
  proved require task.requirements == requirements and index < requirements.size
  proved require every each in subjects { task.grades.get(each.subject) == each.grade }
  claim task.are_best(index, subjects, result)

  var paths: List<Path?> = subjects.map(each => {
    Path { gain: try requirements[index].gain(each.subject, each.grade), replaces: none }
  })

  var has_improved = true
  while has_improved {
    invariant task.are_real(index, subjects, paths)

    has_improved = false
    for from, leaving in subjects {
      invariant has_improved
        or every done in 0..from { task.has_no_shortcut(subjects, paths, done, subjects.size) }

      path = paths[from] else continue
      vacated = requirements[leaving.requirement else continue]
      loss = vacated.gain(leaving.subject, leaving.grade) else panic("it met its requirement")
      for to, entering in subjects {
        invariant task.are_real(index, subjects, paths) and paths[from] == path
        invariant has_improved
          or every done in 0..from { task.has_no_shortcut(subjects, paths, done, subjects.size) }
        invariant has_improved or task.has_no_shortcut(subjects, paths, from, to)

        gain = path.gain - loss + (vacated.gain(entering.subject, entering.grade) else continue)
        if paths[to] is some(known) and known.gain >= gain { continue }
        paths[to] = Path { gain, replaces: from }
        has_improved = true
      }
    }
  }

  paths
}
