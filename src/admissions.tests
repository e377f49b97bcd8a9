import random
import ./plain

// Checks the rules in NOTES.md, with nothing but the plain check and the offers themselves.
fn expect_rules_hold(seed: Int, applicant_count: Size, most_places: Size) {
  var rng = random.new(seed)
  courses = List.filled_by(5, _ => {
    Course { ..plain.random_course(edit rng), places: rng.between(0, most_places) }
  })

  applicants = List.filled_by(applicant_count, _ => {
    Applicant {
      ..plain.random_applicant(edit rng),
      choices: rng.sample([0, 1, 2, 3, 4], rng.below(5)),
    }
  })

  outcome = decide(courses, applicants, plain.subject_count)
  offers = List.filled_by(applicants.size, at => outcome.offer(at)?.course)
  for at, offer in offers {
    course = offer else continue
    expect applicants[at].choices.has(course)
    expect outcome.offer(at)?.score == plain.score(courses[course], applicants[at])
  }

  for index, course in courses {
    is_vacant = offers.count(offer => offer == index) < course.places
    var admitted = List<Candidate>(), waiting = List<Candidate>()
    for at, applicant in applicants {
      found = plain.score(course, applicant)
      expect outcome.alternatives(at).has(index) == (is_vacant and found is not none)
      candidate = Candidate { applicant: at, score: found else continue }
      is_waiting = prefers(applicant, index, offers[at])
      expect outcome.waiting_for(at).any(bid => bid.course == index) == is_waiting
      if is_waiting { waiting.push(candidate) }
      if offers[at] == index { admitted.push(candidate) }
    }

    expect outcome.qualified_count(index)
      == applicants.count(each => plain.score(course, each) is not none)
    expect admitted.size <= course.places
    expect waiting.is_empty() or not is_vacant

    // Everyone who is admitted ranks above everyone who waits.
    ranked = (admitted + waiting).sorted_by(each => (-each.score, each.applicant))
    expect outcome.lists[index]
      == Lists { admitted: ranked[..admitted.size], waiting: ranked[admitted.size..] }
    expect ranked[..admitted.size].all(each => admitted.has(each))
  }
}

fn prefers(applicant: Applicant, course: Int, offer: Int?) -> Bool {
  wanted = applicant.choices.find(course) else return false
  offer is not some(offered) or applicant.choices[wanted + 1..].has(offered)
}

test "the rules hold in a small round" (seed: u32, applicant_count: u8) {
  expect_rules_hold(seed, applicant_count % 30, most_places: 5)
}

test "the rules hold over several batches" {
  expect_rules_hold(each(1, 2), 4 * lanes + 70, most_places: 150)
}

test "there may be no courses" {
  outcome = decide([], [Applicant { grades: [] }], 0)
  expect outcome.offer(0) is none and outcome.alternatives(0) == []
}
