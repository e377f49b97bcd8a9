import random
import ./applicant_file { Applications }
import ./course_file { Catalog }
import ./courses { Applicant }
import ./plain

fn outcome_of(catalog: Catalog, applicants: [Applicant], subject_count: Size) -> Outcome {
  from catalog

  applications = Applications { applicants, subjects: List.filled(subject_count, "") }
  decide(sections.of_applications<Bidder>(applications, catalog))
}

data Entry { applicant: Int, score: Int }

// In these tests, an applicant's id is their position.
fn entries(outcome: Outcome, numbers: [BidNumber]) -> List<Entry> {
  numbers.map(number => {
    bid = outcome.bids.get(number)
    id = outcome.labels[outcome.bids.locate(number).0].id(bid.applicant)
    Entry { applicant: id.to_int() else panic("it's a number"), score: bid.score }
  })
}

// Checks the rules in NOTES.md, with nothing but the plain check and the offers themselves.
fn expect_rules_hold(seed: Int, applicant_count: Size, most_places: Size) {
  var rng = random.new(seed)
  courses = List.filled_by(5, _ => {
    Course { ..plain.random_course(edit rng), places: rng.between(0, most_places) }
  })

  applicants = List.filled_by(applicant_count, at => {
    Applicant {
      ..plain.random_applicant(edit rng),
      id: "{at}",
      choices: rng.sample([0, 1, 2, 3, 4], rng.below(5)),
    }
  })

  catalog = Catalog { courses }
  outcome = outcome_of(catalog, applicants, plain.subject_count)
  standings = List.filled_by(applicants.size, at => outcome.standing(at))
  offers = standings.map(standing => standing.offer.map(bid => Int(bid.course)))
  for at, offer in offers {
    course = offer else continue
    expect applicants[at].choices.has(course)
    expect standings[at].offer?.score == plain.score(courses[course], applicants[at])
  }

  for index, course in courses {
    is_vacant = offers.count(offer => offer == index) < course.places
    var admitted = List<Entry>(), waiting = List<Entry>()
    for at, applicant in applicants {
      found = plain.score(course, applicant)
      expect standings[at].alternatives.has(index) == (is_vacant and found is not none)
      candidate = Entry { applicant: at, score: found else continue }
      is_waiting = prefers(applicant, index, offers[at])
      expect standings[at].waiting_for.any(number => outcome.bids.get(number).course == index)
        == is_waiting
      if is_waiting { waiting.push(candidate) }
      if offers[at] == index { admitted.push(candidate) }
    }

    expect outcome.qualified_counts[index]
      == applicants.count(each => plain.score(course, each) is not none)
    expect admitted.size <= course.places
    expect waiting.is_empty() or not is_vacant

    // Everyone who is admitted ranks above everyone who waits.
    ranked = (admitted + waiting).sorted_by(each => (-each.score, each.applicant))
    expect entries(outcome, outcome.admitted(index)) == ranked[..admitted.size]
    expect entries(outcome, outcome.waiting(index)) == ranked[admitted.size..]
    expect ranked[..admitted.size].all(each => admitted.has(each))
  }
}

fn prefers(applicant: Applicant, course: Int, offer: Int?) -> Bool {
  wanted = applicant.choices.find(course) else return false
  offer is not some(offered) or applicant.choices[wanted + 1..].has(offered)
}

test "the rules hold in a small admission" (seed: u32, applicant_count: u8) {
  expect_rules_hold(seed, applicant_count % 30, most_places: 5)
}

test "the rules hold over several batches" {
  expect_rules_hold(each(1, 2), 4 * lanes + 70, most_places: 150)
}

test "there may be no courses" {
  catalog = Catalog {}
  expect outcome_of(catalog, [Applicant { grades: [] }], 0).standing(0) == Standing {}
}
