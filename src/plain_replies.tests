// A plain version of the rounds of replies, which makes up replies and revisions as it goes.
import random
import ./applicant_file
import ./course_file
import ./courses { Applicant, Course }
import ./plain_admission { Person, Position, Wish, csv_text, results_of }

// A replies file's rows, and what `place` and `changes` should make of them.
pub data Story {
  rows: List<List<Text>>,
  misfits: List<List<Text>>,  // Any one of these, if it's added, should get the file refused.
  bad_cuts: List<BadCut>,
  reports: List<Text>,
  totals: Text,
  changes: Text,
}

// A file whose last round would break rule 7. It starts with that round's revisions, and any of
// these errors would be true of it.
pub data BadCut { rows: List<List<Text>>, errors: List<Text> }

type Word = accept | decline | withdraw | request

fn fits(word: Word, named: [Int], person: Person, position: Position) -> Bool {
  not person.has_withdrawn and match word {
    :accept | :decline => named is [course] and position.offer == course
    :withdraw => named.is_empty()
    :request =>
      position.offer is none and named.size > 0 and named.all(each => position.open.has(each))
  }
}

fn reply(edit person: Person, word: Word, named: [Int], round: Int) {
  (person.has_accepted, person.has_withdrawn) = (word is :accept, word is :withdraw)
  match word {
    :accept => person.wishes.retain(wish => wish.course == named[0])
    :decline => while person.wishes.pop() is some(wish) and wish.course != named[0] {}
    :withdraw => person.wishes.clear()
    :request => for course in named {
      person.wishes.push(Wish { course, choice: person.choice_count, round })
      person.choice_count += 1
    }
  }
}

// Most of these fit.
fn random_reply(edit rng: random.Rng, position: Position, course_count: Size) -> (Word, List<Int>) {
  if rng.below(4) == 0 {
    all = List.filled_by(course_count, at => at)
    return (Word.all[rng.below(4)], rng.sample(all, min(rng.below(3), course_count)))
  }

  if position.offer is some(course) {
    return (if rng.below(3) == 0 { :accept } else { :decline }, [course])
  }

  (:request, rng.sample(position.open, min(rng.between(1, 3), position.open.size)))
}

// This is rule 7 of NOTES.md. Nothing in the plain version sets out to keep it.
fn is_no_worse(before: Person, after: Person, was: Size?, now: Size?) -> Bool {
  held = before.wishes.find_where(wish => wish.course == was) else return true
  before.wishes[..held + 1].any(wish => wish.course == now)
    and (now == was or not after.has_accepted)
}

// Returns some courses, each with a number of places. Most of those are near its count of offers.
fn random_revisions(
  edit rng: random.Rng,
  positions: [Position],
  course_count: Size,
) -> List<(Int, Int)> {
  all = List.filled_by(course_count, at => at)
  rng.sample(all, min(rng.below(4), course_count)).map(course => {
    offers = positions.count(position => position.offer == course)
    numbers = [0, max(offers - 1, 0), offers, offers + 1, rng.below(2 * offers + 3), 0x7fff_ffff]
    (course, numbers[rng.below(numbers.size)])
  })
}

pub fn random_story(
  edit rng: random.Rng,
  courses_text: Str,
  applicants_text: Str,
  round_count: Size,
) -> Story {
  catalog = course_file.parse(courses_text)
  var courses = copy catalog.courses, bad_cuts = List<BadCut>()
  applicants = applicant_file.parse(applicants_text, catalog).applicants
  var people = applicants.map(Person.new), rows = List<List<Text>>(), misfits = List<List<Text>>()
  var results = results_of(courses, applicants, people, has_replies: true)
  var earlier = results.positions
  for round in rng.sample(List.filled_by(99, at => at + 1), round_count).sorted() {
    (before, positions, row_count) = (copy people, copy results.positions, rows.size)
    var leavers = Set<Int>()
    for at, position in positions {
      if rng.below(3) == 0 { continue }
      (word, named) = random_reply(edit rng, position, courses.size)
      codes = named.map(course => courses[course].code).join(" ")
      row: List<Text> = ["{round}", applicants[at].id.lower_ascii(), word.name, codes]
      if not fits(word, named, people[at], position) {
        misfits.push(row)
        continue
      }

      rows.push(row)
      reply(edit people[at], word, named, round)
      if word is :decline | :withdraw { leavers.add(at) }
    }

    // While the revisions leave someone worse off, they make a bad cut, and one is dropped.
    var revisions = random_revisions(edit rng, positions, courses.size)
    loop {
      var revised = copy courses
      for (course, places) in revisions { revised[course].places = places }
      results = results_of(revised, applicants, people, has_replies: true)
      losers = List.filled_by(people.size, at => at).filter(at => {
        (was, now) = (positions[at].offer, results.positions[at].offer)
        not leavers.has(at) and not is_no_worse(before[at], people[at], was, now)
      })

      cells = revisions.map(((course, places)) => "{courses[course].code} {places}")
      revision_rows: List<List<Text>> = cells.map(cell => ["{round}", "", "places", cell])
      if losers.is_empty() {
        rows.append(revision_rows)
        courses = revised
        break
      }

      var errors = List<Text>()
      for at, (course, places) in revisions {
        loser = losers.first_where(each => positions[each].offer == course) else continue
        if places >= positions.count(position => position.offer == course) { continue }
        cut = "cutting {courses[course].code} to {places.with_noun("place", "places")}"
        errors.push(
          "line {at + 2}: in round {round}, {cut} would take away {applicants[loser].id}'s offer"
        )
      }

      expect not errors.is_empty()  // Nothing but a cut ever leaves anyone worse off.
      bad_cuts.push(BadCut { rows: revision_rows + rows, errors })
      _ = revisions.pop()
    }

    if rows.size > row_count { earlier = positions }  // A round with no rows isn't in the file.
  }

  rng.shuffle(edit rows)
  Story {
    rows,
    misfits,
    bad_cuts,
    totals: totals_of(courses, people, results.positions),
    changes: changes_of(courses, applicants, earlier, results.positions),
    reports: results.reports,
  }
}

fn totals_of(courses: [Course], people: [Person], positions: [Position]) -> Text {
  offers = positions.count(position => position.offer is not none)
  withdrawn = people.count(person => person.has_withdrawn)
  counts = [
    ("applicants", people.size),
    ("offers", offers),
    ("unplaced", people.size - offers - withdrawn),
    ("vacancies", courses.sum(course => course.places) - offers),
    ("withdrawn", withdrawn),
  ]
  counts.map(((name, count)) => "{name}: {count.with_commas()}\n").join("")
}

fn changes_of(
  courses: [Course],
  applicants: [Applicant],
  was: [Position],
  now: [Position],
) -> Text {
  var rows: List<List<Text>> = [["id", "name", "was", "now"]]
  for at, applicant in applicants {
    codes: List<Text> = [was[at].offer, now[at].offer].map(
      offer => offer.map(course => "{courses[course].code}") else ""
    )
    if codes[0] != codes[1] { rows.push([applicant.id, applicant.name] + codes) }
  }

  csv_text(rows)
}

// No cell has a line break or a quote.
pub fn text_of(rows: [List<Text>]) -> Text {
  rows.map(row => "{row.map(cell => "\"{cell}\"").join(",")}\n").join("")
}
