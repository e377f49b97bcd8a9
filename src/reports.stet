// Writes results as CSV.
import csv
import parallel
import ./admissions { Outcome }
import ./courses { Course }
import ./placement { Candidate }
import ./sheet { new_writer }

// The files that `place` saves, in the order that it saves them.
pub table Report | file_name: Str     | header: Str {
  offers         | "offers.csv"       | "course,rank,id,name,score,choice"
  waiting        | "waiting.csv"      | "course,rank,id,name,score,choice,offer"
  alternatives   | "alternatives.csv" | "id,name,waiting_for,open_courses"
  summary        | "summary.csv"      | "course,name,places,qualified,offers,vacancies,waiting,cut_off"
}

// Returns the whole file. Without the byte-order mark, Excel would garble a name such as Ṣadé.
pub fn Report.contents(self, outcome: Outcome) -> Text {
  course_count = outcome.courses.size
  rows = match self {
    :offers => write_rows(course_count, (edit writer, at) => write_offers(edit writer, outcome, at))
    :waiting =>
      write_rows(course_count, (edit writer, at) => write_waiting(edit writer, outcome, at))
    :summary =>
      write_rows(course_count, (edit writer, at) => write_summary(edit writer, outcome, at))
    :alternatives => write_rows(outcome.applicants.size, (edit writer, at) => {
      write_alternatives(edit writer, outcome, at)
    })
  }

  "\u{feff}{@header}\n{rows}"
}

// Calls `write` for each number below `count`, on all cores, and joins the rows in order.
fn write_rows(count: Size, write: pure fn(edit csv.Writer, Size)) -> Text {
  part_count = 64
  parts = parallel.filled_by(part_count, part => {
    var writer = new_writer()
    for at in count * part / part_count..count * (part + 1) / part_count { write(edit writer, at) }
    writer.take_text()
  })

  parts.join("")
}

fn write_offers(edit writer: csv.Writer, outcome: Outcome, course: Size) {
  for at, candidate in outcome.lists[course].admitted {
    write_candidate(edit writer, outcome, course, at + 1, candidate)
    writer.end_row()
  }
}

fn write_waiting(edit writer: csv.Writer, outcome: Outcome, course: Size) {
  for at, candidate in outcome.lists[course].waiting {
    write_candidate(edit writer, outcome, course, at + 1, candidate)
    offer = outcome.offer(candidate.applicant)
    writer.write_cell(if offer is some(bid) { outcome.courses[bid.course].code } else { "" })
    writer.end_row()
  }
}

fn write_candidate(
  edit writer: csv.Writer,
  outcome: Outcome,
  course: Size,
  rank: Int,
  candidate: Candidate,
) {
  applicant = outcome.applicants[candidate.applicant]
  choice = applicant.choices.find(course) else panic("a candidate chose the course")
  writer.write_cell(outcome.courses[course].code)
  writer.write_cell("{rank}")
  writer.write_cell(applicant.id)
  writer.write_cell(applicant.name)
  writer.write_cell("{candidate.score}")
  writer.write_cell("{choice + 1}")
}

fn write_alternatives(edit writer: csv.Writer, outcome: Outcome, applicant: Size) {
  if outcome.offer(applicant) is not none { return }
  writer.write_cell(outcome.applicants[applicant].id)
  writer.write_cell(outcome.applicants[applicant].name)
  writer.write_cell(codes(outcome.courses, outcome.waiting_for(applicant).map(bid => bid.course)))
  writer.write_cell(codes(outcome.courses, outcome.alternatives(applicant)))
  writer.end_row()
}

fn codes(courses: [Course], listed: [Size]) -> Text {
  listed.map(course => courses[course].code[..]).join(" ")
}

fn write_summary(edit writer: csv.Writer, outcome: Outcome, index: Size) {
  course = outcome.courses[index]
  lists = outcome.lists[index]
  writer.write_row([
    course.code,
    course.name,
    "{course.places}",
    "{outcome.qualified_count(index)}",
    "{lists.admitted.size}",
    "{outcome.vacancies(index)}",
    "{lists.waiting.size}",
    if lists.admitted.last() is some(lowest) { "{lowest.score}" } else { "" },
  ])
}

pub fn totals(outcome: Outcome) -> Text {
  applicants = outcome.applicants.size
  offers = outcome.lists.sum(lists => lists.admitted.size)
  places = outcome.courses.sum(course => course.places)
  """
    applicants: {applicants.with_commas()}
    offers: {offers.with_commas()}
    unplaced: {(applicants - offers).with_commas()}
    vacancies: {(places - offers).with_commas()}

    """
}
