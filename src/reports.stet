// Writes results as CSV.
import csv
import ./assignment
import ./courses { Applicant, Course }

// Names come from applicants, so a spreadsheet mustn't run one as a formula.
fn new_writer() -> csv.Writer { csv.Writer.for_people(',', line_ending: :lf) }

// Passes `add` a row for each course that each applicant qualifies for.
pub fn write_scores<E>(courses: [Course], applicants: [Applicant], add: fn([u8]) fails E) {
  var writer = new_writer()
  add("id,course,score\n")
  for applicant in applicants {
    for course in courses {
      found = assignment.best(course, applicant) else continue
      writer.write_row([applicant.id, course.code, "{found.score}"])
    }

    add(writer.take_text())
  }
}
