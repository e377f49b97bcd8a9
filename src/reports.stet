// Writes results as CSV.
import csv
import parallel
import ./courses { Applicant, Course }
import ./tiles { Checker, batch_size }

// Names come from applicants, so a spreadsheet mustn't run one as a formula.
fn new_writer() -> csv.Writer { csv.Writer.for_people(',', line_ending: :lf) }

// Passes `add` a row for each course that each applicant qualifies for.
pub fn write_scores<E>(checker: Checker, applicants: [Applicant], add: fn([u8]) fails E) {
  add("id,course,score\n")
  for part in applicants.chunks(32 * batch_size) {
    for rows in parallel.map(part.chunks(batch_size).list(), batch => score_rows(checker, batch)) {
      add(rows)
    }
  }
}

fn score_rows(checker: Checker, applicants: [Applicant]) -> Text {
  var writer = new_writer()
  scores = checker.check(applicants)
  for at, applicant in applicants {
    for index, course in checker.courses {
      score = scores.get(at, index) else continue
      writer.write_cell(applicant.id)
      writer.write_cell(course.code)
      writer.write_cell("{score}")
      writer.end_row()
    }
  }

  writer.take_text()
}
