// Writes results as CSV.
import csv
import parallel
import ./admissions { Outcome }
import ./courses { Course }
import ./bids { BidNumber, candidate }
import ./labels { Labels }
import ./placement
import ./tiles { lanes }
import ./sheet { new_writer }

// The files that `place` saves, in the order that it saves them.
pub table Report | file_name: Str     | header: Str {
  offers         | "offers.csv"       | "course,rank,id,name,score,choice"
  waiting        | "waiting.csv"      | "course,rank,id,name,score,choice,offer"
  alternatives   | "alternatives.csv" | "id,name,waiting_for,open_courses"
  summary        | "summary.csv"      | "course,name,places,qualified,offers,vacancies,waiting,cut_off"
}

// Returns the whole file. Without the byte-order mark, Excel would garble a name such as Ṣadé.
pub fn Report.contents(self, outcome: Outcome) -> Text {
  course_count = outcome.courses.size
  rows = match self {
    :offers => write_rows(course_count, (edit writer, at) => write_offers(edit writer, outcome, at))
    :waiting =>
      write_rows(course_count, (edit writer, at) => write_waiting(edit writer, outcome, at))
    :summary =>
      write_rows(course_count, (edit writer, at) => write_summary(edit writer, outcome, at))
    :alternatives => write_rows(outcome.labels.size, (edit writer, at) => {
      write_alternatives(edit writer, outcome, at)
    })
  }

  "\u{feff}{@header}\n{rows}"
}

// Calls `write` for each number below `count`, on all cores, and joins the rows in order.
fn write_rows(count: Size, write: pure fn(edit csv.Writer, Size)) -> Text {
  part_count = 64
  parts = parallel.filled_by(part_count, part => {
    var writer = new_writer()
    for at in count * part / part_count..count * (part + 1) / part_count { write(edit writer, at) }
    writer.take_text()
  })

  parts.join("")
}

fn write_offers(edit writer: csv.Writer, outcome: Outcome, course: Size) {
  for at, number in outcome.admitted(course) {
    write_bid(edit writer, outcome, at + 1, number)
    writer.end_row()
  }
}

fn write_waiting(edit writer: csv.Writer, outcome: Outcome, course: Size) {
  for at, number in outcome.waiting(course) {
    write_bid(edit writer, outcome, at + 1, number)
    offer = placement.next_try(outcome.bids, outcome.bars, number)
    writer.write_cell(if offer is some((held, _)) { outcome.courses[held].code } else { "" })
    writer.end_row()
  }
}

fn write_bid(edit writer: csv.Writer, outcome: Outcome, rank: Int, number: BidNumber) {
  bid = outcome.bids.get(number)
  writer.write_cell(outcome.courses[bid.course].code)
  writer.write_cell("{rank}")
  write_label(edit writer, outcome.labels[outcome.bids.locate(number).0], bid.applicant)
  writer.write_cell("{bid.score}")
  writer.write_cell("{bid.choice + 1}")
}

fn write_label(edit writer: csv.Writer, labels: Labels, label: Size) {
  writer.write_cell(labels.id(label).utf8_lossy())
  writer.write_cell(labels.name(label).utf8_lossy())
}

fn write_alternatives(edit writer: csv.Writer, outcome: Outcome, section: Size) {
  labels = outcome.labels[section]
  list = outcome.bids.sections[section]
  vacant =
    List<Size>.filled_by(outcome.courses.size, at => at).filter(at => outcome.vacancies(at) > 0)
  var label: Size = 0, at: Size = 0
  for row in 0..labels.count {
    var wanted = List<Size>(), has_offer = false
    while at < list.size() and list.get(at).applicant == label {
      bid = list.get(at)
      wanted.push(bid.course)
      has_offer |= candidate(outcome.bids.first_numbers[section] + u32(at), bid.score)
        < outcome.bars[bid.course]
      at += 1
    }

    if not has_offer {
      qualified = outcome.eligibility[section][row / lanes]
      open = vacant.filter(course => (qualified[course / 8][row % lanes] >> (course % 8)) & 1 == 1)
      write_label(edit writer, labels, label)
      writer.write_cell(codes(outcome.courses, wanted))
      writer.write_cell(codes(outcome.courses, open))
      writer.end_row()
    }

    label = labels.after(label)
  }
}

fn codes(courses: [Course], listed: [Size]) -> Text {
  listed.map(course => courses[course].code[..]).join(" ")
}

fn write_summary(edit writer: csv.Writer, outcome: Outcome, index: Size) {
  course = outcome.courses[index]
  admitted = outcome.admitted(index)
  writer.write_row([
    course.code,
    course.name,
    "{course.places}",
    "{outcome.qualified_counts[index]}",
    "{admitted.size}",
    "{outcome.vacancies(index)}",
    "{outcome.waiting(index).size}",
    if admitted.last() is some(lowest) { "{outcome.bids.get(lowest).score}" } else { "" },
  ])
}

pub fn totals(outcome: Outcome) -> Text {
  applicants = outcome.labels.sum(labels => labels.count)
  offers = List.filled_by(outcome.courses.size, at => outcome.admitted(at).size).sum()
  places = outcome.courses.sum(course => course.places)
  """
    applicants: {applicants.with_commas()}
    offers: {offers.with_commas()}
    unplaced: {(applicants - offers).with_commas()}
    vacancies: {(places - offers).with_commas()}

    """
}
