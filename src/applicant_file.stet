// The plain reader of applications, which says what a file means and explains its mistakes.
// src/scanner.stet is the fast one. README.md describes the format.
import csv
import parallel
import unicode
import csv/split
import ./course_file { Catalog, personal_columns }
import ./courses { Applicant, Points, Subject, max_utme, not_taken, parse_grade }
import ./sheet { BadCell, Headings, Mistake }

pub data Applications {
  applicants: List<Applicant>,
  subjects: List<Text>,  // The catalog's subjects, and then those that no course names.
}

// No column has two meanings, since the fast reader takes each just once.
pub data Header {
  headings: Headings,
  id: Size,
  name: Size,
  utme: Size,
  choices: Size,
  subjects: List<Text>,
  subject_columns: List<Size>,
} where Set.of(subject_columns + [id, name, utme, choices]).size == subject_columns.size + 4

// Some whole rows of the file.
type Piece { text: Str, first_line: Int }

type Row { line: Int, applicant: Applicant }

pub fn parse(text: Str, catalog: Catalog, piece_size: Size = 1 << 17) -> Applications
    fails Mistake {
  claim if succeeds {
    result.applicants.all_distinct(each => each.id.upper_ascii())
  }

  header = parse_header(text, catalog)
  pieces = parallel.map(cut(text, piece_size), piece => parse_piece(piece, header, catalog))

  var applicants = List<Applicant>(), lines = Map<Text, Int>()
  for rows in take pieces {
    invariant are_noted_once(applicants, lines)

    for row in take rows {
      if lines.put(row.applicant.id.upper_ascii(), row.line) is some(first_line) {
        fail Mistake { line: row.line, message: "{row.applicant.id} is also on line {first_line}" }
      }

      applicants.push(take row.applicant)
    }
  }

  Applications { applicants, subjects: header.subjects }
}

spec fn are_noted_once(applicants: [Applicant], lines: Map<Text, Int>) -> Bool {
  applicants.all_distinct(each => each.id.upper_ascii())
    and every each in applicants { lines.has(each.id.upper_ascii()) }
}

pub fn parse_header(text: Str, catalog: Catalog) -> Header fails Mistake {
  var reader = csv.reader(text, ',')
  headings = sheet.read_headings(edit reader)
  var subjects = copy catalog.subjects
  for name in headings.names {
    if not name.is_empty() and not personal_columns.has(name) { subjects.push_unique(name) }
  }

  // allow(slow-guard): a file has one header.
  header = Header {
    headings,
    id: headings.column("id"),
    name: headings.column("name"),
    utme: headings.column("utme"),
    choices: headings.column("choices"),
    // A subject that's misspelled in either file is caught here, before it costs anyone a place.
    subject_columns: subjects.map(subject => headings.column(subject)),
    subjects,
  }

  refuse_repeated_subjects(header)
  header
}

// A subject with two columns could fill two requirements.
fn refuse_repeated_subjects(header: Header) fails Mistake {
  var seen = Map<Text, Text>()
  for subject in header.subjects {
    key = unicode.name_key(sheet.without_unseen(subject))
    earlier = seen.put(key, subject) else continue
    fail Mistake {
      line: header.headings.line,
      message: "\"{earlier}\" and \"{subject}\" are the same subject",
    }
  }
}

fn cut(text: Str, piece_size: Size) -> List<Piece> {
  var pieces = List<Piece>(), start = 0, first_line = 1
  for end in split.split_offsets(text.bytes, piece_size) + [text.size] {
    rows = text.slice(start, end) else panic("a row ends after a line feed")
    pieces.push(Piece { text: rows, first_line })
    first_line += rows.bytes.count(byte => byte == '\n')
    start = end
  }

  pieces
}

fn parse_piece(piece: Piece, header: Header, catalog: Catalog) -> List<Row> fails Mistake {
  lines_before = piece.first_line - 1
  var reader = csv.reader(piece.text, ','), rows = List<Row>()
  while sheet.next_row(edit reader) catch e { fail Mistake { ..e, line: lines_before + e.line } } {
    line = lines_before + reader.line
    if line <= header.headings.line { continue }
    applicant = parse_row(reader.row, header, catalog) catch e {
      fail Mistake { line, message: e.message }
    }

    rows.push(Row { line, applicant })
  }

  rows
}

// Reads some rows that come after the header.
pub fn parse_rows(text: Str, header: Header, catalog: Catalog) -> List<Applicant> {
  var reader = csv.reader(text, ','), applicants = List<Applicant>()
  while sheet.next_row(edit reader) { applicants.push(parse_row(reader.row, header, catalog)) }
  applicants
}

fn parse_row(cells: [Text], header: Header, catalog: Catalog) -> Applicant fails BadCell {
  header.headings.check_row(cells)
  id = sheet.trim(cells[header.id])
  if id.is_empty() { fail BadCell { message: "the id is blank" } }

  var grades = List<Points>.filled(header.subjects.size, not_taken)
  for subject, column in header.subject_columns {
    cell = sheet.trim(cells[column])
    if cell.is_empty() { continue }
    grades[subject] = parse_grade(cell) else fail BadCell {
      message: "\"{cell}\" in {header.subjects[subject]} isn't a grade from A1 to F9",
    }
  }

  Applicant {
    id,
    name: sheet.trim(cells[header.name]),
    utme: sheet.whole_number("utme", cells[header.utme], max_utme),
    grades,
    choices: parse_choices(cells[header.choices], catalog),
  }
}

pub fn parse_choices(cell: Str, catalog: Catalog) -> List<Size> fails BadCell {
  var choices = List<Size>()
  for code in sheet.words(cell) {
    course = catalog.course_called(code)
    if choices.has(course) { fail BadCell { message: "{code} is chosen twice" } }
    choices.push(course)
  }

  choices
}
