// Reads the office's courses. README.md describes the format.
import csv
import ./courses {
  Alternative, Course, Grade, Requirement, Score, Subject, max_score, max_utme, parse_grade,
}
import ./sheet { BadCell, Headings, Mistake }

// The most that a weight, a count or a number of places can be.
const max_number = max_score

// Every other column of the applicants file is a subject.
pub const personal_columns: List<Text> = ["id", "name", "utme", "choices"]

pub data Catalog {
  courses: List<Course> = [],
  by_code: Map<Text, Size> = Map(),
  subjects: List<Text> = [],  // The subjects that the requirements name.
}

type Columns {
  headings: Headings,
  code: Size,
  name: Size,
  places: Size,
  minimum_utme: Size,
  utme_weight: Size,
  requirements: Size,
}

pub fn parse(text: Str) -> Catalog fails Mistake {
  var reader = csv.reader(text, ','), catalog = Catalog {}
  headings = sheet.read_headings(edit reader)
  columns = Columns {
    headings,
    code: headings.column("code"),
    name: headings.column("name"),
    places: headings.column("places"),
    minimum_utme: headings.column("minimum_utme"),
    utme_weight: headings.column("utme_weight"),
    requirements: headings.column("requirements"),
  }

  while sheet.next_row(edit reader) {
    catalog.add(reader.row, columns) catch e {
      fail Mistake { line: reader.line, message: e.message }
    }
  }

  catalog
}

fn Catalog.add(edit self, row: [Text], columns: Columns) {
  columns.headings.check_row(row)
  code = sheet.trim(row[columns.code])
  if sheet.words(code).size != 1 {
    fail BadCell { message: "a course's code has to be one word, not \"{code}\"" }
  }

  if @by_code.has(code) { fail BadCell { message: "two courses have the code {code}" } }

  var requirements = List<Requirement>()
  for part in row[columns.requirements].split(';') {
    text = sheet.trim(part)
    if not text.is_empty() { requirements.push(@parse_requirement(text)) }
  }

  course = Course {
    code,
    name: sheet.trim(row[columns.name]),
    places: parse_places(row[columns.places]),
    minimum_utme: sheet.whole_number("minimum_utme", row[columns.minimum_utme], max_utme),
    utme_weight: sheet.whole_number("utme_weight", row[columns.utme_weight], max_number),
    requirements,
  }

  if not course.scores_fit() {
    fail BadCell { message: "these weights could give a score above {max_score.with_commas()}" }
  }

  @by_code[code] = @courses.size
  @courses.push(course)
}

pub fn Catalog.course_called(self, code: Str) -> Size fails BadCell {
  @by_code.get(code) else fail BadCell { message: "there's no course {code}" }
}

pub fn parse_places(text: Str) -> Size fails BadCell {
  sheet.whole_number("places", text, max_number)
}

// Reads a requirement such as "2 of Physics/Chemistry C6/Geography B3 x2".
fn Catalog.parse_requirement(edit self, text: Str) -> Requirement {
  var rest = text, count: Size = 1, weight: Score = 1
  if rest.cut_last(' ') is (before, some(last)) and last.strip_prefix("x") is some(number) {
    weight = sheet.whole_number("a weight", number, max_number)
    rest = sheet.trim(before)
  }

  without_weight = rest
  if rest.cut_text(" of ") is (before, some(after)) and is_digits(sheet.trim(before)) {
    count = sheet.whole_number("a number of subjects", before, max_number)
    if count == 0 { fail BadCell { message: "\"{text}\" asks for no subjects" } }
    rest = after
  }

  var alternatives = List<Alternative>(), awaiting_grade = List<Subject?>()
  for part in rest.split('/') {
    (name, grade) = split_off_grade(sheet.trim(part))
    if name.is_empty() {
      fail BadCell { message: "a subject is missing in \"{text}\"" }
    }

    awaiting_grade.push(if name == "any" { none } else { @subject_called(name) })
    minimum = grade else continue
    for subject in awaiting_grade { alternatives.push(Alternative { subject, minimum }) }
    awaiting_grade.clear()
  }

  if not awaiting_grade.is_empty() {
    fail BadCell { message: "\"{text}\" needs a minimum grade, such as C6, after its last subject" }
  }

  Requirement { alternatives, count, weight, text: without_weight }
}

fn is_digits(text: Str) -> Bool {
  not text.is_empty() and text.bytes.all(byte => byte.is_digit())
}

fn split_off_grade(text: Str) -> (Str, Grade?) {
  if parse_grade(text) is some(grade) { return ("", grade) }
  if text.cut_last(' ') is (name, some(last)) and parse_grade(last) is some(grade) {
    return (sheet.trim(name), grade)
  }

  (text, none)
}

fn Catalog.subject_called(edit self, name: Str) -> Subject {
  if personal_columns.has(name) {
    fail BadCell { message: "a subject can't be called \"{name}\"" }
  }

  if @subjects.find_where(each => each == name) is some(subject) { return subject }
  @subjects.push(name)
  @subjects.size - 1
}
