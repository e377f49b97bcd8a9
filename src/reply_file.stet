// Reads the applicants' replies, and the revisions of places. README.md describes the format.
import csv
import ./applicant_file
import ./course_file { Catalog }
import ./courses { Applicant }
import ./history { Round, last_round }
import ./sheet { BadCell, Headings, Mistake }

// Each course is a position in the list of courses.
pub type Answer = accept(Size) | decline(Size) | withdraw | request(List<Size>)

// `applicant` is a position in the applicants file.
pub data Reply { line: Int, applicant: Size, answer: Answer }

// A course's new number of places.
pub data Revision { line: Int, course: Size, places: Size }

// One round's rows, in the order of the file.
pub data RoundRows { round: Round, replies: List<Reply> = [], revisions: List<Revision> = [] }

type Row = reply(Reply) | revision(Revision)

type Columns { headings: Headings, round: Size, id: Size, reply: Size, courses: Size }

// Returns the rounds that have any rows, from the earliest on.
pub fn parse(text: Str, catalog: Catalog, applicants: [Applicant]) -> List<RoundRows>
    fails Mistake {
  var reader = csv.reader(text, ',')
  headings = sheet.read_headings(edit reader)
  columns = Columns {
    headings,
    round: headings.column("round"),
    id: headings.column("id"),
    reply: headings.column("reply"),
    courses: headings.column("courses"),
  }

  var by_id = Map<Text, Size>()
  for at, applicant in applicants { by_id[applicant.id.upper_ascii()] = at }

  var rounds = List.filled_by(last_round + 1, round => RoundRows { round: Round(round) })
  var reply_lines = Map<(Round, Size), Int>(), revision_lines = Map<(Round, Size), Int>()
  while sheet.next_row(edit reader) {
    line = reader.line
    (round, row) = parse_row(reader.row, line, columns, catalog, by_id) catch e {
      fail Mistake { line, message: e.message }
    }

    match take row {
      :reply(reply) => {
        if reply_lines.put((round, reply.applicant), line) is some(first) {
          id = applicants[reply.applicant].id
          fail Mistake { line, message: "{id} already replied in round {round}, on line {first}" }
        }

        rounds[round].replies.push(reply)
      }
      :revision(revision) => {
        if revision_lines.put((round, revision.course), line) is some(first) {
          code = catalog.courses[revision.course].code
          fail Mistake {
            line,
            message: "{code}'s places were already revised in round {round}, on line {first}",
          }
        }

        rounds[round].revisions.push(revision)
      }
    }
  }

  rounds.retain(rows => not rows.replies.is_empty() or not rows.revisions.is_empty())
  rounds
}

fn parse_row(
  row: [Text],
  line: Int,
  columns: Columns,
  catalog: Catalog,
  by_id: Map<Text, Size>,
) -> (Round, Row) fails BadCell {
  columns.headings.check_row(row)
  round = parse_round(row[columns.round])
  (id, word) = (sheet.trim(row[columns.id]), sheet.trim(row[columns.reply]))
  if word.equals_no_case_ascii("places") {
    if not id.is_empty() { fail BadCell { message: "{word} can't have an id" } }
    return (round, :revision(parse_revision(row[columns.courses], line, catalog)))
  }

  applicant = by_id.get(id.upper_ascii())
    else fail BadCell { message: "there's no applicant \"{id}\"" }
  named = applicant_file.parse_choices(row[columns.courses], catalog)
  (round, :reply(Reply { line, applicant, answer: parse_answer(word, named) }))
}

fn parse_revision(cell: Str, line: Int, catalog: Catalog) -> Revision fails BadCell {
  [code, number] = sheet.words(cell)
    else fail BadCell { message: "places needs just a course and a number, not \"{cell}\"" }

  Revision { line, course: catalog.course_called(code), places: course_file.parse_places(number) }
}

fn parse_round(cell: Str) -> Round fails BadCell {
  if sheet.trim(cell).parse_digits(10) is some(round) and 1 <= round <= last_round {
    return Round(round)
  }

  fail BadCell { message: "round has to be a whole number from 1 to {last_round}, not \"{cell}\"" }
}

fn parse_answer(word: Str, named: [Size]) -> Answer fails BadCell {
  match word.lower_ascii() {
    "accept" if named is [course] => :accept(course)
    "decline" if named is [course] => :decline(course)
    "withdraw" if named.is_empty() => :withdraw
    "request" if not named.is_empty() => :request(named)
    "accept" | "decline" => fail BadCell { message: "{word} has to name just the offered course" }
    "withdraw" => fail BadCell { message: "{word} can't name a course" }
    "request" => fail BadCell { message: "{word} has to name a course" }
    else => fail BadCell { message: "\"{word}\" isn't accept, decline, withdraw or request" }
  }
}
