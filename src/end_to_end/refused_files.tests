// Mistakes in the files that get a run refused, with the line that has to be mended.
import random
import server/scenarios { CommandResult, run_command, write_file }
import ../main {
  art_course, course_header, expect_refused, four_applicants, gradeless_header, overlapping_courses,
  pad_with_blanks, rows_by, with_files, with_five_applicants, with_sample,
}

test "a mistake in a file gives its name and line" with scenarios {
  with_sample(() => {
    write_file("bad.csv", "id,name,utme,choices,English\n")
    expect run_command("scores c.csv bad.csv") == CommandResult {
      exit_code: 1,
      stderr: "admit: bad.csv, line 1: there's no column called \"Mathematics\"\n",
    }
  })
}

test "an id that's repeated in other capitals is refused" with scenarios {
  with_files(overlapping_courses, "{four_applicants}u2,Udo,170,AGR,C6,C6,C6,C6\n", () => {
    expect_refused("a.csv", 6, "u2 is also on line 3")
  })
}

test "an id that's repeated in another section is refused, and the results stay" with scenarios {
  set_time_limit(120s)
  applicants = rows_by(1200, at => "U{at},{"Ada".repeat(20)},1,A")
  with_files(art_course, "{gradeless_header}{applicants}u7,Ada,1,A\n", () => {
    expect_refused("a.csv", 1202, "u7 is also on line 9")
  })
}

test "a no-break space doesn't get an applicant a second offer" with scenarios {
  courses = "{art_course}B,Botany,1,0,1,\n"
  applicants = "{gradeless_header}1001,Ada,9,A\n1001\u{a0},Ada,9,B\n"
  with_files(courses, applicants, () => { expect_refused("a.csv", 3, "1001 is also on line 2") })
}

test "a subject with two headings doesn't fill two requirements" with scenarios {
  courses = "{course_header}A,Art,1,0,1,English C6; any C6\n"
  applicants = "id,name,utme,choices,English,ENGLISH\n1,Ada,9,A,A1,A1\n"
  with_files(courses, applicants, () => {
    expect_refused("a.csv", 1, `"English" and "ENGLISH" are the same subject`)
  })
}

test "a heading that's spaced differently isn't a second subject" with scenarios {
  second = each("FurtherMaths", "fur\u{ad}ther\u{200b}maths")
  courses = "{course_header}ENG,Engineering,1,0,1,Further Maths C6; any C6\n"
  applicants = """
    id,name,utme,choices,Further Maths,{second},English
    1,Ada,200,ENG,A1,A1,F9
    2,Musa,300,ENG,,A1,A1
    """
  with_files(courses, applicants, () => {
    expect_refused("a.csv", 1, "\"Further Maths\" and \"{second}\" are the same subject")
  })
}

test "an id isn't taken for a grade" with scenarios {
  courses = "{course_header}A,Art,1,0,1,English/id C6\n"
  applicants = "id,name,utme,choices,English\nA1,Ada,9,A,\n"
  with_files(courses, applicants, () => {
    expect_refused("c.csv", 2, `a subject can't be called "id"`)
  })
}

const line_break = "a cell that opens here has a line break in it, so look for a stray quote"

test "two stray quotes don't swallow the applicants between them" with scenarios {
  applicants = """
    id,name,utme,choices,English,Biology
    U1,Ada,300,MED CSC,A1,A1
    U2,"Musa,280,MED CSC,B2,B2
    U3,Femi,260,MED CSC,B3,B3
    U4,Ngozi",240,CSC,C4,C4
    U5,Udo,170,AGR,C6,C6

    """
  with_five_applicants(() => {
    write_file("a.csv", applicants)
    expect_refused("a.csv", 3, line_break)
  })
}

test "ditto marks don't swallow a reply" with scenarios {
  replies = """
    round,id,reply,courses,note
    1,U5,accept,AGR,by phone
    1,U2,accept,CSC,"
    1,U1,decline,MED,"

    """
  with_five_applicants(() => {
    write_file("r.csv", replies)
    expect_refused("r.csv", 3, line_break)
  })
}

// Valid files, each with a named column that the results don't depend on.
const valid_files: List<(Text, Text)> = [
  (
    "c.csv",
    """
      code,name,places,minimum_utme,utme_weight,requirements,faculty
      MED,Medicine,1,250,1,Biology B3,Health
      CSC,Computing,1,200,1,English C6,
      AGR,Agriculture,2,160,1,,Science
      """,
  ),
  (
    "a.csv",
    """
      id,name,utme,choices,English,Biology,Music
      U1,Ada,300,MED CSC,A1,A1,
      U2,Musa,280,,B2,B2,C4
      U5,Udo,170,AGR,C6,C6,
      """,
  ),
  (
    "r.csv",
    """
      round,id,reply,courses,note
      1,U5,accept,AGR,by phone
      1,U1,decline,MED,
      2,,places,CSC 2,
      """,
  ),
]

// Returns a file's name and the cells on each of its lines, with some blank rows and columns.
fn random_sheet(edit rng: random.Rng) -> (Text, List<List<Text>>) {
  (file, text) = valid_files[rng.below(valid_files.size)]
  (file, pad_with_blanks(edit rng, text).lines().map(line => line.split(',').map(cell => "{cell}")))
}

fn sheet_text(edit rng: random.Rng, rows: [List<Text>]) -> Text {
  ending = ["\n", "\r\n"][rng.below(2)]
  rows.map(row => row.join(",")).join(ending) + ["", ending][rng.below(2)]
}

test "no cell of any file may hold a line break, wherever it stands" (seed: u32) with scenarios {
  var rng = random.new(seed), (file, rows) = random_sheet(edit rng)
  row = rng.below(rows.size)
  edit cell = rows[row][rng.below(rows[row].size)]
  var chars = cell.trim_chars("\"").char_list().map(char => "{char}")
  chars.insert(rng.between(0, chars.size), ["\n", "\r", "\r\n"][rng.below(3)])
  cell = "\"{chars.join("")}\""
  with_five_applicants(() => {
    write_file(file, sheet_text(edit rng, rows))
    expect_refused(file, row + 1, line_break)
  })
}

// The next quote may be another stray one, or open a cell that's rightly quoted.
test "a stray quote is refused at its line, whichever later line has the next" (seed: u32)
    with scenarios {
  var rng = random.new(seed), (file, rows) = random_sheet(edit rng)
  first = rng.below(rows.size - 1)
  last = rng.between(first + 1, rows.size - 1)
  rows[first][rng.below(rows[first].size)].insert(0, "\"")
  rows[last][rng.below(rows[last].size)] = ["\"", "Garba\"", `"Obi, Ada"`][rng.below(3)]
  with_five_applicants(() => {
    write_file(file, sheet_text(edit rng, rows))
    expect_refused(file, first + 1, line_break)
  })
}

fn unheaded(column: Int, cell: Str) -> Text {
  "column {column} has no heading, but holds \"{cell}\""
}

test "a requirement under a blank heading isn't dropped" with scenarios {
  courses = """
    code,name,places,minimum_utme,utme_weight,requirements,
    CSC,Computing,1,200,1,English C6,
    MED,Medicine,1,0,1,English C6,Biology B3
    AGR,Agriculture,2,160,1,Biology C6,

    """
  with_five_applicants(() => {
    write_file("c.csv", courses)
    expect_refused("c.csv", 3, unheaded(7, "Biology B3"))
  })
}

test "a choice under a blank heading isn't dropped" with scenarios {
  applicants = """
    id,name,utme,choices,,English,Biology
    U1,Ada,300,MED,,A1,A1
    U2,Musa,280,MED,AGR,B2,B2

    """
  with_five_applicants(() => {
    write_file("a.csv", applicants)
    expect_refused("a.csv", 3, unheaded(5, "AGR"))
  })
}

test "a column with no heading is refused as soon as anything can be seen in it" (seed: u32)
    with scenarios {
  var rng = random.new(seed), (file, rows) = random_sheet(edit rng)
  header = rows.find_where(row => row.any(cell => cell is "code" | "id")) else panic("it has one")
  width = copy rows[header].size
  column = rng.between(0, width)
  unseen: List<Text> = ["", " ", "\t", "\u{3000}", "\u{200b}\u{ad}"]
  for edit row in rows {
    if row.size == width { row.insert(column, unseen[rng.below(unseen.size)]) }
  }

  // It may be the only thing in its row.
  row = rng.between(header + 1, rows.size)
  if row == rows.size or rows[row].size != width + 1 {
    rows.insert(row, List.filled(width + 1, ""))
  }

  seen = ["CSC", "A1", "Biology B3", "0", "-", "!", "é"][rng.below(7)]
  rows[row][column] = unseen[rng.below(unseen.size)] + seen
  if rng.below(4) == 0 { rows[row][column] = "\"{rows[row][column]}\"" }
  with_five_applicants(() => {
    write_file(file, sheet_text(edit rng, rows))
    expect_refused(file, row + 1, unheaded(column + 1, seen))
  })
}
