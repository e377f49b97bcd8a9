// What the tests in src/end_to_end/ share. Those run the real main on a simulated machine, and have
// a file for each subject.
//
// On that machine the courses are in c.csv, the applicants in a.csv and the replies in r.csv, and
// the reports are saved in the folder `out`.
import random
import server/scenarios { CommandResult, read_file, run_command, write_file }
import ./plain_admission
import ./reports { Report }

// Making files

pub const sample_courses: [u8] = embed "../sample/courses.csv"
pub const sample_applicants: [u8] = embed "../sample/applicants.csv"

pub const course_header = "code,name,places,minimum_utme,utme_weight,requirements\n"
pub const gradeless_header = "id,name,utme,choices\n"
pub const reply_header = "round,id,reply,courses\n"

// Its code is A, and everyone qualifies for its one place.
pub const art_course = "{course_header}A,Art,1,0,1,\n"

// Both choose A. One name is a formula, and the other has a comma.
pub const awkwardly_named_applicants = "{gradeless_header}1,=1+1,9,A\n2,\"Obi, Ada\",8,A\n"

// One subject could fill either of AGR's requirements, and English either of ECO's.
pub const overlapping_courses = course_header + """
  AGR,Agriculture,1,160,1,Biology/Agriculture C6 x3; Physics C6/Agriculture B3
  ECO,Economics,1,200,2,English C6; 2 of any C5

  """

// With those courses, Ada has AGR and Ngozi has ECO.
pub const four_applicants = """
  id,name,utme,choices,English,Biology,Agriculture,Physics
  U1,Ada,200,ECO AGR,C6,C5,A1,F9
  U2,Musa,199,AGR,A1,D7,A1,D7
  U3,Femi,160,AGR,F9,C6,B2,C6
  U4,Ngozi,250,ECO,B3,B2,C4,

  """

pub fn rows_by(count: Size, row: fn(Int) -> Text) -> Text {
  List.filled_by(count, at => "{row(at)}\n").join("")
}

// Adds blank rows of any width, and columns with no name. No cell of the file may have a comma.
pub fn pad_with_blanks(edit rng: random.Rng, file: Str) -> Text {
  blanks: List<Text> = ["", " ", "\u{a0}", `""`]
  var rows = file.lines().map(line => line.split(',').map(cell => "{cell}"))
  for _ in 0..rng.below(4) {
    at = rng.between(0, rows[0].size)
    for edit row in rows { row.insert(at, blanks[rng.below(blanks.size)]) }
  }

  for _ in 0..rng.below(4) {
    row = List.filled_by(rng.between(1, 20), _ => blanks[rng.below(blanks.size)])
    rows.insert(rng.between(0, rows.size), row)
  }

  rows_by(rows.size, at => rows[at].join(","))
}

// Setting up the machine

// Runs a test's commands on a machine that has no files.
pub fn on_empty_machine(scene: fn()) { scenarios.run(main, autostart: false, scene) }

// Runs them on one that has these two files, and a replies file with no rows yet.
pub fn with_files(courses: [u8], applicants: [u8], scene: fn()) {
  on_empty_machine(() => {
    write_file("c.csv", courses)
    write_file("a.csv", applicants)
    write_replies("")
    scene()
  })
}

pub fn with_sample(scene: fn()) { with_files(sample_courses, sample_applicants, scene) }

// Before any reply, Ada has MED, Musa has CSC and Udo has one of AGR's two places.
pub fn with_five_applicants(scene: fn()) {
  courses = course_header + """
    MED,Medicine,1,250,1,Biology B3
    CSC,Computing,1,200,1,English C6
    AGR,Agriculture,2,160,1,Biology C6
    """
  applicants = """
    id,name,utme,choices,English,Biology
    U1,Ada,300,MED CSC,A1,A1
    U2,Musa,280,MED CSC,B2,B2
    U3,Femi,260,MED CSC,B3,B3
    U4,Ngozi,240,CSC,C4,C4
    U5,Udo,170,AGR,C6,C6
    """
  with_files(courses, applicants, scene)
}

pub fn write_replies(rows: Str) { write_file("r.csv", reply_header + rows) }

// Running commands, and checking what they did

pub const place_command = "place c.csv a.csv --out out"

pub fn run_with_replies(command: Str, rows: Str) -> CommandResult {
  write_replies(rows)
  run_command("{command} --replies r.csv")
}

// Returns each report's text, or none if it's missing.
pub fn saved_reports() -> List<Text?> {
  Report.all.map(report => read_file("out/{report.file_name}"))
}

// Returns the lines of one saved report.
pub fn rows_of(file: Str) -> List<Text> {
  text = read_file("out/{file}") else panic("the report was saved")
  (text.strip_prefix("\u{feff}") else panic("it has a byte-order mark")).lines()
    .map(line => "{line}")
}

// Expects `scores` and `place` to give these results.
pub fn expect_results(courses: Str, applicants: Str, expected: plain_admission.Results) {
  with_files(courses, applicants, () => {
    expect run_command("scores c.csv a.csv") == CommandResult { stdout: expected.scores }
    expect run_command(place_command).exit_code == 0
    for at, text in saved_reports() { expect text == expected.reports[at] }
  })
}

// Expects `changes` to print these rows after these replies.
pub fn expect_changes(replies: Str, rows: Str) {
  expect run_with_replies("changes c.csv a.csv", replies)
    == CommandResult { stdout: "id,name,was,now\n{rows}" }
}

// Expects every command that reads this file to refuse it, and to leave the earlier results alone.
// `scores` and a `place` with no replies use the fast reader, and the others the plain one.
pub fn expect_refused(file: Str, line: Int, message: Str) {
  for report in Report.all { write_file("out/{report.file_name}", "earlier") }

  var commands = [place_command, "changes c.csv a.csv", "explain c.csv a.csv U1"].map(
    command => "{command} --replies r.csv"
  )
  if file != "r.csv" { commands.append([place_command, "scores c.csv a.csv"]) }
  for command in commands {
    expect run_command(command)
      == CommandResult { exit_code: 1, stderr: "admit: {file}, line {line}: {message}\n" }
  }

  expect saved_reports().all(text => text == "earlier")
}
