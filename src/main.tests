// These tests run the real main on a simulated machine.
import random
import server/scenarios { CommandResult, check_concurrent, read_file, run_command, write_file }
import ./plain_replies
import ./plain_round
import ./reports { Report }

pub const sample_courses: [u8] = embed "../sample/courses.csv"
pub const sample_applicants: [u8] = embed "../sample/applicants.csv"

// Runs a test's commands on a machine that has no files.
pub fn on_empty_machine(scene: fn()) { scenarios.run(main, autostart: false, scene) }

// The machine has the sample, as courses.csv and applicants.csv.
pub fn with_sample(scene: fn()) {
  on_empty_machine(() => {
    write_file("courses.csv", sample_courses)
    write_file("applicants.csv", sample_applicants)
    scene()
  })
}

// The machine has these files as c.csv and a.csv, and an r.csv that has no replies yet.
pub fn with_files(courses: Str, applicants: Str, scene: fn()) {
  on_empty_machine(() => {
    write_files(courses, applicants)
    scene()
  })
}

pub fn write_files(courses: Str, applicants: Str) {
  write_file("c.csv", courses)
  write_file("a.csv", applicants)
  write_replies("")
}

// Ekaette isn't here, since Agriculture is her only subject for two of AGR's requirements.
test "scores lists everyone who qualifies for each course" with scenarios {
  with_sample(() => {
    expect run_command("scores courses.csv applicants.csv") == CommandResult {
      stdout: """
        id,course,score
        1001,MED,383
        1001,CSC,367
        1001,AGR,359
        1001,ECO,362
        1002,MED,364
        1002,CSC,350
        1002,AGR,341
        1003,CSC,327
        1003,AGR,306
        1003,ECO,324
        1004,CSC,287
        1004,AGR,282
        1004,ECO,284
        1005,LAW,324
        1005,ECO,308
        1006,LAW,293
        1006,ECO,285

        """,
    }
  })
}

test "a file that can't be read" with scenarios {
  with_sample(() => {
    expect run_command("scores x applicants.csv")
      == CommandResult { exit_code: 2, stderr: "admit: \"x\": no such file or folder\n" }
  })
}

test "invented applicants qualify for invented courses" with scenarios {
  on_empty_machine(() => {
    write_file("c.csv", run_command("invent-courses --count 3").stdout)
    write_file("a.csv", run_command("invent-applicants c.csv --count 9 --seed 5").stdout)
    expect run_command("scores c.csv a.csv").stdout.contains("\nU00000")

    write_file("c.csv", run_command("invent-courses --count 0").stdout)
    expect run_command("invent-applicants c.csv")
      == CommandResult { exit_code: 1, stderr: "admit: c.csv has no courses to choose\n" }
  })
}

// Returns each report's text, or none if it isn't in the folder `out`.
fn saved_reports() -> List<Text?> {
  Report.all.map(report => read_file("out/{report.file_name}"))
}

pub fn rows_of(file: Str) -> List<Text> {
  text = read_file("out/{file}") else panic("the report was saved")
  (text.strip_prefix("\u{feff}") else panic("it has a byte-order mark")).lines()
    .map(line => "{line}")
}

test "place saves the offers, waiting lists and alternatives" with scenarios {
  with_sample(() => {
    expect run_command("place courses.csv applicants.csv --out out")
      == CommandResult { stdout: "applicants: 7\noffers: 5\nunplaced: 2\nvacancies: 4\n" }
    expect rows_of("offers.csv") == [
      "course,rank,id,name,score,choice",
      "MED,1,1001,Adaeze Okafor,383,1",
      "CSC,1,1002,Musa Bello,350,2",
      "CSC,2,1003,Folake Adeyemi,327,1",
      "LAW,1,1005,Hauwa Garba,324,1",
      "ECO,1,1006,Tamuno Briggs,285,2",
    ]
    expect rows_of("waiting.csv") == [
      "course,rank,id,name,score,choice,offer",
      "MED,1,1002,Musa Bello,364,1,CSC",
      "CSC,1,1004,Emeka Nwosu,287,1,",
      "LAW,1,1006,Tamuno Briggs,293,1,ECO",
    ]
    expect rows_of("alternatives.csv")
      == ["id,name,waiting_for,open_courses", "1004,Emeka Nwosu,CSC,AGR ECO", "1007,Ekaette Udo,,"]
    expect rows_of("summary.csv") == [
      "course,name,places,qualified,offers,vacancies,waiting,cut_off",
      "MED,Medicine and Surgery,1,2,1,0,1,383",
      "CSC,Computer Science,2,4,2,0,1,327",
      "LAW,Law,1,2,1,0,1,324",
      "AGR,Agriculture,3,4,0,3,0,",
      "ECO,Economics,2,5,1,1,0,285",
    ]
  })
}

pub const course_header = "code,name,places,minimum_utme,utme_weight,requirements\n"
pub const gradeless_header = "id,name,utme,choices\n"

// Its code is A, and everyone qualifies for its one place.
pub const art_course = "{course_header}A,Art,1,0,1,\n"

// Both choose A. One name is a formula, and the other has a comma.
pub const awkwardly_named_applicants = "{gradeless_header}1,=1+1,9,A\n2,\"Obi, Ada\",8,A\n"

test "a name can't break a row or run as a formula" with scenarios {
  with_files(art_course, awkwardly_named_applicants, () => {
    expect run_command(place_command).exit_code == 0
    expect rows_of("offers.csv")[1].contains("'=1+1")
    expect rows_of("waiting.csv")[1] == `A,1,2,"Obi, Ada",8,1,`
  })
}

pub fn expect_plain_results(courses: Str, applicants: Str) {
  expect_results(courses, applicants, plain_round.results(courses, applicants))
}

pub fn expect_results(courses: Str, applicants: Str, expected: plain_round.Results) {
  with_files(courses, applicants, () => {
    expect run_command("scores c.csv a.csv") == CommandResult { stdout: expected.scores }
    expect run_command(place_command).exit_code == 0
    for at, text in saved_reports() { expect text == expected.reports[at] }
  })
}

test "the sample's results are the plain version's" with scenarios {
  expect_plain_results(sample_courses.utf8_lossy(), sample_applicants.utf8_lossy())
}

test "random files' results are the plain version's" (seed: u32) with scenarios {
  var rng = random.new(seed)
  (courses, applicants) = plain_round.random_files(edit rng, rng.below(11), rng.below(15))
  expect_plain_results(courses, applicants)
}

test "results are the plain version's over several tiles and groups of courses" with scenarios {
  set_time_limit(120s)
  var rng = random.new(each(1..=6))
  (courses, applicants) = plain_round.random_files(edit rng, 20, 300)
  expect_plain_results(courses, applicants)
}

test "results are the plain version's when cores print and save several parts" with scenarios {
  set_time_limit(120s)
  rows = List.filled_by(4200, at => "{at},Ada Obi,{at % 400},A\n").join("")
  expect_plain_results(art_course, gradeless_header + rows)
}

test "scores are printed when no course's points fit in a byte" with scenarios {
  expect_plain_results(
    art_course.replace(",1,\n", ",1,S F9 x99\n"),
    "id,name,utme,choices,S\n1,A,1,A,F9\n",
  )
}

pub fn rows_by(count: Size, row: fn(Int) -> Text) -> Text {
  List.filled_by(count, at => "{row(at)}\n").join("")
}

// Only the last course has a place. It's everyone's 32nd, 33rd or 34th choice, and their scores are
// 130,560, 131,072 and 131,584. Those whom it refuses have long lists of courses to wait for.
test "results are the plain version's where bids stop fitting in a word" with scenarios {
  set_time_limit(120s)
  count = each(1023, 1024, 1025)
  courses = rows_by(count, at => "C{at},A course,{Int(at == count - 1)},0,512,")
  applicants = rows_by(3, at => {
    choices = List.filled_by(32 + at, choice => "C{count - 32 - at + choice}")
    "{at},Ada Obi,{255 + at},{choices.join(" ")}"
  })

  expect_plain_results(course_header + courses, gradeless_header + applicants)
}

// A code of 15 bytes is the longest that's copied as a block.
test "neighbors' alternatives don't run together when every course is open" with scenarios {
  size = each(1, 7, 15, 16)
  courses = rows_by(each(4, 8, 9, 33), at => "{at.zero_pad(size)},A course,1,{at % 2},1,")
  applicants = rows_by(3, at => "{at},Ada Obi,{at},")
  expect_plain_results(course_header + courses, gradeless_header + applicants)
}

test "results are the plain version's for a course that has no plan" with scenarios {
  rules = List.filled_by(9, at => "S{at}/S{(at + 1) % 9}/S{(at + 3) % 9} C6 x{at}").join("; ")
  subjects = List.filled_by(9, at => "S{at}").join(",")
  applicants = rows_by(12, at => {
    grades = List.filled_by(9, subject => {
      if subject == 2 * at { "D7" } else { ["A1", "B3", "C6"][(at + subject * subject) % 3] }
    })

    "{at},Ada Obi,{200 + at % 3},T A,{grades.join(",")}"
  })

  expect_plain_results(
    "{art_course}T,Tangled,2,0,1,{rules}\n",
    "id,name,utme,choices,{subjects}\n{applicants}",
  )
}

// The file is cut into three sections, and some names need quotes.
test "ties and unusual names are handled alike in every section" with scenarios {
  set_time_limit(120s)
  applicants = rows_by(2400, at => {
    name = if at % 50 == 0 { `"Obi, Ada"` } else { "Ada".repeat(16) }
    "{2400 - at},{name},{at % 4},{["A B", "B A", "B"][at % 3]}"
  })

  expect_plain_results(
    "{course_header}A,Art,400,0,1,\nB,Botany,500,0,0,\nC,Chemistry,1,1,1,\n",
    gradeless_header + applicants,
  )
}

// Adds blank rows of any width, and columns with no name. No cell of the file may have a comma.
pub fn with_blanks(edit rng: random.Rng, file: Str) -> Text {
  blanks: List<Text> = ["", " ", "\u{a0}", `""`]
  var rows = file.lines().map(line => line.split(',').map(cell => "{cell}"))
  for _ in 0..rng.below(4) {
    at = rng.between(0, rows[0].size)
    for edit row in rows { row.insert(at, blanks[rng.below(blanks.size)]) }
  }

  for _ in 0..rng.below(4) {
    row = List.filled_by(rng.between(1, 20), _ => blanks[rng.below(blanks.size)])
    rows.insert(rng.between(0, rows.size), row)
  }

  rows_by(rows.size, at => rows[at].join(","))
}

pub const reply_header = "round,id,reply,courses\n"

// Before any reply, Ada has MED, Musa has CSC and Udo has one of AGR's two places.
pub fn with_five_applicants(scene: fn()) {
  courses = course_header + """
    MED,Medicine,1,250,1,Biology B3
    CSC,Computing,1,200,1,English C6
    AGR,Agriculture,2,160,1,Biology C6
    """
  applicants = """
    id,name,utme,choices,English,Biology
    U1,Ada,300,MED CSC,A1,A1
    U2,Musa,280,MED CSC,B2,B2
    U3,Femi,260,MED CSC,B3,B3
    U4,Ngozi,240,CSC,C4,C4
    U5,Udo,170,AGR,C6,C6
    """
  with_files(courses, applicants, scene)
}

pub fn write_replies(rows: Str) { write_file("r.csv", reply_header + rows) }

pub fn run_with_replies(command: Str, rows: Str) -> CommandResult {
  write_replies(rows)
  run_command("{command} --replies r.csv")
}

pub fn expect_changes(replies: Str, rows: Str) {
  expect run_with_replies("changes c.csv a.csv", replies)
    == CommandResult { stdout: "id,name,was,now\n{rows}" }
}

test "changes needs a replies file that can be read" with scenarios {
  with_five_applicants(() => {
    expect run_command("changes c.csv a.csv").exit_code == 2
    expect run_command("changes c.csv a.csv --replies x")
      == CommandResult { exit_code: 2, stderr: "admit: \"x\": no such file or folder\n" }
  })
}

pub const place_command = "place c.csv a.csv --out out"

// Expects every command that reads this file, which is c.csv, a.csv or r.csv, to refuse it and to
// leave the earlier results alone. `scores` and a `place` with no replies use the fast reader, and
// the others the plain one.
pub fn expect_refused(file: Str, line: Int, message: Str) {
  for report in Report.all { write_file("out/{report.file_name}", "earlier") }

  var commands = [place_command, "changes c.csv a.csv", "explain c.csv a.csv U5"].map(
    command => "{command} --replies r.csv"
  )
  if file != "r.csv" { commands.append([place_command, "scores c.csv a.csv"]) }
  for command in commands {
    expect run_command(command)
      == CommandResult { exit_code: 1, stderr: "admit: {file}, line {line}: {message}\n" }
  }

  expect saved_reports().all(text => text == "earlier")
}

fn expect_plain_story(edit rng: random.Rng, courses: Str, applicants: Str, round_count: Size) {
  story = plain_replies.random_story(edit rng, courses, applicants, round_count)
  replies = plain_replies.text_of(story.rows)
  misfits = rng.sample(story.misfits, min(story.misfits.size, 2))
  bad_cuts = rng.sample(story.bad_cuts, min(story.bad_cuts.size, 2))
  with_files(courses, applicants, () => {
    expect run_with_replies("changes c.csv a.csv", replies)
      == CommandResult { stdout: story.changes }
    expect run_with_replies(place_command, replies) == CommandResult { stdout: story.totals }
    for at, text in saved_reports() { expect text == story.reports[at] }

    for misfit in misfits {
      result = run_with_replies("changes c.csv a.csv", plain_replies.text_of([misfit]) + replies)
      expect result.exit_code == 1 and result.stderr.starts_with("admit: r.csv, line 2: ")
    }

    for cut in bad_cuts {
      result = run_with_replies("changes c.csv a.csv", plain_replies.text_of(cut.rows))
      expect result.exit_code == 1
      expect cut.errors.any(error => result.stderr == "admit: r.csv, {error}\n")
    }
  })
}

test "random replies' results are the plain version's" (seed: u32) with scenarios {
  var rng = random.new(seed)
  (courses, applicants) = plain_round.random_files(edit rng, rng.below(8), rng.below(25))
  expect_plain_story(edit rng, courses, applicants, rng.below(7))
}

// Everyone qualifies and each course ranks them differently, so a revision moves many of them.
test "crowded courses' revisions give the plain version's results" (seed: u32) with scenarios {
  var rng = random.new(seed)
  courses = rows_by(4, at => "C{at},A course,{rng.below(4)},0,0,S{at} F9")
  applicants = rows_by(rng.below(14), at => {
    choices = rng.sample([0, 1, 2, 3], rng.between(2, 4)).map(course => "C{course}")
    grades = List.filled_by(4, _ => ["A1", "B3", "C6", "F9"][rng.below(4)])
    "U{at},Ada,1,{choices.join(" ")},{grades.join(",")}"
  })

  header = "id,name,utme,choices,S0,S1,S2,S3\n"
  expect_plain_story(edit rng, course_header + courses, header + applicants, rng.below(5))
}

test "replies' results are the plain version's over several tiles and sections" with scenarios {
  set_time_limit(120s)
  var rng = random.new(1)
  courses = "{course_header}A,Art,400,0,1,\nB,Botany,900,0,0,\nC,Chemistry,300,1,1,\n"
  applicants = rows_by(2300, at => "U{at},Ada,{at % 9},{["A B", "B A", "A", ""][at % 4]}")
  expect_plain_story(edit rng, courses, gradeless_header + applicants, 3)
}

test "a second replies file doesn't replace the first" with scenarios {
  with_five_applicants(() => {
    write_file("first.csv", "{reply_header}1,U1,decline,MED\n")
    write_file("second.csv", "{reply_header}2,U5,accept,AGR\n")
    result = run_command("{place_command} --replies first.csv --replies second.csv")
    expect result.exit_code == 2 and result.stdout == ""
    expect result.stderr.contains("--replies was given twice")
    expect saved_reports().all(text => text is none)
  })
}

test "no command takes an option twice, however it's written" with scenarios {
  (command, option) = each(
    ("place c.csv a.csv --out other --out out", "--out"),
    ("place -o out c.csv a.csv --out=out", "--out"),
    ("place c.csv a.csv --out out -oout", "--out"),
    ("place --replies r.csv c.csv a.csv -o out --replies=r.csv", "--replies"),
    ("explain c.csv a.csv U1 --replies r.csv --replies r.csv", "--replies"),
    ("changes c.csv a.csv --replies r.csv --replies r.csv", "--replies"),
    ("invent-courses --count 1 --count 2", "--count"),
    ("invent-courses --seed 1 --count 1 --seed 1", "--seed"),
    ("invent-applicants c.csv --count 1 --count 2", "--count"),
    ("invent-applicants c.csv --seed 1 --count 1 --seed 2", "--seed"),
  )
  with_five_applicants(() => {
    result = run_command(command)
    expect result.exit_code == 2 and result.stdout == ""
    expect result.stderr.contains("{option} was given twice")
    expect saved_reports().all(text => text is none)
  })
}
