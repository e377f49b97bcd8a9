// The command line, and the files that it names.
import cli
import io
import system
import ./admissions { Bidder, Outcome }
import ./applicant_file { Applications }
import ./changes
import ./course_file { Catalog }
import ./explain
import ./history { History }
import ./invent
import ./reply_file { RoundRows }
import ./reports
import ./saving
import ./score_list
import ./season { Season }
import ./sections { Collector, Roster }
import ./sheet

// Checks applicants against courses' subject requirements, and fills the places by preference.
data Options { command: Command }

type Command =
  // save offers, waiting lists and alternatives
  | place(courses: cli.File, applicants: cli.File, Place)
  // print one applicant's results
  | explain(courses: cli.File, applicants: cli.File, id: Text, Explain)
  | scores(courses: cli.File, applicants: cli.File)  // print who qualifies for what
  // print whose offer changed in the last round of replies
  | changes(courses: cli.File, applicants: cli.File, Changes)
  | invent_courses(InventCourses)                           // print made-up courses
  | invent_applicants(courses: cli.File, InventApplicants)  // print made-up applicants

data Place {
  out: cli.File,       // the folder for the results
  replies: cli.File?,  // the applicants' replies
}

data Explain {
  replies: cli.File?,  // the applicants' replies
}

data Changes {
  replies: cli.File,  // the applicants' replies
}

data InventCourses {
  count: Size = 200,  // how many courses
  seed: Int = 1,      // another seed gives other courses
}

data InventApplicants {
  count: Size = 60_000,  // how many applicants
  seed: Int = 1,         // another seed gives other applicants
}

Options is cli.Cli { command as "COMMAND" }
Place is cli.Cli { out as "-o --out FOLDER", replies as "--replies FILE" }
Explain is cli.Cli { replies as "--replies FILE" }
Changes is cli.Cli { replies as "--replies FILE" }
InventCourses is cli.Cli
InventApplicants is cli.Cli

// Each case holds the message for the user.
type Failure = bad_input(Text) | read_failed(Text) | write_failed(Text)

fn read_sheet<T: Owned>(file: cli.File, parse: fn(Str) -> T fails sheet.Mistake) -> T
    fails Failure {
  text = io.read_text(file.path()) catch e { fail Failure.read_failed("{e}") }
  parse(text) catch e { fail mistake_in(file, e) }
}

fn mistake_in(file: cli.File, mistake: sheet.Mistake) -> Failure {
  :bad_input("{file.text()}, line {mistake.line}: {mistake.message}")
}

fn read_applications(file: cli.File, catalog: Catalog) -> Applications {
  read_sheet(file, text => applicant_file.parse(text, catalog))
}

// The plain reader takes over if the file can't be read in sections, and reports any problem.
fn read_roster<C: Collector>(file: cli.File, catalog: Catalog) -> Roster<C.Section> {
  from catalog

  if (sections.scan_file<C>(file.path(), catalog) catch _ { none }) is some(roster) {
    return roster
  }

  sections.of_applications<C>(read_applications(file, catalog), catalog)
}

// Returns the results before any replies.
fn first_outcome(catalog: Catalog, applications: Applications) -> Outcome {
  from catalog

  admissions.decide(sections.of_applications<Bidder>(applications, catalog))
}

// Returns the season before any replies, and the rounds that the file has for it.
fn start_season(
  file: cli.File,
  catalog: Catalog,
  applications: Applications,
) -> (Season, List<RoundRows>) {
  from catalog, applications

  rounds = read_sheet(file, text => reply_file.parse(text, catalog, applications.applicants))
  (Season(first_outcome(catalog, applications), applications.applicants), rounds)
}

fn after_replies(file: cli.File, catalog: Catalog, applications: Applications) -> Season {
  from catalog, applications

  (start, rounds) = start_season(file, catalog, applications)
  start.after(rounds) catch e { fail mistake_in(file, e) }
}

fn print(write: fn(fn([u8]) fails io.Error) fails io.Error) fails Failure {
  io.with_stdout(write) catch e { fail Failure.write_failed("the output is incomplete: {e}") }
}

fn place(courses: cli.File, applicants: cli.File, options: Place) {
  catalog = read_sheet(courses, course_file.parse)
  if options.replies is some(replies) {
    applications = read_applications(applicants, catalog)
    last = after_replies(replies, catalog, applications)
    save(last.outcome, [courses, applicants, replies], options.out.path())
  } else {
    outcome = admissions.decide(read_roster<Bidder>(applicants, catalog))
    save(outcome, [courses, applicants], options.out.path())
  }
}

fn save(outcome: Outcome, inputs: [cli.File], folder: Path) {
  for input in inputs { refuse_to_overwrite(input, folder) }
  saving.save(outcome, folder) catch e {
    fail Failure.write_failed("the results are incomplete: {e}")
  }

  print(add => add(reports.totals(outcome)))
}

fn refuse_to_overwrite(input: cli.File, folder: Path) {
  if saving.would_overwrite(input.path(), folder) catch e { fail Failure.write_failed("{e}") } {
    fail Failure.bad_input("the results would overwrite {input.text()}")
  }
}

fn print_explanation(courses: cli.File, applicants: cli.File, id: Str, options: Explain) {
  catalog = read_sheet(courses, course_file.parse)
  applications = read_applications(applicants, catalog)
  at = applications.applicants.find_where(each => each.id.equals_no_case_ascii(id))
    else fail Failure.bad_input("{applicants.text()} has no applicant {id}")
  applicant = applications.applicants[at]

  // With no replies there's no need for a season, which would work out everyone's history.
  (history, outcome) = if options.replies is some(replies) {
    last = after_replies(replies, catalog, applications)
    (copy last.histories[at], last.outcome)
  } else {
    (History(applicant, catalog.courses), first_outcome(catalog, applications))
  }

  text = explain.explain(outcome, applications.subjects, applicant, history, at)
  print(add => add(text))
}

fn print_scores(courses: cli.File, applicants: cli.File) {
  catalog = read_sheet(courses, course_file.parse)
  roster = read_roster<score_list.Packer>(applicants, catalog)
  print(_ => score_list.print(roster))
}

fn print_changes(courses: cli.File, applicants: cli.File, replies_file: cli.File) {
  catalog = read_sheet(courses, course_file.parse)
  applications = read_applications(applicants, catalog)
  (start, rounds) = start_season(replies_file, catalog, applications)
  rows = changes.report(start, rounds) catch e { fail mistake_in(replies_file, e) }
  print(add => add(rows.bytes()))
}

fn print_invented_applicants(courses: cli.File, options: InventApplicants) {
  catalog = read_sheet(courses, course_file.parse)
  if catalog.courses.is_empty() {
    fail Failure.bad_input("{courses.text()} has no courses to choose")
  }

  print(add => invent.write_applicants(catalog, options.count, options.seed, add))
}

fn run(command: Command) {
  match command {
    :place(courses, applicants, options) => place(courses, applicants, options)
    :explain(courses, applicants, id, options) =>
      print_explanation(courses, applicants, id, options)
    :scores(courses, applicants) => print_scores(courses, applicants)
    :changes(courses, applicants, options) => print_changes(courses, applicants, options.replies)
    :invent_courses(options) => print(add => invent.write_courses(options.count, options.seed, add))
    :invent_applicants(courses, options) => print_invented_applicants(courses, options)
  }
}

fn report_error(exit_code: u8, message: Str) -> u8 {
  io.report(exit_code, "admit: {system.unquoted_line(message)}")
}

fn main() -> u8 {
  options = cli.read<Options>("admit", reject_repeats: true) catch e { return cli.report(e) }
  run(options.command) catch failure {
    return match failure {
      :bad_input(message) => report_error(1, message)
      :read_failed(message) => report_error(2, message)
      :write_failed(message) => report_error(3, message)
    }
  }

  0
}
