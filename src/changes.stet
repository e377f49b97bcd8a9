// What `changes` prints: a row for each applicant whose offered course changed in the last round.
import parallel
import ./output { Output }
import ./reply_file { RoundRows }
import ./season { Season }
import ./sheet { Mistake }

// The rounds have to be in order.
pub fn report(take start: Season, rounds: [RoundRows]) -> Output fails Mistake {
  earlier_count = max(rounds.size - 1, 0)
  before = start.after(rounds[..earlier_count])
  was = offered_courses(before)
  after = before.after(rounds[earlier_count..])
  now = offered_courses(after)

  var rows = Output(0)
  rows.add("id,name,was,now\n")
  for at, applicant in after.applicants {
    if was[at] == now[at] { continue }
    rows.add_row([applicant.id, applicant.name, code_of(was[at], after), code_of(now[at], after)])
  }

  rows
}

fn offered_courses(season: Season) -> List<u32?> {
  parallel.filled_by(season.applicants.size, at => season.standing(at).offer?.course)
}

fn code_of(course: u32?, season: Season) -> Text {
  season.outcome.courses[course else return ""].code
}
