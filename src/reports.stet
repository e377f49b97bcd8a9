// The files that `place` saves. Each comes in parts, which can be written on different cores.
import ./admissions { Outcome }
import ./alternatives
import ./bids { Bid, BidNumber, Bids }
import ./courses { Score }
import ./output { Code, Output, put_code, put_id_and_name, put_number }
import ./vacancies { Vacancies }

pub table Report | file_name: Str     | header: Str {
  offers         | "offers.csv"       | "course,rank,id,name,score,choice"
  waiting        | "waiting.csv"      | "course,rank,id,name,score,choice,offer"
  alternatives   | "alternatives.csv" | "id,name,waiting_for,open_courses"
  summary        | "summary.csv"      | "course,name,places,qualified,offers,vacancies,waiting,cut_off"
}

fn Report.shows_accepted(self, outcome: Outcome) -> Bool {
  self is :offers and outcome.is_after_replies
}

const rows_per_part = 4096

// There's always a part, for the header.
pub fn Report.part_count(self, outcome: Outcome) -> Size {
  match self {
    :offers | :waiting => max(@row_count(outcome).ceil_div(rows_per_part), 1)
    :alternatives => max(outcome.labels.size, 1)
    :summary => 1
  }
}

// What every part needs, which is worked out once.
pub type Tables { codes: List<Code>, vacancies: Vacancies }

pub spec fn Tables.are_for(self, outcome: Outcome) -> Bool { @vacancies.are_for(outcome, @codes) }

pub fn Tables.new(outcome: Outcome) -> Tables {
  claim result.are_for(outcome)

  codes = output.codes_of(outcome.courses)
  Tables { vacancies: Vacancies(outcome, codes), codes }
}

pub fn Report.add_part(self, outcome: Outcome, tables: Tables, part: Size, edit rows: Output) {
  proved require tables.are_for(outcome)

  Tables { codes, vacancies } = tables

  // Without the byte-order mark, Excel would garble a name such as Ṣadé.
  if part == 0 {
    rows.add("\u{feff}{@header}{if @shows_accepted(outcome) { ",accepted" } else { "" }}\n")
  }

  match self {
    :offers | :waiting => @add_lists(outcome, codes, part * rows_per_part, edit rows)
    :alternatives => if part < outcome.labels.size {
      alternatives.add_rows(outcome, codes, vacancies, part, edit rows)
    }
    :summary => for course in 0..outcome.courses.size { rows.add_row(summary_row(outcome, course)) }
  }
}

fn Report.list(self, outcome: Outcome, course: Size) -> [BidNumber] {
  if self is :offers { outcome.admitted(course) } else { outcome.waiting(course) }
}

fn Report.row_count(self, outcome: Outcome) -> Size {
  var count = 0
  for course in 0..outcome.courses.size { count += @list(outcome, course).size }
  count
}

// A list jumps all over the applicants, so each step is taken for this many rows at a time, and
// fetches what the next step will need.
const stride = 128

// What one row of a list says.
type Entry { section: Size = 0, bid: Bid = Bid {} }

// Adds a part's worth of the courses' lists, from row `first` of the file.
fn Report.add_lists(self, outcome: Outcome, codes: [Code], first: Size, edit rows: Output) {
  var start: Int = first, entries = [Entry {}; stride]
  for course in 0..outcome.courses.size {
    list = @list(outcome, course)
    end = min(start + rows_per_part, list.size)
    for at in max(start, 0)..end by stride {
      numbers = list[at..min(at + stride, end)]
      look_up(outcome, numbers, edit entries)
      @add_entries(outcome, codes, entries[..numbers.size], at + 1, edit rows)
    }

    start -= list.size
  }
}

simd fn look_up(outcome: Outcome, numbers: [BidNumber], edit entries: [Entry]) {
  for number in numbers { outcome.bids.prefetch(number) }
  for at, number in numbers {
    (section, position) = outcome.bids.locate(number)
    bid = outcome.bids.sections[section].get(position)
    outcome.labels[section].prefetch(bid.applicant)
    entries[at] = Entry { section, bid }
  }
}

// A row of bare cells is copied together here, and any other goes through the CSV writer. So does
// every row of offers.csv after replies, since the quick way has no `accepted` cell. That's a small
// part of such a run, and keeps a branch out of the usual one.
simd fn Report.add_entries(
  self,
  outcome: Outcome,
  codes: [Code],
  entries: [Entry],
  first_rank: Size,
  edit rows: Output,
) {
  (with_offers, with_accepted) = (self is :waiting, @shows_accepted(outcome))
  for index, Entry { section, bid } in entries {
    labels = outcome.labels[section]
    rank = first_rank + index
    if with_accepted
        or not labels.is_bare(bid.applicant)
        or not codes[bid.course].is_bare()
        or not codes[bid.offer].is_bare() {
      rows.add_row(@entry_row(outcome, entries[index], rank))
      continue
    }

    rows.add_with((edit room) => {
      var at = put_code(edit room, 0, codes[bid.course], ',')
      at = put_number(edit room, at, rank, ',')
      at = put_id_and_name(edit room, at, labels, bid.applicant, ',')
      at = put_number(edit room, at, bid.score, ',')
      at = put_number(edit room, at, Int(bid.choice) + 1, if with_offers { ',' } else { '\n' })
      if with_offers { put_code(edit room, at, codes[bid.offer], '\n') } else { at }
    })
  }
}

fn Report.entry_row(self, outcome: Outcome, entry: Entry, rank: Int) -> List<Text> {
  bid = entry.bid
  labels = outcome.labels[entry.section]
  var cells: List<Text> = [
    outcome.courses[bid.course].code,
    "{rank}",
    labels.id(bid.applicant).utf8_lossy(),
    labels.name(bid.applicant).utf8_lossy(),
    "{bid.score}",
    "{bid.choice + 1}",
  ]

  if self is :waiting { cells.push(outcome.courses.get(bid.offer)?.code else "") }
  if @shows_accepted(outcome) {
    cells.push(if bid.is_accepted { "yes" } else { "" })
  }

  cells
}

fn summary_row(outcome: Outcome, index: Size) -> List<Text> {
  course = outcome.courses[index]
  admitted = outcome.admitted(index)
  [
    course.code,
    course.name,
    "{outcome.places[index]}",
    "{outcome.qualified_counts[index]}",
    "{admitted.size}",
    "{outcome.vacancies(index)}",
    "{outcome.waiting(index).size}",
    if cut_off(outcome.bids, admitted) is some(score) { "{score}" } else { "" },
  ]
}

// Returns the lowest score that was admitted. That's the last offer's, unless it's a request, which
// ranks last whatever its score.
fn cut_off(bids: Bids, admitted: [BidNumber]) -> Score? {
  last = bids.get(try admitted.last())
  if last.is_request() { admitted.map(number => bids.get(number).score).min() } else { last.score }
}

pub fn totals(outcome: Outcome) -> Text {
  applicants = outcome.labels.sum(labels => labels.count)
  offers = Report.offers.row_count(outcome)
  places = outcome.places.sum()
  withdrawn = outcome.withdrawn_rows.sum(rows => rows.size)
  text = """
    applicants: {applicants.with_commas()}
    offers: {offers.with_commas()}
    unplaced: {(applicants - offers - withdrawn).with_commas()}
    vacancies: {(places - offers).with_commas()}

    """
  if outcome.is_after_replies { "{text}withdrawn: {withdrawn.with_commas()}\n" } else { text }
}
