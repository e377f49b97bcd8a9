// A plain version of a whole admission, which the tuned one is compared with, and random files for
// it.
import csv
import random
import ./applicant_file
import ./course_file
import ./courses { Applicant, Course, grade_name }
import ./plain

// What `scores` prints, and the four files that `place` saves.
pub data Results { scores: Text, reports: List<Text>, positions: List<Position> }

// One applicant's offer, and the courses that they qualify for and that have a place.
pub data Position { offer: Size?, open: List<Int> }

// A choice that stands.
pub data Wish { course: Size, choice: Int, round: Int = 0 }

pub data Person {
  wishes: List<Wish>,
  choice_count: Int,
  has_accepted: Bool = false,
  has_withdrawn: Bool = false,
}

pub fn Person.new(applicant: Applicant) -> Person {
  choices = applicant.choices
  Person {
    wishes: List.filled_by(choices.size, choice => Wish { course: choices[choice], choice }),
    choice_count: choices.size,
  }
}

data Try { course: Size, round: Int, score: Int, choice: Int }

pub fn csv_text(rows: [List<Text>]) -> Text {
  var writer = csv.Writer.for_people(',', line_ending: :lf)
  for row in rows {
    for cell in row { writer.write_cell(cell) }
    writer.end_row()
  }

  writer.take_text()
}

// Returns how many of each applicant's tries are refused.
fn refusals_of(courses: [Course], tries: [List<Try>]) -> List<Int> {
  var refusals = List.filled(tries.size, 0)
  loop {
    before = copy refusals
    for index, course in courses {
      var queue = List<(Int, Int, Int)>()
      for at, own in tries {
        if own.get(before[at]) is some(each) and each.course == index {
          queue.push((each.round, -each.score, at))
        }
      }

      for (_, _, at) in queue.sorted()[min(course.places, queue.size)..] { refusals[at] += 1 }
    }

    if refusals == before { return refusals }
  }
}

pub fn results(courses_text: Str, applicants_text: Str) -> Results {
  catalog = course_file.parse(courses_text)
  applicants = applicant_file.parse(applicants_text, catalog).applicants
  results_of(catalog.courses, applicants, applicants.map(Person.new), has_replies: false)
}

pub fn results_of(
  courses: [Course],
  applicants: [Applicant],
  people: [Person],
  has_replies: Bool,
) -> Results {
  scores = applicants.map(applicant => courses.map(course => plain.score(course, applicant)))
  var score_rows = List<List<Text>>(), tries = List.filled(applicants.size, List<Try>())
  for at, applicant in applicants {
    for index, course in courses {
      if scores[at][index] is some(score) {
        score_rows.push([applicant.id, course.code, "{score}"])
      }
    }

    for Wish { course, choice, round } in people[at].wishes {
      if scores[at][course] is some(score) { tries[at].push(Try { course, round, score, choice }) }
    }
  }

  refusals = refusals_of(courses, tries)
  var offers = List<List<Text>>(), waiting = List<List<Text>>(), summary = List<List<Text>>()
  var vacant = List<Int>()
  for index, course in courses {
    var queue = List<(Int, Int, Int, Int)>(), admitted = 0, lowest: Int? = none
    for at, own in tries {
      for each in own.first_items(refusals[at] + 1) {
        if each.course == index { queue.push((each.round, -each.score, at, each.choice)) }
      }
    }

    for rank, (_, score, at, choice) in queue.sorted() {
      offer = tries[at].get(refusals[at])?.course
      who: List<Text> = [applicants[at].id, applicants[at].name, "{-score}", "{choice + 1}"]
      if offer == index {
        var row = [course.code, "{rank + 1}"] + who
        if has_replies {
          row.push(if people[at].has_accepted { "yes" } else { "" })
        }

        offers.push(row)
        (admitted, lowest) = (admitted + 1, min(-score, lowest else -score))
      } else {
        held: Text = if offer is some(other) { courses[other].code } else { "" }
        waiting.push([course.code, "{rank + 1 - admitted}"] + who + [held])
      }
    }

    cut_off: Text = if lowest is some(score) { "{score}" } else { "" }
    qualified = scores.count(own => own[index] is not none)
    counts = [course.places, qualified, admitted, course.places - admitted, queue.size - admitted]
    summary.push([course.code, course.name] + counts.map(count => "{count}") + [cut_off])
    if admitted < course.places { vacant.push(index) }
  }

  var alternatives = List<List<Text>>(), positions = List<Position>()
  for at, applicant in applicants {
    open = vacant.filter(course => scores[at][course] is not none)
    positions.push(Position { offer: tries[at].get(refusals[at])?.course, open })
    if refusals[at] < tries[at].size or people[at].has_withdrawn { continue }
    alternatives.push([
      applicant.id,
      applicant.name,
      tries[at].map(each => courses[each.course].code).join(" "),
      open.map(course => courses[course].code).join(" "),
    ])
  }

  accepted = if has_replies { ",accepted" } else { "" }
  Results {
    positions,
    scores: "id,course,score\n{csv_text(score_rows)}",
    reports: [
      "\u{feff}course,rank,id,name,score,choice{accepted}\n{csv_text(offers)}",
      "\u{feff}course,rank,id,name,score,choice,offer\n{csv_text(waiting)}",
      "\u{feff}id,name,waiting_for,open_courses\n{csv_text(alternatives)}",
      "\u{feff}course,name,places,qualified,offers,vacancies,waiting,cut_off\n{csv_text(summary)}",
    ],
  }
}

fn pick(edit rng: random.Rng, texts: [Str]) -> Text { texts[rng.below(texts.size)] }

// Returns a file of courses and one of applicants. Both are valid, and may be tidy or very untidy.
pub fn random_files(
  edit rng: random.Rng,
  course_count: Size,
  applicant_count: Size,
) -> (Text, Text) {
  oddness = [0, 2, 30][rng.below(3)]
  codes = List.filled_by(course_count, at => {
    is_odd = rng.below(100) < oddness
    starts = ["ID", "=", "R&D", "É", "SEVENS", "EIGHTHS", "A-VERY-LONG-COURSE-CODE"]
    "{if is_odd { pick(edit rng, starts) } else { "C" }}{at}"
  })

  (
    random_courses(edit rng, codes, applicant_count),
    random_applicants(edit rng, codes, applicant_count, oddness),
  )
}

fn random_courses(edit rng: random.Rng, codes: [Text], applicant_count: Size) -> Text {
  var text = "code,name,places,minimum_utme,utme_weight,requirements\n"
  for code in codes {
    rules = ["", "S0 C6", "S1/S2 D7 x3", "S0/S1/S3 E8 x50", "2 of any D7", "S4 F9 x0"]
    requirements = "{pick(edit rng, rules)};{pick(edit rng, rules)}"
    places = rng.below(2 + applicant_count / codes.size)
    weight = pick(edit rng, ["0", "1", "1", "1", "30", "5000000"])
    text.add("{code},A course,{places},{100 * rng.below(2)},{weight},{requirements}\n")
  }

  text
}

fn random_applicants(edit rng: random.Rng, codes: [Text], count: Size, oddness: Int) -> Text {
  subject_count = if rng.below(6) == 0 { 40 } else { 5 }
  var columns: List<Text> = ["id", "name", "utme", "choices"]
  columns.append(List.filled_by(subject_count, at => "S{at}"))
  if rng.below(4) == 0 { columns.push("") }
  if rng.below(2) == 0 { rng.shuffle(edit columns) }

  ending = pick(edit rng, ["\n", "\r\n"])
  var text = "{pick(edit rng, ["", "\u{feff}"])}{columns.join(",")}"
  numbers = List.filled_by(count, at => at)
  for number in if rng.below(2) == 0 { numbers } else { rng.sample(numbers, count) } {
    if rng.below(100) < oddness {
      text.add(ending + pick(edit rng, ["", ",, ,", "\u{a0},", `"",`]))
    }

    cells = columns.map(column => {
      cell = random_cell(edit rng, column, number, codes, rng.below(100) < oddness)
      is_quoted = cell.bytes.any(byte => byte is ',' | '"') or rng.below(1000) < oddness
      if is_quoted { "\"{cell.replace("\"", "\"\"")}\"" } else { cell }
    })

    text.add(ending + cells.join(","))
  }

  text + pick(edit rng, ["", ending])
}

fn random_cell(
  edit rng: random.Rng,
  column: Str,
  number: Int,
  codes: [Text],
  is_odd: Bool,
) -> Text {
  long = "Long".repeat(rng.below(70))
  cell: Text = match column {
    "id" if is_odd => "{pick(edit rng, ["ID", "-", "é", "a,", "u/", "U-", long])}{number}"
    "id" => "U{number}"
    "name" if is_odd =>
      pick(edit rng, ["", "=1+1", "Obi, Ada", "Ṣadé", "A\tB", "N'ko", "A -B", `"Ada"`, "IDA", long])
    "name" => pick(edit rng, ["Ada Obi", "Babatunde O. Ogunleye"])
    "utme" if is_odd => pick(edit rng, ["0", "7", "007", "0400"])
    "utme" => "{50 * rng.below(9)}"
    "choices" => {
      most = if is_odd { codes.size } else { min(codes.size, 7) }
      rng.sample(codes, rng.between(0, most))
        .join(if is_odd { pick(edit rng, [" ", "   ", "\t"]) } else { " " })
    }
    "" => if is_odd { "\u{200b}" } else { "" }
    else => if rng.below(5) < 2 { "" } else { grade_name(u8(rng.between(1, 9))) }
  }

  if not is_odd or rng.below(4) > 0 { return cell }
  if column.starts_with("S") and rng.below(2) == 0 { return cell.lower_ascii() }
  pick(edit rng, [" {cell}", "{cell} "])
}
