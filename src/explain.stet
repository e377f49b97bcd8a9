// Tells one applicant what became of each choice, and what remains open to them.
import printf
import ./admissions { Outcome, Standing }
import ./assignment { Assignment }
import ./courses { Applicant, Course }
import ./history { History }

pub fn explain(
  outcome: Outcome,
  subjects: [Text],
  applicant: Applicant,
  history: History,
  at: Size,
) -> Text {
  standing = outcome.standing(at)
  var lines: List<Text> = ["{applicant.id} {applicant.name}, UTME {applicant.utme}"]
  for position, choice in history.choices {
    course = outcome.courses[choice.course]
    var heading = "{position + 1}. {course.code} {course.name}"
    if choice.round > 0 { heading.add(" (requested in round {choice.round})") }
    if choice.is_given_up {
      lines.push("{heading}: given up")
      continue
    }

    found = assignment.best(course, applicant) else {
      lines.push("{heading}: not qualified")
      lines.push("   {obstacle(course, applicant)}")
      continue
    }

    lines.push("{heading}: {verdict(outcome, standing, choice.course)}")
    lines.push("   score {found.score} = {score_parts(course, applicant, found, subjects)}")
  }

  if history.status is :withdrawn {
    lines.push("Withdrew.")
  } else if standing.offer is none {
    lines.append(open_courses(outcome, standing.alternatives))
  }

  lines.map(line => "{printf.replace_control_chars(line)}\n").join("")
}

fn verdict(outcome: Outcome, standing: Standing, course: Size) -> Text {
  if standing.offer is some(bid) and bid.course == course {
    return if bid.is_accepted { "accepted a place" } else { "offered a place" }
  }

  match outcome.waiting(course).find_where(each => standing.waiting_for.has(each)) {
    some(at) => "number {at + 1} on the waiting list"
    none => "qualified, but offered a higher choice"
  }
}

fn score_parts(course: Course, applicant: Applicant, found: Assignment, subjects: [Text]) -> Text {
  var parts: List<Text> = ["UTME {weighted(applicant.utme, course.utme_weight)}"]
  for index, requirement in course.requirements {
    for each in found.subjects {
      if each.requirement != index { continue }
      parts.push("{subjects[each.subject]} {weighted(each.grade, requirement.weight)}")
    }
  }

  parts.join(" + ")
}

fn weighted(points: Int, weight: Int) -> Text {
  if weight == 1 { "{points}" } else { "{points}x{weight}" }
}

// Gives one reason why an applicant doesn't qualify.
fn obstacle(course: Course, applicant: Applicant) -> Text {
  if applicant.utme < course.minimum_utme { return "needs a UTME score of {course.minimum_utme}" }
  for requirement in course.requirements {
    if assignment.best(Course { requirements: [requirement] }, applicant) is none {
      return "needs {requirement.text}"
    }
  }

  "meets each requirement alone, but one subject can't fill two"
}

fn open_courses(outcome: Outcome, alternatives: [Size]) -> List<Text> {
  if alternatives.is_empty() {
    return ["No offer, and qualifies for no course with a vacancy."]
  }

  var lines: List<Text> = ["No offer. Still open:"]
  for index in alternatives {
    course = outcome.courses[index]
    vacancies = outcome.vacancies(index).with_noun("vacancy", "vacancies")
    lines.push("   {course.code} {course.name}, {vacancies}")
  }

  lines
}
