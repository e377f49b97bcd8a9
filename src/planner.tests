import random
import ./course_file
import ./courses { Alternative, Requirement }
import ./plain
import ./plan { first_term_slot, unmet_slot, zero_slot }

fn plan_of(courses: [Course], subject_count: Size) -> Plan? {
  var planner = Planner()
  for course in courses {
    if not planner.add(course, subject_count) { return none }
  }

  planner.finish()
}

// Runs a plan for one applicant. The slots start with rubbish, as they do after another plan.
fn answers(plan: Plan, grades: [u8]) -> List<Int> {
  var slots = List.filled(plan.slot_count, i16(999))
  slots[unmet_slot] = i16.min_value()
  slots[zero_slot] = 0
  for at, term in plan.terms {
    slots[first_term_slot + at] = i16(term.worth(grades[term.subject]) else i16.min_value())
  }

  for run in plan.runs {
    for step in run.steps {
      [a, b, c, d] = step.inputs.map(slot => slots[slot]) else panic("there are four")
      (first, second) = (a.saturating_add(b), c.saturating_add(d))
      slots[step.to] = match run.shape {
        :sum => first
        :better => max(a, b)
        :one_or_sum => max(a, b.saturating_add(c))
        :two_or_sum => max(max(a, b), second)
        :sum_or_sum => max(first, second)
      }
    }
  }

  plan.answers.map(slot => Int(slots[slot]))
}

test "a plan gives the plain check's points" (seed: u32) {
  var rng = random.new(seed)
  courses =
    List.filled_by(3, _ => Course { requirements: plain.random_course(edit rng).requirements })
  plan = plan_of(courses, plain.subject_count) else panic("small courses have a plan")
  for _ in 0..20 {
    applicant = plain.random_applicant(edit rng)
    for at, answer in answers(plan, applicant.grades) {
      points = if answer >= 0 { answer + base_points(courses[at]) } else { none }
      expect points == plain.score(courses[at], applicant) and answer <= spread(courses[at])
    }
  }
}

// Counts the steps for courses with these requirements, when there are 30 subjects. There's a bar
// between one course and the next.
fn step_count(requirements: Str) -> Int? {
  var text = "code,name,places,minimum_utme,utme_weight,requirements"
  for at, each in requirements.split('|').list() { text.add("\n{at},a,1,0,1,{each}") }
  catalog = course_file.parse(text) catch _ { panic("it's valid") }
  (try plan_of(catalog.courses, 30)).runs.sum(run => run.steps.size)
}

test step_count {
  "A C6; B C6; C/D C6"      => 3
  "A C6; B C6; any C6"      => 20
  "A C6; A C6"              => 0
  "A C6 x238609249"         => 0  // The largest weight that a score has room for.
  "2000000000 of any C6 x0" => none
}

test "a plan has room for only so many states" {
  expect step_count("any C6;".repeat(7)) == 665
  expect step_count("any C6;".repeat(each(8, 9))) is none
}

test "courses share the steps that they have in common" {
  expect step_count("A C6; B C6; any C6|A C6; B C6; any C6") == 20
  expect step_count("A C6; B C6; any C6|A C6; C C6; any C6") == 24
}

test "a plan has room for only so many options" {
  anything = Requirement { alternatives: [Alternative { subject: none, minimum: 4 }] }
  course = Course { requirements: [anything] }
  expect plan_of([course], max_options) is some(plan) and plan.terms.size == max_options
  expect plan_of([course], max_options + 1) is none
}
