import random
import ./course_file
import ./courses { Alternative, Applicant }
import ./plain

// Runs a plan for one applicant. The slots start with rubbish, as they do after another course.
fn points(plan: Plan, grades: [u8]) -> Int? {
  var slots = [i16(999); slot_count]
  slots[unmet_slot] = unmet
  slots[zero_slot] = 0
  for step in plan.steps {
    term = plan.terms[step.term]
    grade = grades[term.subject]
    worth = if grade >= term.minimum { i16(grade) * term.weight } else { unmet }
    slots[step.to] = max(slots[step.rival], slots[step.from].saturating_add(worth))
  }

  if slots[plan.answer] >= 0 { slots[plan.answer] } else { none }
}

test "a plan gives the plain check's points" (seed: u32) {
  var rng = random.new(seed)
  course = Course { requirements: plain.random_course(edit rng).requirements }
  plan = for_course(course, plain.subject_count) else panic("a small course has a plan")
  for _ in 0..20 {
    applicant = plain.random_applicant(edit rng)
    expect points(plan, applicant.grades) == plain.score(course, applicant)
  }
}

// Counts the steps for these requirements, when there are 30 subjects.
fn step_count(requirements: Str) -> Int? {
  header = "code,name,places,minimum_utme,utme_weight,requirements"
  catalog = course_file.parse("{header}\nA,a,1,0,1,{requirements}") catch _ { panic("it's valid") }
  (try for_course(catalog.courses[0], 30)).steps.size
}

test step_count {
  "A C6; B C6; C/D C6"      => 4
  "A C6; B C6; any C6"      => 30
  "A C6; A C6"              => 0
  "A C6 x3640"              => 1
  "A C6 x3641"              => none
  "2000000000 of any C6 x0" => none
  "any C6; any C6; any C6; any C6; any C6; any C6; any C6; any C6" => none
}

test "a plan has room for only so many terms" {
  anything = Requirement { alternatives: [Alternative { subject: none, minimum: 4 }] }
  course = Course { requirements: [anything] }
  expect for_course(course, term_count) is some(plan) and plan.terms.size == term_count
  expect for_course(course, term_count + 1) is none
}
