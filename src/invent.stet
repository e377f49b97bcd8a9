// Invents courses and applicants, to try the program or a set of rules before real ones arrive.
// The same seed gives the same file.
import csv
import random
import ./course_file { Catalog }
import ./courses { Course, Points, Subject, best_grade, grade_name, max_utme, not_taken }

// A course's requirements are English, Mathematics, `core`, and a choice among `related`.
table Faculty | code: Str | title: Str        | core: Str           | related: Str {
  health      | "HLT"     | "Health Sciences" | "Biology/Chemistry" | "Physics/Further Mathematics/Health Education/Agriculture/Food and Nutrition"
  engineering | "ENG"     | "Engineering"     | "Physics/Chemistry" | "Further Mathematics/Technical Drawing/Computer Studies/Biology/Geography"
  science     | "SCI"     | "Science"         | "Chemistry"         | "Physics/Biology/Further Mathematics/Geography/Computer Studies/Agriculture"
  farming     | "AGR"     | "Agriculture"     | "Chemistry"         | "Biology/Agriculture/Physics/Geography/Economics/Food and Nutrition"
  business    | "BUS"     | "Management"      | "Economics"         | "Accounting/Commerce/Government/Geography/Marketing/Computer Studies"
  society     | "SOC"     | "Social Sciences" | "Government"        | "Economics/Geography/History/Civic Education/Commerce/Literature"
  law         | "LAW"     | "Law"             | "Literature"        | "Government/History/Economics/Christian Studies/Islamic Studies/Civic Education"
  arts        | "ART"     | "Arts"            | "Literature"        | "History/French/Hausa/Igbo/Yoruba/Visual Art/Music/Christian Studies/Islamic Studies"
}

const first_names: List<Text> = [
  "Adaeze", "Aisha", "Babatunde", "Chinedu", "Efe", "Ekaette", "Emeka", "Folake", "Hauwa",
  "Ibrahim", "Kemi", "Musa", "Ngozi", "Osaro", "Segun", "Tamuno", "Terna", "Uche", "Yetunde",
  "Zainab",
]

const surnames: List<Text> = [
  "Abubakar", "Adeyemi", "Akpan", "Balogun", "Bello", "Briggs", "Danjuma", "Eze", "Garba", "Igwe",
  "Lawal", "Nwosu", "Obi", "Ogunleye", "Okafor", "Okoro", "Omoregie", "Tarka", "Udo", "Yusuf",
]

const subjects_taken = 9
const most_choices = 6

fn pick<T: Copy>(edit rng: random.Rng, items: [T]) -> T {
  rng.choice(items) else panic("there's something to pick")
}

pub fn write_courses<E>(count: Size, seed: Int, add: fn([u8]) fails E) {
  var rng = random.new(seed)
  add("code,name,places,minimum_utme,utme_weight,requirements\n")
  for number in 1..=count {
    faculty = pick(edit rng, Faculty.all)
    places = 10 * rng.between(3, 20)
    minimum_utme = 10 * rng.between(14, 22)
    requirements = invent_requirements(edit rng, faculty).join("; ")
    add(
      "{faculty.code}{number},{faculty.title} {number},{places},{minimum_utme},1,{requirements}\n"
    )
  }
}

fn invent_requirements(edit rng: random.Rng, faculty: Faculty) -> List<Text> {
  var requirements: List<Text> = ["English C6", "Mathematics {pick(edit rng, ["D7", "C6", "C6"])}"]
  for subject in faculty.core.split('/') {
    requirements.push("{subject} {pick(edit rng, ["C6", "C6", "C5", "B3"])} x{rng.between(2, 4)}")
  }

  // These overlap, so that they compete for an applicant's subjects.
  related = faculty.related.split('/').list()
  requirements.push("{rng.sample(related, 2).join("/")} C6 x{rng.between(1, 3)}")
  requirements.push(match rng.below(3) {
    0 => "{rng.sample(related, 4).join("/")} C6"
    1 => "2 of {faculty.related} D7"
    else => "2 of any C6"
  })

  requirements
}

pub fn write_applicants<E>(catalog: Catalog, count: Size, seed: Int, add: fn([u8]) fails E) {
  require not catalog.courses.is_empty()

  var rng = random.new(seed), writer = csv.Writer.for_programs(',', line_ending: :lf)
  writer.write_row(["id", "name", "utme", "choices"] + catalog.subjects)
  add(writer.take_text())
  for number in 1..=count {
    ability = rng.normal()
    favorite = popular_course(edit rng, catalog.courses.size)
    grades = invent_grades(edit rng, catalog, catalog.courses[favorite], ability)
    choices = invent_choices(edit rng, catalog.courses, favorite, grades)
    writer.write_cell("U{number.zero_pad(6)}")
    writer.write_cell("{pick(edit rng, first_names)} {pick(edit rng, surnames)}")
    writer.write_cell(
      "{(215.0 + 35.0 * ability + 20.0 * rng.normal()).to_int_clamped(0, max_utme)}"
    )
    writer.write_cell(choices.map(course => catalog.courses[course].code).join(" "))
    for grade in grades {
      writer.write_cell(if grade == not_taken { "" } else { grade_name(grade) })
    }

    add(writer.take_text())
  }
}

// Earlier courses are far more popular, so that some overflow while others have vacancies.
fn popular_course(edit rng: random.Rng, count: Size) -> Size {
  (rng.float().powi(4) * F64(count)).to_int_clamped(0, count - 1)
}

// An applicant takes subjects for their favorite course, and makes up the number with others.
fn invent_grades(
  edit rng: random.Rng,
  catalog: Catalog,
  favorite: Course,
  ability: F64,
) -> List<Points> {
  var taken = List<Subject>()
  for requirement in favorite.requirements {
    named =
      requirement.alternatives.filter_map(each => each.subject).filter(each => not taken.has(each))
    for subject in rng.sample(named, min(requirement.count, named.size)) {
      taken.push_unique(subject)
    }
  }

  while taken.size < min(subjects_taken, catalog.subjects.size) {
    taken.push_unique(rng.below(catalog.subjects.size))
  }

  var grades = List<Points>.filled(catalog.subjects.size, not_taken)
  for subject in taken {
    grades[subject] = u8((6.5 + 1.3 * ability + 1.2 * rng.normal()).to_int_clamped(1, best_grade))
  }

  grades
}

// The other choices are courses that the applicant took likely subjects for, whatever the grades.
fn invent_choices(
  edit rng: random.Rng,
  courses: [Course],
  favorite: Size,
  grades: [Points],
) -> List<Size> {
  var choices: List<Size> = [favorite]
  wanted = rng.between(1, most_choices)
  for _ in 0..40 {
    if choices.size == wanted { break }
    course = popular_course(edit rng, courses.size)
    is_likely = courses[course].requirements.all(requirement => {
      requirement.alternatives.any(
        each => each.subject is not some(subject) or grades[subject] != not_taken
      )
    })

    if is_likely { choices.push_unique(course) }
  }

  choices
}
