import ./applicant_file
import ./course_file

fn courses_text(count: Size, seed: Int) -> Text {
  var bytes = List<u8>()
  write_courses(count, seed, piece => bytes.extend(piece))
  bytes.utf8_lossy()
}

fn applicants_text(catalog: Catalog, count: Size, seed: Int) -> Text {
  var bytes = List<u8>()
  write_applicants(catalog, count, seed, piece => bytes.extend(piece))
  bytes.utf8_lossy()
}

test "invented files can be read" (seed: Int) {
  catalog = course_file.parse(courses_text(8, seed))
  applicants = applicant_file.parse(applicants_text(catalog, 10, seed), catalog).applicants
  expect catalog.courses.size == 8 and applicants.size == 10
  expect applicants.all(applicant => 1 <= applicant.choices.size <= most_choices)
}

test "the seed decides what's invented" {
  expect courses_text(5, 1) == courses_text(5, 1) and courses_text(5, 1) != courses_text(5, 2)
  catalog = course_file.parse(courses_text(5, 1))
  expect applicants_text(catalog, 5, 1) == applicants_text(catalog, 5, 1)
  expect applicants_text(catalog, 5, 1) != applicants_text(catalog, 5, 2)
}

test "applicants can be invented for a course that names few subjects" {
  header = "code,name,places,minimum_utme,utme_weight,requirements"
  catalog = course_file.parse("{header}\nA,a,1,0,1,{each("", "any C6", "3 of Art/Art C6")}")
  expect applicant_file.parse(applicants_text(catalog, 3, 1), catalog).applicants.size == 3
}
