// What a course asks for, and what an applicant has.
import ./needs { top_of }
import ./plain_check { meets }

// A subject's position in the list of all subjects.
pub type Subject = Size

// A grade is held as the points that it's worth, from 9 for A1 down to 1 for F9.
pub type Grade = u8 where 1 <= it <= 9

// A grade, or `not_taken`, which is below every minimum.
pub type Points = u8 where it <= 9

pub const not_taken: Points = 0
pub const best_grade: Grade = 9
pub const max_utme = 400
pub const max_score = 0x7fff_ffff

pub type Utme = Int where 0 <= it <= max_utme
pub type Score = Int where 0 <= it <= max_score

// One way to meet a requirement. If `subject` is none, any subject will do.
pub data Alternative { subject: Subject?, minimum: Grade }

// Needs `count` different subjects, each of which meets one of the alternatives.
pub data Requirement {
  alternatives: List<Alternative>,
  count: Size = 1,
  weight: Score = 1,
  text: Text = "",  // As the office wrote it, without the weight.
} where count >= 1

pub data Course {
  code: Text = "",
  name: Text = "",
  places: Size = 0,  // Before any revision. An Outcome has the number in force.
  minimum_utme: Utme = 0,
  utme_weight: Score = 0,
  requirements: List<Requirement>,
}

pub data Applicant {
  id: Text = "",
  name: Text = "",
  utme: Utme = 0,
  grades: List<Points>,      // One for each subject.
  choices: List<Size> = [],  // Positions in the list of courses, with the favorite first.
}

const grade_names: List<Text> = ["F9", "E8", "D7", "C6", "C5", "C4", "B3", "B2", "A1"]

pub fn grade_name(grade: Grade) -> Str { grade_names[grade - 1] }

// Reads a WAEC or NECO grade, such as B3 or b3.
pub fn parse_grade(text: Str) -> Grade? {
  [letter, digit] = text.bytes else return none
  if digit is not '1'..='9' { return none }
  grade = 10 - (digit - '0')
  if grade_name(grade)[0] == letter.upper_ascii() { grade } else { none }
}

// The most that grades can add to a score.
pub fn Course.top_points(self) -> i128 {
  claim result == top_of(@requirements)

  @requirements.sum(requirement => i128(requirement.count) * requirement.weight * best_grade)
}

pub fn Course.scores_fit(self) -> Bool { @top_points() + @utme_weight * max_utme <= max_score }

// Returns the lowest grade that's accepted in this subject, or none if the subject doesn't count.
pub fn Requirement.minimum_in(self, subject: Subject) -> Grade? {
  claim every grade: u8 {
    meets(self, subject, grade) == (result is some(minimum) and grade >= minimum)
  }

  var lowest: Grade? = none
  for alternative in @alternatives {
    if alternative.subject is some(named) and named != subject { continue }
    lowest = min(alternative.minimum, lowest else best_grade)
  }

  lowest
}

// Returns what this grade adds to a score here, or none if it doesn't meet the requirement.
pub fn Requirement.gain(self, subject: Subject, grade: Points) -> Int? {
  claim match result {
    some(gain) => meets(self, subject, grade) and gain == Int(grade) * @weight
    none => not meets(self, subject, grade)
  }

  if grade >= try @minimum_in(subject) { Int(grade) * @weight } else { none }
}

test parse_grade {
  "A1"  => 9
  "c6"  => 4
  "F9"  => 1
  "C7"  => none
  "A0"  => none
  "A"   => none
  "A11" => none
}

test "the most lenient alternative sets the minimum" {
  requirement = Requirement {
    alternatives: [
      Alternative { subject: 1, minimum: 3 },
      Alternative { subject: none, minimum: 6 },
    ],
    weight: 2,
  }

  expect requirement.gain(1, 3) == 6 and requirement.gain(0, 6) == 12
  expect requirement.gain(1, 2) is none and requirement.gain(0, 5) is none
  expect requirement.gain(1, not_taken) is none
}
