// Every choice that one applicant ever made, and what their replies do to those choices.
import ./assignment
import ./courses { Applicant, Course, Score }

pub const last_round = 99

// The original choices are made in round 0.
pub type Round = Int where 0 <= it <= last_round

pub data Choice {
  course: Size,
  score: Score?,  // It's none if the applicant doesn't qualify.
  round: Round,
  is_given_up: Bool = false,
}

pub type Status = undecided | accepted | withdrawn

// A choice that's given up stays in the list, so that the others keep their numbers.
pub type History {
  pub readonly choices: List<Choice> = [],
  pub readonly status: Status = :undecided,
}

pub fn History.new(applicant: Applicant, courses: [Course]) -> History {
  var history = History {}
  history.choose(applicant.choices, 0, applicant, courses)
  history
}

pub fn History.choose(
  edit self,
  chosen: [Size],
  round: Round,
  applicant: Applicant,
  courses: [Course],
) {
  require @status is :undecided

  for course in chosen {
    if @choices.any(each => each.course == course and not each.is_given_up) {
      panic("a course is only chosen again once it's given up")
    }

    score = assignment.best(courses[course], applicant)?.score
    @choices.push(Choice { course, score, round })
  }
}

// Here and in `decline`, `offered` is a position in `choices`.
pub fn History.accept(edit self, offered: Size) {
  for at, edit choice in @choices { choice.is_given_up |= at != offered }
  @status = :accepted
}

pub fn History.decline(edit self, offered: Size) {
  for at, edit choice in @choices { choice.is_given_up |= at >= offered }
  @status = :undecided
}

pub fn History.withdraw(edit self) {
  for edit choice in @choices { choice.is_given_up = true }
  @status = :withdrawn
}
