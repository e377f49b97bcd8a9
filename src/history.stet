// Every choice that one applicant ever made, and what their replies do to those choices.
import ./assignment
import ./courses { Applicant, Course, Score }
import ./plain_check { is_plain_score }

pub const last_round = 99

// The original choices are made in round 0.
pub type Round = Int where 0 <= it <= last_round

pub data Choice {
  course: Size,
  score: Score?,  // It's none if the applicant doesn't qualify.
  round: Round,
  is_given_up: Bool = false,
}

pub type Status = undecided | accepted | withdrawn

// A choice that's given up stays in the list, so that the others keep their numbers.
pub type History {
  pub readonly choices: List<Choice> = [],
  pub readonly status: Status = :undecided,
}
  claim every at, choice in @choices {
    every earlier in 0..at {
      if not @choices[earlier].is_given_up and not choice.is_given_up {
        @choices[earlier].course != choice.course and @status is not :accepted
      }
    }
  }
  claim if @status is :withdrawn {
    every choice in @choices { choice.is_given_up }
  }

pub spec fn History.stands(self, at: Int) -> Bool {
  0 <= at < @choices.size and not @choices[at].is_given_up
}

// It has the earlier history's choices, with the same numbers, and none that was given up is back.
pub spec fn History.follows(self, earlier: History) -> Bool {
  @choices.size >= earlier.choices.size and every at, choice in earlier.choices {
    @choices[at] == choice or @choices[at] == Choice { ..choice, is_given_up: true }
  }
}

// Of the choices that stood, just those in `start..end` still do.
spec fn History.keeps_only(self, earlier: History, start: Int, end: Int) -> Bool {
  @follows(earlier)
    and @choices.size == earlier.choices.size
    and every at in 0..@choices.size { @stands(at) == (earlier.stands(at) and start <= at < end) }
}

spec fn are_made(
  choices: [Choice],
  chosen: [Size],
  round: Int,
  applicant: Applicant,
  courses: [Course],
) -> Bool {
  choices.size == chosen.size and every at, choice in choices {
    choice.course == chosen[at]
      and choice.round == round
      and not choice.is_given_up
      and choice.course < courses.size
      and is_plain_score(courses[choice.course], applicant.utme, applicant.grades, choice.score)
  }
}

pub fn History.new(applicant: Applicant, courses: [Course]) -> History {
  claim result.status is :undecided
  claim are_made(result.choices, applicant.choices, 0, applicant, courses)

  var history = History {}
  history.choose(applicant.choices, 0, applicant, courses)
  history
}

pub fn History.choose(
  edit self,
  chosen: [Size],
  round: Round,
  applicant: Applicant,
  courses: [Course],
) {
  require @status is :undecided
  claim (old @choices).is_prefix_of(@choices)
  claim are_made(@choices[old @choices.size..], chosen, round, applicant, courses)

  for course in chosen {
    if @choices.any(each => each.course == course and not each.is_given_up) {
      panic("a course is only chosen again once it's given up")
    }

    score = assignment.best(courses[course], applicant)?.score
    @choices.push(Choice { course, score, round })
  }
}

// Here and in `decline`, `offered` is a position in `choices`.
pub fn History.accept(edit self, offered: Size) {
  claim @keeps_only(old self, offered, offered + 1) and @status is :accepted

  for at, edit choice in @choices { choice.is_given_up |= at != offered }
  @status = :accepted
}

pub fn History.decline(edit self, offered: Size) {
  claim @keeps_only(old self, 0, offered) and @status is :undecided

  for at, edit choice in @choices { choice.is_given_up |= at >= offered }
  @status = :undecided
}

pub fn History.withdraw(edit self) {
  claim @keeps_only(old self, 0, 0) and @status is :withdrawn

  for edit choice in @choices { choice.is_given_up = true }
  @status = :withdrawn
}
