const four_courses: List<Course> =
  [0, 300, 0, 0].map(minimum_utme => { Course { minimum_utme, utme_weight: 1, requirements: [] } })

const ada = Applicant { utme: 200, grades: [], choices: [2, 0, 1] }

fn given_up(history: History) -> List<Bool> { history.choices.map(each => each.is_given_up) }

test "a history starts with every choice, qualified or not" {
  expect History(ada, four_courses).choices == [
    Choice { course: 2, score: 200, round: 0 },
    Choice { course: 0, score: 200, round: 0 },
    Choice { course: 1, score: none, round: 0 },
  ]
}

test "accepting gives up the other choices, and declining doesn't bring them back" {
  var history = History(ada, four_courses)
  history.accept(1)
  expect given_up(history) == [true, false, true] and history.status is :accepted
  history.decline(1)
  expect given_up(history) == [true, true, true] and history.status is :undecided
}

test "declining keeps the higher choices, and a course can be chosen again" {
  var history = History(ada, four_courses)
  history.decline(1)
  history.choose([3, 0], 7, ada, four_courses)
  expect given_up(history) == [false, true, true, false, false]
  expect history.choices[4] == Choice { course: 0, score: 200, round: 7 }
}

test "withdrawing gives up everything" {
  var history = History(ada, four_courses)
  history.withdraw()
  expect given_up(history) == [true, true, true] and history.status is :withdrawn
}
