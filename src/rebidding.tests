import ./courses { Applicant, Course }
import ./labels { Labels }

// Nobody qualifies for the second, and the others give the highest scores that there can be.
const three_courses: List<Course> = [0, 400, 0].map(minimum_utme => {
  Course { minimum_utme, utme_weight: 5_368_709, requirements: [] }
})

fn locations_in(section_sizes: [Size]) -> List<Location> {
  labels.locations_of(section_sizes.map(size => {
    var section = Labels(false)
    section.make_room(size)
    for _ in 0..size { _ = section.add("U", "") }
    section
  }))
}

test "only the qualified choices that stand are bids, and they keep their numbers" {
  var histories =
    List.filled(3, History(Applicant { grades: [], choices: [0, 1, 2] }, three_courses))
  histories[0].withdraw()
  histories[2].accept(2)
  lists = bid_lists(histories, locations_in([2, 0, 1]), 3, Merits(histories))
  expect lists.map(list => List.filled_by(list.size(), at => list.get(at))) == [
    [Bid { applicant: 3 }, Bid { applicant: 3, is_first: false, choice: 2, course: 2 }],
    [],
    [Bid { is_accepted: true, choice: 2, course: 2 }],
  ]
}

test "merits go by round and then by score, however high the scores are" {
  histories = [(99, 399), (1, 0), (0, 0), (1, 399), (2, 399), (1, 0)].map(((round, utme)) => {
    var history = History(Applicant { grades: [] }, three_courses)
    history.choose([0], round, Applicant { utme, grades: [] }, three_courses)
    history
  })

  list = bid_lists(histories, locations_in([6]), 1, Merits(histories))[0]
  expect List.filled_by(6, at => list.get(at).merit) == [-4, -2, 0, -1, -3, -2]
}
