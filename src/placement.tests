import random

fn offers(places: [Size], bids: [List<Bid>]) -> List<Int?> {
  placement = place(places, bids)
  List.filled_by(bids.size, at => bids[at].get(placement.refusals[at])?.course)
}

fn bid(course: Size, score: Score) -> Bid { Bid { course, score } }

test "a displaced applicant displaces another" {
  bids: List<List<Bid>> = [[bid(1, 5), bid(2, 1)], [bid(0, 5), bid(1, 6)], [bid(0, 9)]]
  expect offers([1, 1, 1], bids) == [2, 1, 0]
}

test "a tie goes to the earlier applicant, even one who arrives later" {
  expect offers([1, 1], [[bid(0, 1), bid(1, 7)], [bid(1, 7)], [bid(0, 2)]]) == [1, none, 0]
}

test "a course with no places admits nobody" {
  expect offers([0, 1], [[bid(0, 9), bid(1, 0)], [], [bid(0, 9)]]) == [1, none, none]
}

test "when applicants and courses disagree, applicants get their way" {
  expect offers([1, 1], [[bid(0, 1), bid(1, 9)], [bid(1, 1), bid(0, 9)]]) == [0, 1]
}

// The textbook version, in rounds: everyone tries their best remaining choice, and each course
// strikes out those who aren't among its best.
fn plain_offers(places: [Size], bids: [List<Bid>]) -> List<Int?> {
  var remaining = copy bids
  loop {
    tries = remaining.map(each => each.first())
    var has_changed = false
    for course, room in places {
      var queue = List<(Int, Int)>()
      for at, tried in tries {
        if tried is some(each) and each.course == course { queue.push((-each.score, at)) }
      }

      for (_, at) in queue.sorted()[min(room, queue.size)..] {
        remaining[at].remove(0)
        has_changed = true
      }
    }

    if not has_changed { return tries.map(tried => tried?.course) }
  }
}

test "offers are the textbook's, and the courses' lists agree with them" (seed: u32) {
  var rng = random.new(seed)
  places = List<Size>.filled_by(4, _ => rng.below(6))
  bids = List.filled_by(rng.below(25), _ => {
    rng.sample([0, 1, 2, 3], rng.below(5)).map(course => bid(course, rng.below(4)))
  })

  expected = plain_offers(places, bids)
  expect offers(places, bids) == expected
  for course, admitted in place(places, bids).admitted {
    expect admitted.size == expected.count(offer => offer == course) <= places[course]
    expect admitted.all(each => expected[each.applicant] == course)
  }
}
