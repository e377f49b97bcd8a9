import random
import ./bids { Bid, BidList }
import ./courses { max_score }

data Choice { course: Size, merit: Int }

// Numbers the applicants from 0, and starts a new section after every seventh.
fn bids_of(choices: [List<Choice>]) -> Bids {
  var lists = List.filled(choices.size.ceil_div(7), BidList())
  for at, own in choices {
    for choice, each in own {
      lists[at / 7].push(Bid {
        applicant: u32(at),
        is_first: choice == 0,
        choice: u32(choice),
        course: u32(each.course),
        merit: each.merit,
      })
    }
  }

  Bids(lists)
}

fn offers(places: [Size], choices: [List<Choice>], bids_per_refusal: Size = 1) -> List<Int?> {
  bids = bids_of(choices)
  var found = List<Int?>.filled(choices.size, none)
  for course, admitted in place(places, bids, bids_per_refusal).admitted {
    expect admitted.size <= places[course]
    for each in admitted {
      edit offer = found[bids.get(number_of(each)).applicant]
      expect offer is none
      offer = course
    }
  }

  found
}

fn bid(course: Size, merit: Int) -> Choice { Choice { course, merit } }

test "a displaced applicant displaces another" {
  bids: List<List<Choice>> = [[bid(1, 5), bid(2, 1)], [bid(0, 5), bid(1, 6)], [bid(0, 9)]]
  expect offers([1, 1, 1], bids) == [2, 1, 0]
}

test "a tie goes to the earlier applicant, even one who arrives later" {
  expect offers([1, 1], [[bid(0, 1), bid(1, 7)], [bid(1, 7)], [bid(0, 2)]]) == [1, none, 0]
}

test "merits are in order from one end of their range to the other" {
  merits = [-max_score, -1, 0, max_score]
  bids = merits.map(merit => [0, 1, 2, 3].map(course => bid(course, merit)))
  expect offers([1, 1, 1, 1], bids) == [3, 2, 1, 0]
}

test "a course with no places admits nobody" {
  expect offers([0, 1], [[bid(0, 9), bid(1, 0)], [], [bid(0, 9)]]) == [1, none, none]
}

test "when applicants and courses disagree, applicants get their way" {
  expect offers([1, 1], [[bid(0, 1), bid(1, 9)], [bid(1, 1), bid(0, 9)]]) == [0, 1]
}

// The textbook version, in waves: everyone tries their best remaining choice, and each course
// strikes out those who aren't among its best.
fn plain_offers(places: [Size], bids: [List<Choice>]) -> List<Int?> {
  var remaining = copy bids
  loop {
    tries = remaining.map(each => each.first())
    var has_changed = false
    for course, room in places {
      var queue = List<(Int, Int)>()
      for at, tried in tries {
        if tried is some(each) and each.course == course { queue.push((-each.merit, at)) }
      }

      for (_, at) in queue.sorted()[min(room, queue.size)..] {
        remaining[at].remove(0)
        has_changed = true
      }
    }

    if not has_changed { return tries.map(tried => tried?.course) }
  }
}

test "offers are the textbook's, and the courses' lists agree with them" (seed: u32) {
  var rng = random.new(seed)
  places = List<Size>.filled_by(4, _ => rng.below(6))
  bids = List.filled_by(rng.below(25), _ => {
    rng.sample([0, 1, 2, 3], rng.below(5)).map(course => bid(course, rng.between(-2, 3)))
  })

  expected = plain_offers(places, bids)

  // These change how many waves there are before the rest try one at a time.
  for bids_per_refusal in [1, 10, 1000] {
    expect offers(places, bids, bids_per_refusal) == expected
  }
}

test "a section's first bid is an applicant's first, whatever it says" {
  var list = BidList()
  list.push(Bid { is_first: false })
  expect place([1], Bids([list])).admitted[0].size == 1
}
