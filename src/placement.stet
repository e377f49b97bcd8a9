// Fills the places by deferred acceptance. Applicants try their choices in order, and each course
// holds the best who have tried it so far.
import ./courses { Score }

// A choice that the applicant qualifies for.
pub data Bid { course: Size, score: Score }

pub data Candidate { applicant: Size, score: Score }

pub data Placement {
  // How many of each applicant's bids were refused. The next one, if there is one, is their offer.
  refusals: List<Size>,
  // Each course's candidates who get an offer, in no particular order.
  admitted: List<List<Candidate>>,
}

// A tie goes to the applicant who comes first in the file.
pub fn ranks_below(a: Candidate, b: Candidate) -> Bool {
  a.score < b.score or (a.score == b.score and a.applicant > b.applicant)
}

// The course is full, and holds nobody with a lower score, or the same score and a later row.
spec fn can_refuse(held: [Candidate], places: Int, applicant: Int, score: Int) -> Bool {
  held.size == places and every other in held {
    other.score > score or (other.score == score and other.applicant <= applicant)
  }
}

// The candidate's first bid that wasn't refused is for this course, with this score.
spec fn is_offered(bids: [List<Bid>], refusals: [Size], candidate: Candidate, course: Int) -> Bool {
  at = candidate.applicant
  at < bids.size
    and at < refusals.size
    and refusals[at] < bids[at].size
    and bids[at][refusals[at]].course == course
    and bids[at][refusals[at]].score == candidate.score
}

// `places` has an item for each course, and `bids` has each applicant's, with the favorite first.
pub fn place(places: [Size], bids: [List<Bid>]) -> Placement {
  require every each in bids {
    every bid in each { bid.course < places.size }
  }

  claim result.admitted.size == places.size and result.refusals.size == bids.size
  claim every at in 0..bids.size { result.refusals[at] <= bids[at].size }

  // No course exceeds its capacity.
  claim every course in 0..places.size { result.admitted[course].size <= places[course] }

  // Nobody is refused a course while it has an empty place, or admits someone it ranks lower.
  claim every at in 0..bids.size {
    every k in 0..result.refusals[at] {
      can_refuse(
        result.admitted[bids[at][k].course],
        places[bids[at][k].course],
        at,
        bids[at][k].score,
      )
    }
  }

  // Each applicant is admitted once, by their best choice that didn't refuse them, and nowhere
  // else.
  claim every course in 0..places.size {
    every candidate: Candidate {
      result.admitted[course].count_of(candidate)
        == Int(is_offered(bids, result.refusals, candidate, course))
    }
  }

  var refusals = List<Size>.filled(bids.size, 0)
  var held = List.filled(places.size, Heap<Candidate>())
  for newcomer in 0..bids.size {
    invariant is_fair(places, bids, refusals, held)

    // Whoever is turned away, the newcomer or someone they displace, tries their next choice.
    var applicant: Size = newcomer
    while bids[applicant].get(refusals[applicant]) is some(bid) {
      invariant refusals.size == bids.size and held.size == places.size and applicant <= newcomer
      invariant is_fair(places, bids, refusals, held)
      invariant every course in 0..places.size {
        every x: Candidate {
          held[course].items().count_of(x) == Int(
            x.applicant <= newcomer
              and x.applicant != applicant
              and is_offered(bids, refusals, x, course)
          )
        }
      }

      candidate = Candidate { applicant, score: bid.score }
      refused = consider(edit held[bid.course], places[bid.course], candidate) else break
      applicant = refused.applicant
      refusals[applicant] += 1
    }
  }

  Placement { refusals, admitted: held.map(heap => copy heap.unordered()) }
}

// No course is over its capacity, and each refusal so far is still justified.
spec fn is_fair(
  places: [Size],
  bids: [List<Bid>],
  refusals: [Size],
  held: [Heap<Candidate>],
) -> Bool {
  refusals.size == bids.size
    and held.size == places.size
    and (every course in 0..places.size {
      held[course].size <= places[course] and is_heap(held[course].items(), ranks_below)
    })
    and every at in 0..bids.size {
      refusals[at] <= bids[at].size and every k in 0..refusals[at] {
        bids[at][k].course < places.size
          and can_refuse(
            held[bids[at][k].course].items(),
            places[bids[at][k].course],
            at,
            bids[at][k].score,
          )
      }
    }
}

// Holds the best `places` candidates, and returns the one who is left out, if any.
fn consider(edit held: Heap<Candidate>, places: Size, candidate: Candidate) -> Candidate? {
  proved require held.size <= places and is_heap(held.items(), ranks_below)
  claim held.size <= places and is_heap(held.items(), ranks_below)
  claim every x: Candidate {
    held.items().count_of(x) + Int(result == x)
      == (old held).items().count_of(x) + Int(candidate == x)
  }

  claim if result is some(refused) {
    can_refuse(held.items(), places, refused.applicant, refused.score)
  }

  claim every applicant: Int {
    every score: Int {
      if can_refuse((old held).items(), places, applicant, score) {
        can_refuse(held.items(), places, applicant, score)
      }
    }
  }

  if held.size < places {
    held.push(candidate, ranks_below)
    return none
  }

  if held.peek() is some(lowest) and ranks_below(lowest, candidate) {
    return held.replace_first(candidate, ranks_below)
  }

  candidate
}
