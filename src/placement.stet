// Fills the places by deferred acceptance. Applicants try their choices in order, and each course
// holds the best who have tried it so far.
import ./courses { Score }

// A choice that the applicant qualifies for.
pub data Bid { course: Size, score: Score }

pub data Candidate { applicant: Size, score: Score }

pub data Placement {
  // How many of each applicant's bids were refused. The next one, if there is one, is their offer.
  refusals: List<Size>,
  // Each course's candidates who get an offer, in no particular order.
  admitted: List<List<Candidate>>,
}

// A tie goes to the applicant who comes first in the file.
pub fn ranks_below(a: Candidate, b: Candidate) -> Bool {
  a.score < b.score or (a.score == b.score and a.applicant > b.applicant)
}

// `places` has an item for each course, and `bids` has each applicant's, with the favorite first.
pub fn place(places: [Size], bids: [List<Bid>]) -> Placement {
  var refusals = List<Size>.filled(bids.size, 0)
  var held = List.filled(places.size, Heap<Candidate>())
  for newcomer in 0..bids.size {
    // Whoever is turned away, the newcomer or someone they displace, tries their next choice.
    var applicant: Size = newcomer
    while bids[applicant].get(refusals[applicant]) is some(bid) {
      candidate = Candidate { applicant, score: bid.score }
      refused = consider(edit held[bid.course], places[bid.course], candidate) else break
      applicant = refused.applicant
      refusals[applicant] += 1
    }
  }

  Placement { refusals, admitted: held.map(heap => copy heap.unordered()) }
}

// Holds the best `places` candidates, and returns the one who is left out, if any.
fn consider(edit held: Heap<Candidate>, places: Size, candidate: Candidate) -> Candidate? {
  if held.size < places {
    held.push(candidate, ranks_below)
    return none
  }

  if held.peek() is some(lowest) and ranks_below(lowest, candidate) {
    return held.replace_first(candidate, ranks_below)
  }

  candidate
}
