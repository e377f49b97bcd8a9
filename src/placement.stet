// Fills the places by deferred acceptance. Applicants try their choices in order, and each course
// holds the best who have tried it so far.
//
// The result doesn't depend on who tries first. So while many are being turned away, everyone tries
// at once, in rounds that use all cores. The last few then try one at a time.
import parallel
import ./bids { Bid, BidList, BidNumber, Bids, Candidate, candidate, number_of }
import ./rounds { Shortlists }

pub data Placement {
  // Each course refuses the candidates from its bar on, which is to say those who rank lowest.
  bars: List<Candidate>,
  // Each course's candidates who get an offer, in no particular order.
  admitted: List<List<Candidate>>,
}

// Passing over this many bids in a round takes as long as following one refusal by itself.
const usual_bids_per_refusal = 256

spec fn candidate_at(bids: Bids, section: Int, at: Int) -> Candidate {
  candidate(BidNumber(bids.first_numbers[section] + at), bids.sections[section].get(at).score)
}

spec fn is_refused(bids: Bids, bars: [Candidate], section: Int, at: Int) -> Bool {
  candidate_at(bids, section, at) >= bars[bids.sections[section].get(at).course]
}

// Each of the applicant's earlier bids was refused.
spec fn is_tried(bids: Bids, bars: [Candidate], section: Int, at: Int) -> Bool {
  at <= 0
    or bids.sections[section].get(at).is_first
    or (is_refused(bids, bars, section, at - 1) and is_tried(bids, bars, section, at - 1))
}

// The course is full, and holds nobody with a lower score, or the same score and a later row.
spec fn can_refuse(held: [Candidate], places: Int, refused: Candidate) -> Bool {
  held.size == places and every other in held { other < refused }
}

// `places` has an item for each course.
pub fn place(
  places: [Size],
  bids: Bids,
  bids_per_refusal: Size = usual_bids_per_refusal,
) -> Placement {
  require bids.name_courses_below(places.size)

  claim result.admitted.size == places.size and result.bars.size == places.size

  // No course exceeds its capacity.
  tested claim every course in 0..places.size { result.admitted[course].size <= places[course] }

  // Nobody is refused a course while it has an empty place, or admits someone it ranks lower.
  tested claim every section in 0..bids.sections.size {
    every at in 0..bids.sections[section].size() {
      if is_refused(bids, result.bars, section, at) {
        can_refuse(
          result.admitted[bids.sections[section].get(at).course],
          places[bids.sections[section].get(at).course],
          candidate_at(bids, section, at),
        )
      }
    }
  }

  // Each applicant is admitted once, by their best choice that didn't refuse them, and nowhere
  // else.
  tested claim every section in 0..bids.sections.size {
    every at in 0..bids.sections[section].size() {
      result.admitted[bids.sections[section].get(at).course].count_of(
        candidate_at(bids, section, at)
      )
        == Int(
          is_tried(bids, result.bars, section, at)
            and not is_refused(bids, result.bars, section, at)
        )
    }
  }

  tested claim every course in 0..places.size {
    every held in result.admitted[course] {
      bids.get(number_of(held)).course == course
        and held == candidate(number_of(held), bids.get(number_of(held)).score)
    }
  }

  few = bids.sections.sum(list => list.size()) / bids_per_refusal
  Shortlists { bars, lists, .. } = rounds.run(places, bids, few)
  follow_refusals(places, bids, bars, lists)
}

fn ranks_below(a: Candidate, b: Candidate) -> Bool { a > b }

// Whoever was turned away tries their next choice, and so does anyone whom they displace.
fn follow_refusals(
  places: [Size],
  bids: Bids,
  take bars: List<Candidate>,
  take lists: List<List<Candidate>>,
) -> Placement {
  var refused = List<Candidate>(), held = List.filled(places.size, Heap<Candidate>())
  for course, edit list in lists {
    refused.append(list.split_off(min(places[course], list.size)))
  }

  parallel.each_index(places.size, course => {
    held[course] = Heap.of(lists[course].take(), ranks_below)
  })

  while not refused.is_empty() {
    // Looking all of these up first lets their cache misses overlap.
    for (course, tried) in refused.take()
        .filter_map(each => next_try(bids, bars, number_of(each))) {
      if held[course].size < places[course] {
        held[course].push(tried, ranks_below)
        continue
      }

      displaces = held[course].peek() is some(lowest) and ranks_below(lowest, tried)
      loser = if displaces { held[course].replace_first(tried, ranks_below) } else { tried }
      bars[course] = min(bars[course], loser)
      refused.push(loser)
    }
  }

  var admitted = List<List<Candidate>>()
  for heap in take held { admitted.push(heap.into_list()) }
  Placement { bars, admitted }
}

// Returns the course and the candidate for the same applicant's next bid that isn't barred.
inline fn next_try(bids: Bids, bars: [Candidate], refused: BidNumber) -> (u32, Candidate)? {
  (section, position) = bids.locate(refused)
  list = bids.sections[section]
  for at in position + 1..list.size() {
    bid = list.get(at)
    if bid.is_first { break }
    tried = candidate(bids.first_numbers[section] + u32(at), bid.score)
    if tried < bars[bid.course] { return (bid.course, tried) }
  }

  none
}
