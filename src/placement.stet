// Fills the places by deferred acceptance. Applicants try their choices in order, and each course
// holds the best who have tried it so far.
//
// The result doesn't depend on who tries first. So while many are being turned away, everyone tries
// at once, in waves that use all cores. The last few then try one at a time.
part proofs/placement

import parallel
import ./allotments { are_needed, full_course_needs_bar }
import ./bars { Progress, are_stricter, is_held, is_refused, is_tried, next_open, no_bar }
import ./bids { BidNumber, Bids, Candidate, candidate, number_of }
import ./waves { Shortlists, are_shortlists, lists_held }

pub data Placement {
  // Each course refuses the candidates from its bar on, which is to say those who rank lowest.
  bars: List<Candidate>,
  // Each course's candidates who get an offer, in no particular order.
  admitted: List<List<Candidate>>,
}

// Passing over this many bids in a wave takes as long as following one refusal by itself.
const usual_bids_per_refusal = 256

// The course is full, and holds nobody with a lower merit, or the same merit and a later row.
pub spec fn can_refuse(held: [Candidate], places: Int, refused: Candidate) -> Bool {
  held.size == places and every other in held { other < refused }
}

// `places` has an item for each course.
pub fn place(
  places: [Size],
  bids: Bids,
  bids_per_refusal: Size = usual_bids_per_refusal,
) -> Placement {
  require bids.name_courses_below(places.size)

  claim result.admitted.size == places.size and result.bars.size == places.size

  // No course exceeds its capacity.
  claim every course, admitted in result.admitted { admitted.size <= places[course] }

  // Nobody is refused a course while it has an empty place, or admits someone it ranks lower.
  claim every number: BidNumber {
    course = bids.bid(number).course
    if bids.has(number) and is_refused(bids, result.bars, number) {
      can_refuse(result.admitted[course], places[course], bids.candidate_of(number))
    }
  }

  // Each applicant is admitted once, by their best choice that didn't refuse them, and nowhere
  // else.
  claim every number: BidNumber {
    if bids.has(number) {
      result.admitted[bids.bid(number).course].count_of(bids.candidate_of(number))
        == Int(is_held(bids, result.bars, number))
    }
  }

  // Everyone whom a course admits made that bid.
  claim every course, admitted in result.admitted {
    every each in admitted { bids.is_for(each, course) }
  }

  // Nobody is refused a course that any fair allotment gives them.
  claim are_needed(result.bars, bids, places)

  few = bids.sections.sum(list => list.size()) / bids_per_refusal
  Shortlists { bars, lists, earlier } = waves.run(places, bids, few)
  follow_refusals(places, bids, bars, lists, earlier)
}

fn ranks_below(a: Candidate, b: Candidate) -> Bool { a > b }

// A course holds no more than it has places for, and none whom it refuses. It's full if it has a
// bar.
spec fn is_in_order(held: [Candidate], places: Int, bar: Candidate) -> Bool {
  opaque

  held.size <= places
    and (bar == no_bar or held.size == places)
    and every each in held { each < bar }
}

// Whoever was turned away tries their next choice, and so does anyone whom they displace.
fn follow_refusals(
  places: [Size],
  bids: Bids,
  take bars: List<Candidate>,
  take lists: List<List<Candidate>>,
  earlier: ProofOnly<List<Candidate>>,
) -> Placement {
  proved require are_shortlists(lists, places, bids, bars, earlier)
  proved require bids.are_for_courses_below(places.size) and are_needed(bars, bids, places)
  claim are_needed(result.bars, bids, places)
  claim result.admitted.size == result.bars.size == places.size
  claim every course, admitted in result.admitted {
    is_in_order(admitted, places[course], result.bars[course])
      and lists_held(admitted, bids, result.bars, course)
  }

  spec shortlists = lists
  spec var progress = Progress.under(bids, earlier)
  var refused = split_off_refused(places, edit lists)
  var held = heaps_of(lists)
  proof starts_under_way(shortlists, held, refused, places, bids, bars, earlier)

  while not refused.is_empty() {
    invariant is_under_way(held, refused, places, bids, bars, progress)

    // Looking all of these up first lets their cache misses overlap.
    spec (queue, seen) = (refused, bars)
    tries = refused.take().map(each => next_try(bids, bars, number_of(each)))
    for at, found in tries {
      invariant is_under_way(held, queue[at..] + refused, places, bids, bars, progress)

      spec (rest, before) = (queue[at + 1..] + refused, progress)
      proof leaves_queue(held, queue[at], rest, places, bids, bars, before, seen)
      spec progress = before.move_on(bids, seen, number_of(queue[at]))
      (course, tried) = found else continue

      spec (old_held, old_bars) = (held, bars)
      loser = consider(edit held[course], edit bars[course], places[course], tried)
      if loser is some(each) { refused.push(each) }
      proof stays_under_way(
        old_held,
        held[course],
        queue[at],
        rest,
        loser,
        places,
        bids,
        old_bars,
        bars[course],
        before,
        seen,
      )
      proof bar_stays_needed(
        held,
        rest + list_of(loser),
        course,
        places,
        bids,
        bars,
        progress,
        old_bars,
      )
    }
  }

  proof ends_settled(held, places, bids, bars, progress)
  var admitted = List<List<Candidate>>()
  for heap in take held { admitted.push(heap.into_list()) }

  Placement { bars, admitted }
}

// Takes those for whom there's no place off the end of each list.
fn split_off_refused(places: [Size], edit lists: List<List<Candidate>>) -> List<Candidate> {
  proved require lists.size == places.size
  claim lists.size == places.size and result == overflow(old lists, places)
  claim every course, list in old lists { lists[course] == list[..min(places[course], list.size)] }

  var refused = List<Candidate>()
  for course, edit list in lists {
    refused.append(list.split_off(min(places[course], list.size)))
  }

  refused
}

fn heaps_of(take lists: List<List<Candidate>>) -> List<Heap<Candidate>> {
  claim result.size == lists.size
  claim every course, heap in result { is_heap_of(heap, lists[course]) }

  var held = List.filled(lists.size, Heap<Candidate>())
  parallel.each_index(held.size, course => {
    held[course] = Heap.of(lists[course].take(), ranks_below)
  })

  held
}

// Returns whoever the course turns away, if it's full.
inline fn consider(
  edit held: Heap<Candidate>,
  edit bar: Candidate,
  places: Size,
  tried: Candidate,
) -> Candidate? {
  proved require is_heap(held.items(), ranks_below) and is_in_order(held.items(), places, bar)
  proved require tried < no_bar
    and every each: Candidate { held.items().count_of(each) + Int(each == tried) <= 1 }
  claim is_heap(held.items(), ranks_below) and is_in_order(held.items(), places, bar)
  claim is_exchange((old held).items(), tried, held.items(), result)
  claim bar <= old bar and if result is some(loser) { loser >= bar }

  if held.size < places {
    held.push(tried, ranks_below)
    return none
  }

  displaces = held.peek() is some(lowest) and ranks_below(lowest, tried)
  loser = if displaces { held.replace_first(tried, ranks_below) } else { tried }
  prove held.items().count_of(loser) == 0
  bar = min(bar, loser)
  loser
}

// Returns the course and the candidate for the same applicant's next bid that isn't barred.
inline fn next_try(bids: Bids, bars: [Candidate], refused: BidNumber) -> (u32, Candidate)? {
  spec next = next_open(bids, bars, refused)
  claim if bids.has(refused) {
    result
      == if bids.has(next) { some((bids.bid(next).course, bids.candidate_of(next))) } else { none }
  }

  (section, position) = bids.locate(refused)
  list = bids.sections[section]
  proof bids.finds(refused)
  for at in position + 1..list.size() {
    invariant if bids.has(refused) {
      next_open(bids, bars, bids.number_at(section, at - 1)) == next
    }

    bid = list.get(at)
    prove bids.number_at(section, at) == bids.number_at(section, at - 1) + 1
    if bid.is_first { break }
    tried = candidate(bids.first_numbers[section] + u32(at), bid.merit)
    if tried < bars[bid.course] { return (bid.course, tried) }
  }

  none
}
