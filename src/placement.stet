// Fills the places by deferred acceptance. Applicants try their choices in order, and each course
// holds the best who have tried it so far.
//
// The result doesn't depend on who tries first. So while many are being turned away, everyone tries
// at once, in rounds that use all cores. The last few then try one at a time.
import parallel
import ./bids { Bid, BidList, BidNumber, Bids, Candidate, candidate, number_of }
import ./piles { Piles }

pub data Placement {
  // Each course refuses the candidates from its bar on, which is to say those who rank lowest.
  bars: List<Candidate>,
  // Each course's candidates who get an offer, in no particular order.
  admitted: List<List<Candidate>>,
}

const no_bar: Candidate = u64.max_value()

// Passing over this many bids in a round takes as long as following one refusal by itself.
const usual_bids_per_refusal = 256

spec fn candidate_at(bids: Bids, section: Int, at: Int) -> Candidate {
  candidate(BidNumber(bids.first_numbers[section] + at), bids.sections[section].get(at).score)
}

spec fn is_refused(bids: Bids, bars: [Candidate], section: Int, at: Int) -> Bool {
  candidate_at(bids, section, at) >= bars[bids.sections[section].get(at).course]
}

// Each of the applicant's earlier bids was refused.
spec fn is_tried(bids: Bids, bars: [Candidate], section: Int, at: Int) -> Bool {
  at <= 0
    or bids.sections[section].get(at).is_first
    or (is_refused(bids, bars, section, at - 1) and is_tried(bids, bars, section, at - 1))
}

// The course is full, and holds nobody with a lower score, or the same score and a later row.
spec fn can_refuse(held: [Candidate], places: Int, refused: Candidate) -> Bool {
  held.size == places and every other in held { other < refused }
}

// `places` has an item for each course.
pub fn place(
  places: [Size],
  bids: Bids,
  bids_per_refusal: Size = usual_bids_per_refusal,
) -> Placement {
  require bids.name_courses_below(places.size)

  claim result.admitted.size == places.size and result.bars.size == places.size

  // No course exceeds its capacity.
  tested claim every course in 0..places.size { result.admitted[course].size <= places[course] }

  // Nobody is refused a course while it has an empty place, or admits someone it ranks lower.
  tested claim every section in 0..bids.sections.size {
    every at in 0..bids.sections[section].size() {
      if is_refused(bids, result.bars, section, at) {
        can_refuse(
          result.admitted[bids.sections[section].get(at).course],
          places[bids.sections[section].get(at).course],
          candidate_at(bids, section, at),
        )
      }
    }
  }

  // Each applicant is admitted once, by their best choice that didn't refuse them, and nowhere
  // else.
  tested claim every section in 0..bids.sections.size {
    every at in 0..bids.sections[section].size() {
      result.admitted[bids.sections[section].get(at).course].count_of(
        candidate_at(bids, section, at)
      )
        == Int(
          is_tried(bids, result.bars, section, at)
            and not is_refused(bids, result.bars, section, at)
        )
    }
  }

  tested claim every course in 0..places.size {
    every held in result.admitted[course] {
      bids.get(number_of(held)).course == course
        and held == candidate(number_of(held), bids.get(number_of(held)).score)
    }
  }

  // In each course's list, those whom it has just turned away come after those whom it holds.
  var lists = List.filled(places.size, List<Candidate>())
  var bars: List<Candidate> = places.map(count => if count == 0 { 0 } else { no_bar })
  var holding = List.filled(bids.sections.size, List<u32>()), is_first_round = true
  few = bids.sections.sum(list => list.size()) / bids_per_refusal
  loop {
    var tries = List.filled(bids.sections.size, Piles.empty())
    parallel.each_index(tries.size, section => {
      tries[section] = next_tries(bids, section, bars, is_first_round, edit holding[section])
    })

    parallel.each_index(places.size, course => {
      bars[course] =
        min(bars[course], consider_all(edit lists[course], places[course], tries, course))
    })

    var refused = 0
    for course, list in lists { refused += max(list.size - places[course], 0) }
    if refused <= few { return follow_refusals(places, bids, bars, lists) }
    is_first_round = false
  }
}

// `holding` has the position of the bid that each applicant last tried. Moves on those who are
// barred, or in the first round everyone, to their next bid that isn't, and returns those bids.
fn next_tries(
  bids: Bids,
  section: Size,
  bars: [Candidate],
  is_first_round: Bool,
  edit holding: List<u32>,
) -> Piles {
  list = bids.sections[section]
  first_number = bids.first_numbers[section]
  if is_first_round {
    holding = copy list.find_all((at, bid) => bid.is_first | (at == 0))[..]
  }

  var moved = List<u32>.filled(holding.size, 0), held: Size = 0, first_new: Size? = none
  if is_first_round { first_new = 0 }
  while held < holding.size {
    (kept, count) = sift(list, first_number, bars, edit holding[held..], edit moved)
    held += kept
    first_new = first_new else held
    holding.truncate(held)
    holding.extend(moved[..count])
  }

  Piles(list, first_number, bars.size, holding[(first_new else 0)..])
}

// Keeps the bids that aren't barred at the start of `positions`, and puts the next bids of the
// other applicants in `moved`. Returns how many there are of each.
fn sift(
  list: BidList,
  first_number: BidNumber,
  bars: [Candidate],
  edit positions: [u32],
  edit moved: [u32],
) -> (Size, Size) {
  var kept: Size = 0, count: Size = 0
  for index in 0..positions.size {
    at = copy positions[index]
    bid = list.get(at)
    is_barred = candidate(first_number + at, bid.score) >= bars[bid.course]
    positions[kept] = at
    kept += Int(not is_barred)
    if at + 1 >= list.size() { continue }
    moved[count] = at + 1
    count += Int(is_barred & (not list.get(at + 1).is_first))
  }

  (kept, count)
}

// Adds a round's tries to a course's list, puts the best `places` first, and returns its bar.
fn consider_all(
  edit list: List<Candidate>,
  places: Size,
  tries: [Piles],
  course: Size,
) -> Candidate {
  list.truncate(places)
  count = tries.sum(piles => piles.of(course).size)
  list.reserve_exact(count)
  for piles in tries { list.extend(piles.of(course)) }
  if list.size <= places { return no_bar }

  select(edit list, places)
  list[places]
}

// Moves the item that would be at `at` in sorted order there, with all the lower ones before it.
fn select(edit items: [Candidate], at: Size) {
  proved require at < items.size
  claim is_permutation(items, old items)
  claim is_split_at(items, at) and is_split_at(items, at + 1)

  var start: Size = 0, end: Size = items.size

  // The limit on the passes keeps bad pivots from taking quadratic time.
  for _ in 0..2 * items.size.bit_width() {
    invariant start <= at < end <= items.size and is_permutation(items, old items)
    invariant is_split_at(items, start) and is_split_at(items, end)

    if end - start <= 16 { break }
    spec before = items
    pivot = start + partition(edit items[start..end], at - start)
    proof reordering_keeps_splits(before, items, start, end)
    if pivot == at { return }
    if pivot < at { start = pivot + 1 } else { end = pivot }
  }

  spec unsorted = items
  items[start..end].sort()
  proof reordering_keeps_splits(unsorted, items, start, end)
}

// No item before `at` is above one from there on.
spec fn is_split_at(items: [Candidate], at: Int) -> Bool {
  every low in 0..min(at, items.size) {
    every high in max(at, 0)..items.size { items[low] <= items[high] }
  }
}

proof fn reordering_keeps_splits(before: [Candidate], after: [Candidate], start: Int, end: Int) {
  require 0 <= start <= end <= before.size, after.size == before.size
  require after[..start] == before[..start], after[end..] == before[end..]
  require is_permutation(after[start..end], before[start..end])
  require is_split_at(before, start), is_split_at(before, end)
  claim is_permutation(after, before) and is_split_at(after, start) and is_split_at(after, end)

  prove after == after[..start] + after[start..end] + after[end..]
  prove before == before[..start] + before[start..end] + before[end..]
  prove every at in start..end { before[start..end].has(after[at]) }
}

// Splits the items around one that's likely to belong near `goal`, and returns where it ends up.
fn partition(edit items: [Candidate], goal: Size) -> Size {
  claim is_permutation(items, old items)
  claim result < items.size
  claim every at, item in items {
    if at < result { item < items[result] } else { item >= items[result] }
  }

  sample_size = max(items.size.isqrt() / 4, 3)
  for at in 0..sample_size { items.swap(at, at * (items.size / sample_size)) }
  items[..sample_size].sort()
  items.swap(goal * sample_size / items.size, items.size - 1)

  pivot = copy items[items.size - 1]
  var lower: Size = 0
  for at in 0..items.size - 1 {
    invariant lower <= at and items[items.size - 1] == pivot and is_permutation(items, old items)
    invariant every done in 0..at { (items[done] < pivot) == (done < lower) }

    item = copy items[at]
    items[at] = items[lower]
    items[lower] = item
    lower += Int(item < pivot)
  }

  items.swap(lower, items.size - 1)
  lower
}

fn ranks_below(a: Candidate, b: Candidate) -> Bool { a > b }

// Whoever was turned away tries their next choice, and so does anyone whom they displace.
fn follow_refusals(
  places: [Size],
  bids: Bids,
  take bars: List<Candidate>,
  take lists: List<List<Candidate>>,
) -> Placement {
  var refused = List<Candidate>(), held = List.filled(places.size, Heap<Candidate>())
  for course, edit list in lists {
    refused.append(list.split_off(min(places[course], list.size)))
  }

  parallel.each_index(places.size, course => {
    held[course] = Heap.of(lists[course].take(), ranks_below)
  })

  while not refused.is_empty() {
    // Looking all of these up first lets their cache misses overlap.
    for (course, tried) in refused.take()
        .filter_map(each => next_try(bids, bars, number_of(each))) {
      if held[course].size < places[course] {
        held[course].push(tried, ranks_below)
        continue
      }

      displaces = held[course].peek() is some(lowest) and ranks_below(lowest, tried)
      loser = if displaces { held[course].replace_first(tried, ranks_below) } else { tried }
      bars[course] = min(bars[course], loser)
      refused.push(loser)
    }
  }

  var admitted = List<List<Candidate>>()
  for heap in take held { admitted.push(heap.into_list()) }
  Placement { bars, admitted }
}

// Returns the course and the candidate for the same applicant's next bid that isn't barred.
inline fn next_try(bids: Bids, bars: [Candidate], refused: BidNumber) -> (u32, Candidate)? {
  (section, position) = bids.locate(refused)
  list = bids.sections[section]
  for at in position + 1..list.size() {
    bid = list.get(at)
    if bid.is_first { break }
    tried = candidate(bids.first_numbers[section] + u32(at), bid.score)
    if tried < bars[bid.course] { return (bid.course, tried) }
  }

  none
}
