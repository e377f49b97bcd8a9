// The first part of the placement, in which everyone tries at once, in waves that use all cores.
part proofs/waves

import parallel
import ./allotments { are_needed, full_course_needs_bar, is_needed }
import ./bars { are_stricter, is_held, no_bar, stays_tried }
import ./bids { Bids, Candidate, number_of }
import ./piles { Piles }
import ./selection { is_split_at, select }
import ./tries { are_held, are_new_tries, is_new, next_tries }

// How things stand after a wave. These have an item for each course.
pub data Shortlists {
  bars: List<Candidate>,
  // Those whom the course has just turned away come after those whom it holds.
  lists: List<List<Candidate>>,
  earlier: ProofOnly<List<Candidate>>,  // The bars before the wave.
}

pub spec fn are_shortlists(
  lists: [List<Candidate>],
  places: [Size],
  bids: Bids,
  bars: [Candidate],
  earlier: [Candidate],
) -> Bool {
  lists.size == bars.size == places.size
    and are_stricter(bars, earlier)
    and every course, list in lists {
      lists_held(list, bids, earlier, course) and is_cut_at(list, places[course], bars[course])
    }
}

// The list has each of the course's held bids once, and nothing else.
pub spec fn lists_held(list: [Candidate], bids: Bids, bars: [Candidate], course: Int) -> Bool {
  opaque

  every each: Candidate {
    list.count_of(each) == Int(bids.is_for(each, course) and is_held(bids, bars, number_of(each)))
  }
}

// The bar refuses just those for whom there's no place.
pub spec fn is_cut_at(list: [Candidate], places: Int, bar: Candidate) -> Bool {
  opaque

  (bar == no_bar or list.size >= places)
    and every at, each in list { (each < bar) == (at < places) }
}

// Goes on until a wave turns away no more than `few`.
pub fn run(places: [Size], bids: Bids, few: Size) -> Shortlists {
  claim are_shortlists(result.lists, places, bids, result.bars, result.earlier)
  claim are_needed(result.bars, bids, places)

  var lists = List.filled(places.size, List<Candidate>())
  var bars: List<Candidate> = places.map(count => if count == 0 { 0 } else { no_bar })
  var holding = List.filled(bids.sections.size, List<u32>()), is_first_wave = true
  spec var earlier = bars
  loop {
    // A bar only falls as far as every fair allotment allows.
    invariant are_needed(bars, bids, places)
    invariant every course, list in lists {
      is_cut_at(list, places[course], bars[course])
        and if is_first_wave { list.is_empty() } else { lists_held(list, bids, earlier, course) }
    }

    tries = all_tries(bids, bars, is_first_wave, edit holding, proof_only(earlier))
    spec (old_lists, old_bars) = (lists, bars)
    consider_all(places, tries, edit lists, edit bars)
    prove every course, list in lists {
      lists_held(list, bids, old_bars, course) and is_cut_at(list, places[course], bars[course])
    } by {
      gathered = gather(old_lists[course], places[course], tries, course)
      gathers_held(
        old_lists[course],
        places[course],
        tries,
        course,
        bids,
        old_bars,
        is_first_wave,
        earlier,
      )
      cut_is_clean(list, gathered, places[course], bars[course], bids, old_bars, course)
    }

    proof cuts_are_needed(lists, bars, bids, places, old_bars)
    spec earlier = old_bars

    var refused = 0
    for course, list in lists { refused += max(list.size - places[course], 0) }
    if refused <= few {
      return Shortlists { bars, lists, earlier: proof_only(earlier) }
    }

    is_first_wave = false
  }
}

fn all_tries(
  bids: Bids,
  bars: [Candidate],
  is_first_wave: Bool,
  edit holding: List<List<u32>>,
  earlier: ProofOnly<List<Candidate>>,
) -> List<Piles> {
  proved require holding.size == bids.sections.size and are_stricter(bars, earlier)
  proved require is_first_wave
    or every section, held in holding { are_held(held, bids, section, earlier) }
  claim holding.size == result.size == bids.sections.size
  claim every section, held in holding { are_held(held, bids, section, bars) }
  claim every section, piles in result {
    are_new_tries(piles, bids, section, bars, is_first_wave, earlier)
  }

  var tries = List.filled(bids.sections.size, Piles.empty())
  parallel.each_index(tries.size, section => {
    invariant every done in 0..section { are_held(holding[done], bids, done, bars) }
    invariant every done in 0..section {
      are_new_tries(tries[done], bids, done, bars, is_first_wave, earlier)
    }

    tries[section] = next_tries(bids, section, bars, is_first_wave, edit holding[section], earlier)
  })

  tries
}

// Those whom a course held, and those who have just tried it.
spec fn gather(list: [Candidate], places: Size, tries: [Piles], course: Int) -> List<Candidate> {
  opaque

  claim result.size >= min(list.size, places)

  piles = tries.last() else return list[..min(list.size, places)]
  gather(list, places, tries[..tries.size - 1], course) + (piles.by_course.get(course) else [])
}

// The best of those gathered come first, and the bar has fallen to the best of the rest.
spec fn is_considered(
  list: [Candidate],
  bar: Candidate,
  gathered: [Candidate],
  old_bar: Candidate,
  places: Size,
) -> Bool {
  opaque

  claim if result { bar <= old_bar }

  is_permutation(list, gathered)
    and if list.size <= places {
      bar == old_bar
    } else {
      bar == min(old_bar, list[places])
        and is_split_at(list, places)
        and is_split_at(list, places + 1)
    }
}

fn consider_all(
  places: [Size],
  tries: [Piles],
  edit lists: List<List<Candidate>>,
  edit bars: List<Candidate>,
) {
  proved require lists.size == bars.size == places.size
  claim lists.size == bars.size == places.size
  claim every course, room in places {
    is_considered(
      lists[course],
      bars[course],
      gather((old lists)[course], room, tries, course),
      (old bars)[course],
      room,
    )
  }

  parallel.each_index(places.size, course => {
    consider(edit lists[course], edit bars[course], places[course], tries, course)
  })
}

// Adds a wave's tries to a course's list, puts the best `places` first, and lowers its bar.
fn consider(
  edit list: List<Candidate>,
  edit bar: Candidate,
  places: Size,
  tries: [Piles],
  course: Size,
) {
  claim is_considered(list, bar, gather(old list, places, tries, course), old bar, places)

  list.truncate(places)
  list.reserve_exact(tries.sum(piles => piles.of(course).size))
  for done, piles in tries {
    invariant list == gather(old list, places, tries[..done], course)

    list.extend(piles.of(course))
  }

  if list.size <= places { return }
  select(edit list, places)
  bar = min(bar, list[places])
}
