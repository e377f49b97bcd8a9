// Why following refusals one at a time keeps every applicant accounted for.
part of placement

// Each applicant who is at a bid for this course is either held by it or in the queue, once.
spec fn is_accounted_for(
  held: [Candidate],
  queue: [Candidate],
  bids: Bids,
  progress: Progress,
  course: Int,
) -> Bool {
  opaque

  every each: Candidate {
    if bids.is_for(each, course) {
      held.count_of(each) + queue.count_of(each) == Int(progress.is_at(bids, number_of(each)))
    } else {
      held.count_of(each) == 0
    }
  }
}

spec fn is_turned_away(bids: Bids, bars: [Candidate], each: Candidate) -> Bool {
  course = bids.bid(number_of(each)).course
  bids.is_for(each, course) and course < bars.size and each >= bars[course]
}

// What's true between one try and the next. The queue has those who were turned away, and have yet
// to move on.
spec fn is_under_way(
  held: [Heap<Candidate>],
  queue: [Candidate],
  places: [Size],
  bids: Bids,
  bars: [Candidate],
  progress: Progress,
) -> Bool {
  opaque

  claim if result {
    held.size == bars.size == places.size and progress.is_forced(bids, bars)
  }

  held.size == bars.size == places.size
    and progress.is_forced(bids, bars)
    and (every each in queue { is_turned_away(bids, bars, each) })
    and (every heap in held { is_heap(heap.items(), ranks_below) })
    and (every course, heap in held { is_in_order(heap.items(), places[course], bars[course]) })
    and (every course, heap in held {
      is_accounted_for(heap.items(), queue, bids, progress, course)
    })
}

spec fn overflow(lists: [List<Candidate>], places: [Size]) -> List<Candidate> {
  require lists.size <= places.size

  list = lists.last() else return []
  overflow(lists[..lists.size - 1], places) + list[min(places[lists.size - 1], list.size)..]
}

spec fn is_heap_of(heap: Heap<Candidate>, list: [Candidate]) -> Bool {
  opaque

  is_heap(heap.items(), ranks_below) and is_permutation(heap.items(), list)
}

spec fn list_of(loser: Candidate?) -> List<Candidate> {
  if loser is some(each) { [each] } else { [] }
}

// Nobody is lost or gained.
spec fn is_exchange(
  before: [Candidate],
  tried: Candidate,
  after: [Candidate],
  loser: Candidate?,
) -> Bool {
  every each: Candidate {
    before.count_of(each) + Int(each == tried) == after.count_of(each) + Int(loser == each)
  }
}

// A candidate can only overflow from their own course's list.
proof fn count_overflow(
  lists: [List<Candidate>],
  places: [Size],
  bids: Bids,
  earlier: [Candidate],
  each: Candidate,
) {
  require lists.size <= places.size,
    every course, list in lists { lists_held(list, bids, earlier, course) }

  spec own = bids.bid(number_of(each)).course
  claim overflow(lists, places).count_of(each)
    == if lists.get(own) is some(list) {
      list[min(places[own], list.size)..].count_of(each)
    } else {
      0
    }

  if lists.last() is some(last) {
    count_overflow(lists[..lists.size - 1], places, bids, earlier, each)
  }
}

proof fn starts_under_way(
  lists: [List<Candidate>],
  held: [Heap<Candidate>],
  queue: [Candidate],
  places: [Size],
  bids: Bids,
  bars: [Candidate],
  earlier: [Candidate],
) {
  require are_shortlists(lists, places, bids, bars, earlier), queue == overflow(lists, places)
  require held.size == lists.size
  require every course, list in lists {
    is_heap_of(held[course], list[..min(places[course], list.size)])
  }

  spec progress = Progress.under(bids, earlier)
  claim is_under_way(held, queue, places, bids, bars, progress)

  prove every each in queue { is_turned_away(bids, bars, each) } by {
    count_overflow(lists, places, bids, earlier, each)
  }

  prove every course, heap in held {
    is_heap(heap.items(), ranks_below)
      and is_in_order(heap.items(), places[course], bars[course])
      and is_accounted_for(heap.items(), queue, bids, progress, course)
  } by {
    list = lists[course]
    cut = min(places[course], list.size)
    prove every each: Candidate {
      heap.items().count_of(each) == list[..cut].count_of(each)
        and if bids.is_for(each, course) { queue.count_of(each) == list[cut..].count_of(each) }
    } by {
      count_overflow(lists, places, bids, earlier, each)
    }
  }
}

// The first in the queue moves on. If they have another bid, its course doesn't hold it yet.
proof fn leaves_queue(
  held: [Heap<Candidate>],
  first: Candidate,
  rest: [Candidate],
  places: [Size],
  bids: Bids,
  bars: [Candidate],
  progress: Progress,
  seen: [Candidate],
) {
  require is_under_way(held, [first] + rest, places, bids, bars, progress), are_stricter(bars, seen)

  spec next = next_open(bids, seen, number_of(first))
  spec after = progress.move_on(bids, seen, number_of(first))
  spec queue = if bids.has(next) { [bids.candidate_of(next)] + rest } else { rest }
  claim after.is_forced(bids, bars) and every each in rest { is_turned_away(bids, bars, each) }
  claim every course, heap in held { is_accounted_for(heap.items(), queue, bids, after, course) }
  claim every course, heap in held {
    is_heap(heap.items(), ranks_below) and is_in_order(heap.items(), places[course], bars[course])
  }

  claim bids.has(next) or is_under_way(held, rest, places, bids, bars, after)
  claim if bids.has(next) and held.get(bids.bid(next).course) is some(heap) {
    every each: Candidate {
      heap.items().count_of(each) + Int(each == bids.candidate_of(next)) <= 1
    }
  }

  progress.moves_one(bids, bars, seen, number_of(first))
  prove every course, heap in held {
    is_accounted_for(heap.items(), queue, bids, after, course)
  } by {
    prove is_accounted_for(heap.items(), [first] + rest, bids, progress, course)
  }
}

proof fn stays_under_way(
  held: [Heap<Candidate>],
  heap: Heap<Candidate>,
  first: Candidate,
  rest: [Candidate],
  loser: Candidate?,
  places: [Size],
  bids: Bids,
  bars: [Candidate],
  bar: Candidate,
  progress: Progress,
  seen: [Candidate],
) {
  spec next = next_open(bids, seen, number_of(first))
  spec own = bids.bid(next).course
  spec after = progress.move_on(bids, seen, number_of(first))

  require is_under_way(held, [first] + rest, places, bids, bars, progress), are_stricter(bars, seen)
  require bids.has(next), own < held.size
  require is_heap(heap.items(), ranks_below), is_in_order(heap.items(), places[own], bar)
  require is_exchange(held[own].items(), bids.candidate_of(next), heap.items(), loser)
  require bar <= bars[own], if loser is some(each) { each >= bar }

  claim is_under_way(
    held.with_item_at(own, heap),
    rest + list_of(loser),
    places,
    bids,
    bars.with_item_at(own, bar),
    after,
  )

  leaves_queue(held, first, rest, places, bids, bars, progress, seen)
  prove is_accounted_for(held[own].items(), [bids.candidate_of(next)] + rest, bids, after, own)
  prove if loser is some(each) { bids.is_for(each, own) }
  prove is_accounted_for(heap.items(), rest + list_of(loser), bids, after, own)
  prove every course, other in held {
    course == own or is_accounted_for(other.items(), rest + list_of(loser), bids, after, course)
  }

  prove every each in rest + list_of(loser) {
    is_turned_away(bids, bars.with_item_at(own, bar), each)
  }
}

proof fn bar_stays_needed(
  held: [Heap<Candidate>],
  queue: [Candidate],
  course: Int,
  places: [Size],
  bids: Bids,
  bars: [Candidate],
  progress: Progress,
  earlier: [Candidate],
) {
  require is_under_way(held, queue, places, bids, bars, progress)
  require progress.is_forced(bids, earlier), are_needed(earlier, bids, places)
  require 0 <= course < places.size, bars == earlier.with_item_at(course, bars[course])
  claim are_needed(bars, bids, places)

  if bars[course] != no_bar {
    own = held[course].items()
    prove every each in own {
      own.count_of(each) == 1
        and bids.is_for(each, course)
        and is_tried(bids, earlier, number_of(each))
    } by {
      progress.has_tried(bids, earlier, number_of(each))
    }

    full_course_needs_bar(own, bars[course], course, bids, places, earlier)
  }
}

proof fn ends_settled(
  held: [Heap<Candidate>],
  places: [Size],
  bids: Bids,
  bars: [Candidate],
  progress: Progress,
) {
  require is_under_way(held, [], places, bids, bars, progress)
  require bids.are_for_courses_below(places.size)
  claim every course, heap in held {
    is_in_order(heap.items(), places[course], bars[course])
      and lists_held(heap.items(), bids, bars, course)
  }

  prove every number in 0..1 << 32 {
    progress.is_at(bids, number) == is_held(bids, bars, number)
  } by {
    progress.settles(bids, bars, number)
  }
}
