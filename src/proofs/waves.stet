// Why a wave leaves each course with just the bids that are held, and a bar that fits them.
part of waves

proof fn gathers_held(
  list: [Candidate],
  places: Size,
  tries: [Piles],
  course: Int,
  bids: Bids,
  bars: [Candidate],
  is_first_wave: Bool,
  earlier: [Candidate],
) {
  require 0 <= course < bars.size,
    are_stricter(bars, earlier),
    is_cut_at(list, places, bars[course])
  require if is_first_wave { list.is_empty() } else { lists_held(list, bids, earlier, course) }
  require tries.size == bids.sections.size
  require every section, piles in tries {
    are_new_tries(piles, bids, section, bars, is_first_wave, earlier)
  }

  claim lists_held(gather(list, places, tries, course), bids, bars, course)

  prove every each: Candidate {
    gather(list, places, tries, course).count_of(each)
      == Int(bids.is_for(each, course) and is_held(bids, bars, number_of(each)))
  } by {
    number = number_of(each)
    is_tried = bids.is_for(each, course) and is_new(bids, bars, is_first_wave, earlier, number)
    count_gathered(
      list,
      places,
      tries,
      course,
      each,
      if is_tried { bids.section_of(number) } else { -1 },
    )
    stays_tried(bids, bars, earlier, number)
  }
}

proof fn count_gathered(
  list: [Candidate],
  places: Size,
  tries: [Piles],
  course: Int,
  each: Candidate,
  source: Int,
) {
  require every section, piles in tries {
    (piles.by_course.get(course) else []).count_of(each) == Int(section == source)
  }

  claim gather(list, places, tries, course).count_of(each)
    == list[..min(list.size, places)].count_of(each) + Int(0 <= source < tries.size)

  if tries.size > 0 {
    count_gathered(list, places, tries[..tries.size - 1], course, each, source)
  }
}

// No two candidates are equal, so the bar falls between those who have a place and those who don't.
proof fn cut_is_clean(
  list: [Candidate],
  gathered: [Candidate],
  places: Size,
  bar: Candidate,
  bids: Bids,
  bars: [Candidate],
  course: Int,
) {
  require 0 <= course < bars.size, lists_held(gathered, bids, bars, course)
  require is_considered(list, bar, gathered, bars[course], places)
  require bars[course] == no_bar or gathered.size >= places
  claim lists_held(list, bids, bars, course) and is_cut_at(list, places, bar)
}

proof fn cuts_are_needed(
  lists: [List<Candidate>],
  bars: [Candidate],
  bids: Bids,
  places: [Size],
  earlier: [Candidate],
) {
  require are_shortlists(lists, places, bids, bars, earlier), are_needed(earlier, bids, places)
  claim are_needed(bars, bids, places)

  prove every course, bar in bars { is_needed(bar, course, bids, places) } by {
    if bar != no_bar {
      held = lists[course][..places[course]]

      full_course_needs_bar(held, bar, course, bids, places, earlier)
    }
  }
}
