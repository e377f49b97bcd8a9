// Why sifting moves each barred applicant on by one bid, and the piles have just the new tries.
part of tries

proof fn piles_of_new_tries(
  tries: Piles,
  new: [u32],
  bids: Bids,
  section: Int,
  bars: [Candidate],
  is_first_wave: Bool,
  earlier: [Candidate],
) {
  require 0 <= section < bids.sections.size, tries.by_course.size == bars.size
  require every course, pile in tries.by_course {
    pile == pile_of(bids.sections[section].items, bids.first_numbers[section], new, course)
  }

  require every at: u32 {
    new.count_of(at) == Int(is_new(bids, bars, is_first_wave, earlier, bids.number_at(section, at)))
  }

  claim are_new_tries(tries, bids, section, bars, is_first_wave, earlier)

  prove every course, pile in tries.by_course {
    every each: Candidate {
      pile.count_of(each) == Int(
        bids.is_for(each, course)
          and bids.section_of(number_of(each)) == section
          and is_new(bids, bars, is_first_wave, earlier, number_of(each))
      )
    }
  } by {
    count_in_pile(bids, section, new, course, each)
  }
}

spec fn is_sifted(
  bids: Bids,
  section: Int,
  bars: [Candidate],
  positions: [u32],
  kept: [u32],
  moved: [u32],
) -> Bool {
  every at: u32 {
    number = bids.number_at(section, at)
    is_next = at > 0 and bids.follows(number) and is_refused(bids, bars, number - 1)
    kept.count_of(at) == (if is_refused(bids, bars, number) { 0 } else { positions.count_of(at) })
      and moved.count_of(at) == if is_next { positions.count_of(at - 1) } else { 0 }
  }
}

proof fn sifting_is_a_step(
  bids: Bids,
  section: Int,
  bars: [Candidate],
  progress: Progress,
  settled: [u32],
  positions: [u32],
  kept: [u32],
  moved: [u32],
) {
  require progress.is_forced(bids, bars), is_sifted(bids, section, bars, positions, kept, moved)
  require every at: u32 {
    (settled + positions).count_of(at) == Int(progress.is_at(bids, bids.number_at(section, at)))
  }

  require every at: u32 {
    if is_refused(bids, bars, bids.number_at(section, at)) { settled.count_of(at) == 0 }
  }

  claim every at: u32 {
    (settled + kept + moved).count_of(at)
      == Int(progress.step(bids, bars).is_at(bids, bids.number_at(section, at)))
  } by {
    number = bids.number_at(section, at)
    prove settled.count_of(at) + positions.count_of(at) == Int(progress.is_at(bids, number))
    if bids.follows(number) {
      prove at > 0 and bids.number_at(section, at - 1) == number - 1
      prove (settled + positions).count_of(at - 1) == Int(progress.is_at(bids, number - 1))
    }
  }
}
