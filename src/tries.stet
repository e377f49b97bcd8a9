// One section's part in a wave of the placement: its applicants move on to bids that aren't
// barred.
part proofs/tries

import ./bars { Progress, are_stricter, is_held, is_refused }
import ./bids { Bids, Candidate, candidate, number_of }
import ./piles { Piles, count_in_pile, pile_of }

// These are the positions of the section's held bids, once each.
pub spec fn are_held(positions: [u32], bids: Bids, section: Int, bars: [Candidate]) -> Bool {
  opaque

  every at: u32 {
    positions.count_of(at) == Int(is_held(bids, bars, bids.number_at(section, at)))
  }
}

// The bid is held now, and wasn't in the wave before.
pub spec fn is_new(
  bids: Bids,
  bars: [Candidate],
  is_first_wave: Bool,
  earlier: [Candidate],
  number: Int,
) -> Bool {
  is_held(bids, bars, number) and (is_first_wave or not is_held(bids, earlier, number))
}

// These are the section's new bids, once each.
pub spec fn are_new_tries(
  tries: Piles,
  bids: Bids,
  section: Int,
  bars: [Candidate],
  is_first_wave: Bool,
  earlier: [Candidate],
) -> Bool {
  opaque

  tries.by_course.size == bars.size and every course, pile in tries.by_course {
    every each: Candidate {
      pile.count_of(each) == Int(
        bids.is_for(each, course)
          and bids.section_of(number_of(each)) == section
          and is_new(bids, bars, is_first_wave, earlier, number_of(each))
      )
    }
  }
}

// `holding` has the position of the bid that each applicant last tried, under the `earlier` bars.
// Moves on those who are barred, or in the first wave everyone, to their next bid that isn't, and
// returns those bids.
pub fn next_tries(
  bids: Bids,
  section: Size,
  bars: [Candidate],
  is_first_wave: Bool,
  edit holding: List<u32>,
  earlier: ProofOnly<List<Candidate>>,
) -> Piles {
  proved require section < bids.sections.size and are_stricter(bars, earlier)
  proved require is_first_wave or are_held(holding, bids, section, earlier)
  claim are_held(holding, bids, section, bars)
  claim are_new_tries(result, bids, section, bars, is_first_wave, earlier)

  list = bids.sections[section]
  if is_first_wave { holding = list.firsts() }

  spec progress = if is_first_wave {
    Progress.at_start(bids, bars)
  } else {
    Progress.under(bids, earlier)
  }

  spec before = holding
  stayed = move_on(bids, section, bars, edit holding, proof_only(progress))
  new = holding[if is_first_wave { 0 } else { stayed }..]

  tries = Piles(list, bids.first_numbers[section], bars.size, new)
  proof piles_of_new_tries(tries, new, bids, section, bars, is_first_wave, earlier)
  tries
}

// Moves everyone on until they're at a bid that isn't barred, or have none left. Returns how many
// didn't have to move, who come first in `holding`.
fn move_on(
  bids: Bids,
  section: Size,
  bars: [Candidate],
  edit holding: List<u32>,
  start: ProofOnly<Progress>,
) -> Size {
  proved require section < bids.sections.size and start.is_forced(bids, bars)
  proved require every at: u32 {
    holding.count_of(at) == Int(start.is_at(bids, bids.number_at(section, at)))
  }

  claim are_held(holding, bids, section, bars)
  claim result <= holding.size
  claim every at: u32 {
    number = bids.number_at(section, at)
    holding[..result].count_of(at)
      == Int(start.is_at(bids, number) and not is_refused(bids, bars, number))
  }

  var moved = List<u32>.filled(holding.size, 0), held: Size = 0, stayed: Size? = none
  spec var progress: Progress = start
  while held < holding.size {
    invariant if stayed is some(size) {
      size <= held and every at: u32 {
        number = bids.number_at(section, at)
        holding[..size].count_of(at)
          == Int(start.is_at(bids, number) and not is_refused(bids, bars, number))
      }
    } else {
      held == 0 and progress == start
    }

    spec (before, done) = (holding, held)
    (kept, count) = sift(bids, section, bars, edit holding[held..], edit moved)
    spec stay = holding[held..][..kept]
    held += kept
    stayed = stayed else held
    holding.truncate(held)
    holding.extend(moved[..count])
    prove holding[..held] == before[..done] + stay
      and holding == before[..done] + stay + moved[..count]
    proof sifting_is_a_step(
      bids,
      section,
      bars,
      progress,
      before[..done],
      before[done..],
      stay,
      moved[..count],
    )
    spec progress = progress.step(bids, bars)
  }

  prove every number in 0..1 << 32 {
    if bids.section_of(number) == section and progress.is_at(bids, number) {
      bids.number_at(section, u32(bids.position_of(number))) == number
        and not is_refused(bids, bars, number)
    }
  }

  prove every at: u32 {
    progress.is_at(bids, bids.number_at(section, at))
      == is_held(bids, bars, bids.number_at(section, at))
  } by {
    if bids.has(bids.number_at(section, at)) {
      progress.settles(bids, bars, bids.number_at(section, at))
    }
  }

  stayed else 0
}

// Keeps the bids that aren't barred at the start of `positions`, and puts the next bids of the
// other applicants in `moved`. Returns how many there are of each.
fn sift(
  bids: Bids,
  section: Size,
  bars: [Candidate],
  edit positions: [u32],
  edit moved: [u32],
) -> (Size, Size) {
  claim result.0 <= positions.size and result.1 <= moved.size
  claim is_sifted(bids, section, bars, old positions, positions[..result.0], moved[..result.1])

  list = bids.sections[section]
  first_number = bids.first_numbers[section]
  var kept: Size = 0, count: Size = 0
  for index in 0..positions.size {
    invariant kept <= index and count <= moved.size
    invariant positions[index..] == (old positions)[index..]
    invariant is_sifted(
      bids,
      section,
      bars,
      (old positions)[..index],
      positions[..kept],
      moved[..count],
    )

    spec (were_kept, were_moved) = (positions[..kept], moved[..count])
    at = copy positions[index]
    bid = list.get(at)
    is_barred = candidate(first_number + at, bid.merit) >= bars[bid.course]
    prove is_barred == is_refused(bids, bars, bids.number_at(section, at))
    positions[kept] = at
    kept += Int(not is_barred)
    if at + 1 < list.size() {
      moved[count] = at + 1
      count += Int(is_barred & (not list.get(at + 1).is_first))
    }

    prove moved[..count]
      == if is_barred and bids.follows(bids.number_at(section, at + 1)) {
        were_moved + [at + 1]
      } else {
        were_moved
      }
  }

  (kept, count)
}
