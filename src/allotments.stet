// The other fair ways to give out the places. The placement is proved to leave nobody worse off
// than any of them would, which is why filling the places afresh never costs anyone their offer.
import ./bars { is_refused, is_tried, no_bar }
import ./bids { BidNumber, Bids, Candidate, number_of }

// The numbers of the bids that each course admits. Any other number only takes up a place.
pub spec data Allotment { admitted: List<List<Int>> }

pub spec fn Allotment.admits(self, bids: Bids, number: Int) -> Bool {
  bids.has(number)
    and @admitted.get(bids.bid(number).course) is some(numbers)
    and numbers.has(number)
}

// It admits this bid, or one that the same applicant prefers.
pub spec fn Allotment.meets(self, bids: Bids, number: Int) -> Bool {
  decreases number

  @admits(bids, number) or (bids.follows(number) and @meets(bids, number - 1))
}

// No course exceeds its capacity, or passes over someone who wants it for someone it ranks lower.
// Places may be left empty.
pub spec fn Allotment.is_fair(self, bids: Bids, places: [Size]) -> Bool {
  opaque

  @admitted.size == places.size
    and (every course, numbers in @admitted { numbers.size <= places[course] })
    and every number: BidNumber {
      every rival: BidNumber {
        if @admits(bids, number) and outranks(bids, rival, number) { @meets(bids, rival) }
      }
    }
}

pub spec fn outranks(bids: Bids, rival: Int, number: Int) -> Bool {
  bids.has(rival)
    and bids.bid(rival).course == bids.bid(number).course
    and bids.candidate_of(rival) < bids.candidate_of(number)
}

// The course's bar refuses no bid that a fair allotment admits.
pub spec fn is_needed(bar: Candidate, course: Int, bids: Bids, places: [Size]) -> Bool {
  opaque

  claim result or bar != no_bar

  every other: Allotment {
    every number: BidNumber {
      if other.is_fair(bids, places)
          and other.admits(bids, number)
          and bids.bid(number).course == course {
        bids.candidate_of(number) < bar
      }
    }
  }
}

pub spec fn are_needed(bars: [Candidate], bids: Bids, places: [Size]) -> Bool {
  bars.size == places.size and every course, bar in bars { is_needed(bar, course, bids, places) }
}

// A course may refuse whoever ranks below enough people to fill it, if those people can't have
// anything that they prefer.
pub proof fn full_course_needs_bar(
  held: [Candidate],
  bar: Candidate,
  course: Int,
  bids: Bids,
  places: [Size],
  bars: [Candidate],
) {
  require 0 <= course < places.size, held.size == places[course], are_needed(bars, bids, places)
  require every each in held {
    held.count_of(each) == 1
      and each < bar
      and bids.is_for(each, course)
      and is_tried(bids, bars, number_of(each))
  }

  claim is_needed(bar, course, bids, places)

  prove every other: Allotment {
    every number: BidNumber {
      if other.is_fair(bids, places)
          and other.admits(bids, number)
          and bids.bid(number).course == course {
        bids.candidate_of(number) < bar
      }
    }
  } by {
    // Otherwise it would admit everyone who is held, and one more.
    if bids.candidate_of(number) >= bar {
      prove every each in held { other.admits(bids, number_of(each)) } by {
        prove outranks(bids, number_of(each), number)
        other.admits_nothing_better(bids, places, bars, number_of(each))
      }

      all = held + [bids.candidate_of(number)]
      prove every at, each in held {
        every earlier in 0..at { held[earlier] != each }
      } by {
        if held[earlier] == each { count_of_repeated(held, earlier, at) }
      }

      pigeonhole(all, each => Int(number_of(each)), other.admitted[course])
    }
  }
}

pub proof fn Allotment.admits_nothing_better(
  self,
  bids: Bids,
  places: [Size],
  bars: [Candidate],
  number: BidNumber,
) {
  require @is_fair(bids, places), are_needed(bars, bids, places), is_tried(bids, bars, number)
  decreases number
  claim if @meets(bids, number) { @admits(bids, number) and not is_refused(bids, bars, number) }

  if bids.follows(number) { @admits_nothing_better(bids, places, bars, number - 1) }
}
