// Why the placement's rules carry over to the lists that are worked out again from its bars.
part of admissions

// Those whom the placement admitted are the start of the course's ranking.
proof fn admitted_come_first(
  line: [BidNumber],
  admitted: [Candidate],
  places: Int,
  course: Int,
  given: Bids,
  noted: Bids,
  bars: [Candidate],
) {
  require 0 <= course < bars.size,
    offers.are_noted(noted, given, bars),
    is_ranking(line, noted, course)
  require admitted.size <= places, every each in admitted { given.is_for(each, course) }
  require every number: BidNumber {
    if given.has(number) and given.bid(number).course == course {
      admitted.count_of(given.candidate_of(number)) == Int(is_held(given, bars, number))
        and if is_refused(given, bars, number) {
          can_refuse(admitted, places, given.candidate_of(number))
        }
    }
  }

  claim admitted.size == min(places, line.size) and offers_go_first(line, noted, admitted.size)

  prove every number: BidNumber {
    noted.has(number) == given.has(number)
      and noted.bid(number).course == given.bid(number).course
      and noted.candidate_of(number) == given.candidate_of(number)
  }

  sorted = line.map(number => noted.candidate_of(number))

  lowest_come_first(sorted, admitted, bars[course])
}

// If `lowest` has just the items of a sorted list that are below the bar, its size says where they
// end.
proof fn lowest_come_first(sorted: [Candidate], lowest: [Candidate], bar: Candidate) {
  require every at, each in sorted {
    every earlier in 0..at { sorted[earlier] < each }
  }

  require every each in lowest {
    lowest.count_of(each) == 1 and each < bar and sorted.has(each)
  }

  require every each in sorted {
    if each < bar { lowest.count_of(each) == 1 }
  }

  claim lowest.size <= sorted.size
    and every at, each in sorted { (each < bar) == (at < lowest.size) }

  below = sorted[..sorted.find_where(each => each >= bar) else sorted.size]

  prove is_permutation(below, lowest)
}

proof fn stay_marked(given: Bids, noted: Bids, course_count: Int) {
  require noted.differ_only_in_offers(given), are_passed_back(noted, course_count)
  require given.are_for_courses_below(course_count),
    every list in given.sections { are_grouped(list.items) }
  claim are_marked(noted, course_count)
}

proof fn needed_bars_are_best(given: Bids, noted: Bids, places: [Size], bars: [Candidate]) {
  require offers.are_noted(noted, given, bars), are_needed(bars, given, places)
  claim are_best(noted, places)

  prove every other: Allotment {
    every number: BidNumber {
      if other.is_fair(noted, places)
          and noted.has(number)
          and is_reached(noted, number)
          and other.meets(noted, number) {
        noted.bid(number).is_offer()
      }
    }
  } by {
    stays_fair(other, given, noted, places)
    stays_met(other, given, noted, number)
    other.admits_nothing_better(given, places, bars, number)
  }
}

proof fn stays_fair(other: Allotment, given: Bids, noted: Bids, places: [Size]) {
  require noted.differ_only_in_offers(given), other.is_fair(noted, places)
  claim other.is_fair(given, places)

  prove every number: BidNumber {
    every rival: BidNumber {
      if other.admits(given, number) and outranks(given, rival, number) {
        other.meets(given, rival)
      }
    }
  } by {
    noted.match_apart_from_offers(given, rival)
    stays_met(other, given, noted, rival)
  }
}

proof fn stays_met(other: Allotment, given: Bids, noted: Bids, number: Int) {
  require noted.differ_only_in_offers(given)
  decreases number
  claim other.meets(given, number) == other.meets(noted, number)

  if given.follows(number) { stays_met(other, given, noted, number - 1) }
}

proof fn offer_stops_applicant(all: Bids, course_count: Int, first: Int, last: Int) {
  require are_marked(all, course_count)
  decreases last - first
  claim if first < last and all.have_one_applicant(first, last) {
    all.follows(first + 1) and not (all.bid(first).is_offer() and is_reached(all, last))
  }

  if first < last { offer_stops_applicant(all, course_count, first, last - 1) }
}

spec fn last_reached(all: Bids, number: BidNumber) -> BidNumber {
  decreases (1 << 32) - number

  if not all.bid(number).is_offer() and all.follows(number + 1) {
    last_reached(all, number + 1)
  } else {
    number
  }
}

proof fn offer_is_last_reached(all: Bids, course_count: Int, number: BidNumber) {
  require are_marked(all, course_count), all.has(number), is_reached(all, number)
  decreases (1 << 32) - number

  spec last = last_reached(all, number)
  claim all.have_one_applicant(last, number) and is_reached(all, last)
  claim all.bid(number).offer == all.bid(last).offer
  claim all.bid(last).is_offer()
    or (all.bid(last).offer == course_count and not all.follows(last + 1))

  if not all.bid(number).is_offer() and all.follows(number + 1) {
    offer_is_last_reached(all, course_count, number + 1)
  }
}

proof fn Outcome.admitted_goes_by_marks(self, number: BidNumber) {
  claim @is_admitted(number)
    == (@bids.has(number) and is_reached(@bids, number) and @bids.bid(number).is_offer())
}

proof fn Outcome.unmet_goes_by_marks(self, number: BidNumber) {
  decreases number
  claim @is_unmet(number)
    == (@bids.has(number) and is_reached(@bids, number) and not @bids.bid(number).is_offer())

  if @bids.follows(number) { @unmet_goes_by_marks(number - 1) }
}

// The bids in `first..end` are this applicant's, and aren't offers, and these are their numbers.
spec fn are_passed_over(
  all: Bids,
  section: Int,
  label: Int,
  first: Int,
  end: Int,
  numbers: [BidNumber],
) -> Bool {
  all.sections.get(section) is some(list)
    and 0 <= first <= end <= list.items.size
    and (every at in first..end {
      list.items[at].applicant == label and not list.items[at].is_offer()
    })
    and every number: BidNumber {
      numbers.has(number) == (first <= Int(number) - all.first_numbers[section] < end)
    }
}

proof fn reaches_first_offer(all: Bids, section: Int, label: Int, first: Int, end: Int, at: Int) {
  require 0 <= section < all.sections.size

  spec items = all.sections[section].items

  require are_grouped(items), every each, bid in items { (each < first) == (bid.applicant < label) }
  require 0 <= first <= end <= items.size, every each in first..end { not items[each].is_offer() }
  require end == items.size or items[end].applicant != label or items[end].is_offer()
  require 0 <= at < items.size, items[at].applicant == label
  decreases at

  claim is_reached(all, all.number_at(section, at)) == (at <= end)

  if at > first { reaches_first_offer(all, section, label, first, end, at - 1) }
}

proof fn Outcome.standing_goes_by_marks(
  self,
  section: Int,
  label: Int,
  first: Int,
  end: Int,
  offer: Bid?,
  waiting_for: [BidNumber],
) {
  require are_passed_over(@bids, section, label, first, end, waiting_for)

  spec items = @bids.sections[section].items

  require every at, bid in items { (at < first) == (bid.applicant < label) }
  require if end < items.size and items[end].applicant == label {
    offer == items[end] and items[end].is_offer()
  } else {
    offer is none
  }

  claim @is_standing_of(section, label, offer, waiting_for)

  prove every number: BidNumber {
    if @bids.is_by(number, section, label) {
      at = @bids.position_of(number)
      @is_unmet(number) == (at < end)
        and @is_admitted(number) == (at == end)
        and waiting_for.has(number) == (at < end)
        and items.get(at) == @bids.bid(number)
    }
  } by {
    @bids.finds(number)
    reaches_first_offer(@bids, section, label, first, end, @bids.position_of(number))
    @unmet_goes_by_marks(number)
    @admitted_goes_by_marks(number)
  }

  prove every number: BidNumber {
    if waiting_for.has(number) { @bids.is_by(number, section, label) }
  } by {
    prove @bids.number_at(section, Int(number) - @bids.first_numbers[section]) == number
  }

  if offer is not none {
    own = BidNumber(@bids.number_at(section, end))
    prove @bids.is_by(own, section, label) and @is_admitted(own)
  }
}

pub proof fn Outcome.later_bids_are_met(self, other: Allotment, first: Int, last: Int) {
  require first <= last, @bids.have_one_applicant(first, last), other.meets(@bids, first)
  decreases last - first
  claim other.meets(@bids, last)

  if first < last { @later_bids_are_met(other, first + 1, last) }
}
