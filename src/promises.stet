// What every Outcome promises, in terms of the lists that the reports are written from. These are
// rules 3 to 5 of NOTES.md, and the rules for the waiting lists.
//
// An applicant's bids are the choices that they qualify for, in order (src/bidding.stet), so of two
// of their bids, they prefer the one with the lower number.
part of admissions

// A higher merit wins, and then the earlier row of the file.
pub spec fn Outcome.ranks_above(self, a: Int, b: Int) -> Bool {
  @bids.bid(a).merit > @bids.bid(b).merit or (@bids.bid(a).merit == @bids.bid(b).merit and a < b)
}

pub spec fn Outcome.is_admitted(self, number: BidNumber) -> Bool {
  course = @bids.bid(number).course
  course < @courses.size and @admitted(course).has(number)
}

// The applicant has no offer for this bid, or for one that they prefer.
pub spec fn Outcome.is_unmet(self, number: BidNumber) -> Bool {
  @bids.has(number) and every better: BidNumber {
    if better <= number and @bids.have_one_applicant(better, number) { not @is_admitted(better) }
  }
}

pub proof fn Outcome.no_course_exceeds_its_capacity(self, course: Size) {
  require course < @courses.size
  claim @admitted(course).size <= @places[course]
  claim @vacancies(course) == @places[course] - @admitted(course).size
}

pub proof fn Outcome.everyone_admitted_made_that_bid(self, course: Size, number: BidNumber) {
  require course < @courses.size, @admitted(course).has(number)
  claim @bids.has(number) and @bids.bid(number).course == course
}

// Two rows of offers are never the same applicant's.
pub proof fn Outcome.nobody_has_two_offers(
  self,
  course: Size,
  at: Size,
  other_course: Size,
  other_at: Size,
) {
  require course < @courses.size and at < @admitted(course).size
  require other_course < @courses.size and other_at < @admitted(other_course).size
  require course != other_course or at != other_at

  spec number = @admitted(course)[at]
  spec other = @admitted(other_course)[other_at]
  claim not @bids.have_one_applicant(number, other)

  offer_stops_applicant(@bids, @courses.size, min(number, other), max(number, other))
}

// A course that refuses someone is full, and ranks everyone whom it admits above them.
pub proof fn Outcome.nobody_is_refused_unfairly(self, number: BidNumber) {
  require @is_unmet(number)

  spec course = @bids.bid(number).course
  claim course < @courses.size and @admitted(course).size == @places[course]
  claim every other in @admitted(course) { @ranks_above(other, number) }

  @waiting_lists_are_exact(course, number)
}

pub proof fn Outcome.nobody_waits_for_an_empty_place(self, course: Size) {
  require course < @courses.size
  claim @waiting(course).is_empty() or @admitted(course).size == @places[course]
}

// No fair way to give out the places gives anyone a choice that they prefer.
pub proof fn Outcome.offers_are_the_best_possible(self, other: Allotment, number: BidNumber) {
  require other.is_fair(@bids, @places), other.admits(@bids, number)
  claim not @is_unmet(number)

  @unmet_goes_by_marks(number)
}

// A waiting list has everyone who bid for the course and has no offer as good, and nobody else.
pub proof fn Outcome.waiting_lists_are_exact(self, course: Size, number: BidNumber) {
  require course < @courses.size
  claim @waiting(course).has(number) == (@bids.bid(number).course == course and @is_unmet(number))

  @unmet_goes_by_marks(number)
}

// A course's offers, and then its waiting list, go from the highest ranked down, with no repeats.
pub proof fn Outcome.lists_are_in_order(self, course: Size, earlier: Int, later: Int) {
  require course < @courses.size

  spec line = @admitted(course) + @waiting(course)

  require 0 <= earlier < later < line.size

  claim @ranks_above(line[earlier], line[later])
}

// The offer that's shown beside someone who's waiting is the one that they hold, if they hold one.
pub proof fn Outcome.waiting_lists_show_the_offer(self, number: BidNumber) {
  require @is_unmet(number)

  spec shown = @bids.bid(number).offer
  claim every own: BidNumber {
    if @bids.have_one_applicant(own, number) and @is_admitted(own) {
      shown == @bids.bid(own).course
    }
  }

  claim shown == @courses.size
    or any own: BidNumber { @bids.have_one_applicant(own, number) and @is_admitted(own) }

  @unmet_goes_by_marks(number)
  last = last_reached(@bids, number)
  offer_is_last_reached(@bids, @courses.size, number)
  prove every own: BidNumber {
    if @bids.have_one_applicant(own, number) and @is_admitted(own) { own == last }
  } by {
    offer_stops_applicant(@bids, @courses.size, min(own, last), max(own, last))
  }
}

// An applicant has an offer just if one of their bids is marked as one, which is how
// alternatives.csv tells.
pub proof fn Outcome.a_marked_bid_means_an_offer(self, number: BidNumber) {
  require @bids.has(number)
  claim if @is_admitted(number) { @bids.bid(number).is_offer() }
  claim if @bids.bid(number).is_offer() {
    any own: BidNumber { @bids.have_one_applicant(own, number) and @is_admitted(own) }
  }

  @unmet_goes_by_marks(number)
}
