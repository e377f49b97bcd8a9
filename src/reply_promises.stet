// What holds after every round of replies, besides all that src/promises.stet says of its Outcome.
// These are the ranking, the numbers of places in force, and rules 7 and 8 of NOTES.md.
part of season

spec fn Season.owner(self, number: Int) -> Int {
  rebidding.owner(@outcome.bids, @locations, number)
}

spec fn Season.number_for(self, applicant: Int, choice: Int) -> Int {
  rebidding.number_for(@outcome.bids, @locations, applicant, choice)
}

// A course puts the lowest first.
spec fn Season.rank_of(self, number: Int) -> (Int, Int, Int) {
  round = rebidding.round_of(@outcome.bids, @histories, @locations, number)
  (round, -@outcome.bids.bid(number).score, @owner(number))
}

pub proof fn Season.courses_rank_by_round_then_score_then_row(self, a: BidNumber, b: BidNumber) {
  require @outcome.bids.has(a), @outcome.bids.has(b)
  require @outcome.bids.bid(a).course == @outcome.bids.bid(b).course
  claim @outcome.ranks_above(a, b) == (@rank_of(a) < @rank_of(b))
}

pub proof fn Season.nobody_is_listed_for_what_they_gave_up(self, course: Size, number: BidNumber) {
  require course < @outcome.courses.size
  require @outcome.admitted(course).has(number) or @outcome.waiting(course).has(number)
  claim @histories.get(@owner(number)) is some(own)
    and own.status is not :withdrawn
    and own.choices.get(@outcome.bids.bid(number).choice) is some(choice)
    and choice.course == course
    and not choice.is_given_up
}

// Each course has the number that its revision gives, or else the number that it had.
spec fn are_revised(places: [Size], earlier: [Size], revisions: [Revision]) -> Bool {
  places.size == earlier.size and every course, count in places {
    count == (revisions.last_where(each => each.course == course)?.places else earlier[course])
  }
}

spec fn Season.is_offered(self, applicant: Int, choice: Int) -> Bool {
  BidNumber.of(@number_for(applicant, choice)) is some(number) and @outcome.is_admitted(number)
}

spec fn Season.has_as_good(self, applicant: Int, choice: Int) -> Bool {
  any better in 0..=choice { @is_offered(applicant, better) }
}

spec fn Season.has_accepted(self, applicant: Int) -> Bool {
  @histories.get(applicant) is some(own) and own.status is :accepted
}

spec fn gives_up_offer(replies: [Reply], applicant: Int) -> Bool {
  any reply in replies {
    reply.applicant == applicant and reply.answer is :decline(_) | :withdraw
  }
}

spec fn accepts(replies: [Reply], applicant: Int) -> Bool {
  any reply in replies { reply.applicant == applicant and reply.answer is :accept(_) }
}

// Whoever doesn't decline or withdraw keeps their offer or moves to a higher choice, and doesn't
// move once they've accepted.
spec fn Season.honors(self, earlier: Season, replies: [Reply]) -> Bool {
  opaque

  every applicant: Size {
    every choice: Size {
      if earlier.is_offered(applicant, choice) and not gives_up_offer(replies, applicant) {
        @has_as_good(applicant, choice)
          and if earlier.has_accepted(applicant) or accepts(replies, applicant) {
            @is_offered(applicant, choice) and @has_accepted(applicant)
          }
      }
    }
  }
}
