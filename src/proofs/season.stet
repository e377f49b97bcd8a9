// Why nobody loses an offer. The last round's offers that still stand are a fair allotment of this
// round's bids, since every new bid ranks below them, and the placement does at least as well.
// That needs each course to have room for them, and a round is checked instead if one hasn't.
part of season

// What any reply in this round, or silence, can make of an applicant's history.
spec fn Season.is_update(self, applicant: Int, updated: History, round: Int) -> Bool {
  opaque

  earlier = @histories.get(applicant) else return false
  updated.follows(earlier)
    and (every at in earlier.choices.size..updated.choices.size {
      updated.choices[at].round == round
    })
    and every lower in 0..earlier.choices.size {
      every offered in 0..lower {
        if @is_offered(applicant, offered) and updated.stands(lower) { updated.stands(offered) }
      }
    }
}

spec fn Season.accepts_any_offer(self, applicant: Int, updated: History) -> Bool {
  opaque

  every choice: Size {
    if @is_offered(applicant, choice) { updated.stands(choice) and updated.status is :accepted }
  }
}

spec fn Season.are_updated(self, histories: [History], replies: [Reply], round: Int) -> Bool {
  histories.size == @histories.size and every at, updated in histories {
    @is_update(at, updated, round)
      and (gives_up_offer(replies, at)
        or @accepts_any_offer(at, updated)
        or (updated == @histories[at] and not accepts(replies, at)))
  }
}

spec fn are_made_by(histories: [History], round: Int) -> Bool {
  every each in histories {
    every choice in each.choices { choice.round <= round }
  }
}

spec fn Season.leads_to(self, next: Season) -> Bool {
  @round < next.round
    and next.outcome.courses == @outcome.courses
    and next.histories.size == @histories.size
    and every at, updated in next.histories { @is_update(at, updated, next.round) }
}

spec fn Season.has_room_in(self, places: [Size]) -> Bool {
  every course, count in places {
    course < @outcome.courses.size and @outcome.admitted(course).size <= count
  }
}

// Each item is the offer that its applicant holds.
spec fn Season.are_offers(self, offers: [Bid?]) -> Bool {
  offers.size == @histories.size and every at, offer in offers { @is_offer(at, offer) }
}

spec fn Season.is_offer(self, applicant: Int, offer: Bid?) -> Bool {
  every choice: Size {
    @is_offered(applicant, choice) == (offer is some(bid) and bid.choice == choice)
  }
}

// Whoever hasn't given up their earlier offer has it still, or a higher choice.
spec fn Season.keeps(self, earlier: [Bid?]) -> Bool {
  every at, offer in earlier {
    if offer is some(bid) and @histories.get(at) is some(own) and own.stands(bid.choice) {
      @has_as_good(at, bid.choice)
    }
  }
}

// The number that the same applicant's bid for the same choice has in another round, or -1.
spec fn Season.number_in(self, other: Season, number: Int) -> Int {
  other.number_for(@owner(number), @outcome.bids.bid(number).choice)
}

spec fn Season.offers_in(self, next: Season) -> Allotment {
  opaque

  claim result.admitted.size == @outcome.courses.size
  claim every course, numbers in result.admitted {
    numbers.size == @outcome.admitted(course).size
      and every at, number in numbers { number == @number_in(next, @outcome.admitted(course)[at]) }
  }

  Allotment {
    admitted: range_list(0, @outcome.courses.size)
      .map(course => @outcome.admitted(course).map(number => @number_in(next, number))),
  }
}

proof fn Season.compare(self, a: BidNumber, b: BidNumber) {
  require @outcome.bids.has(a), @outcome.bids.has(b)
  claim rebidding.is_in_order(@outcome.bids, @histories, @locations, a, b)
  claim rebidding.is_in_order(@outcome.bids, @histories, @locations, b, a)
  claim @outcome.bids.have_one_applicant(a, b) == (@owner(a) == @owner(b))
}

proof fn Season.bid_has_choice(self, number: BidNumber) {
  require @outcome.bids.has(number)
  claim 0 <= @owner(number) < @histories.size
  claim rebidding.is_bid_of(@outcome.bids.bid(number), @histories[@owner(number)])
  claim @number_in(self, number) == number
}

proof fn Season.choice_has_bid(self, applicant: Int, choice: Int) {
  spec number = @number_for(applicant, choice)
  claim (number >= 0)
    == (@histories.get(applicant) is some(own) and rebidding.needs_bid(own, choice))
  claim if number >= 0 {
    @outcome.bids.has(number)
      and @owner(number) == applicant
      and @outcome.bids.bid(number).choice == choice
  }
}

// These are one bid's numbers in the two rounds.
spec fn Season.is_carried(self, next: Season, was: Int, now: Int) -> Bool {
  @outcome.bids.has(was)
    and next.outcome.bids.has(now)
    and @number_in(next, was) == now
    and @rank_of(was) == next.rank_of(now)
    and @rank_of(was).0 <= @round
    and @outcome.bids.bid(was).course == next.outcome.bids.bid(now).course
    and @outcome.bids.bid(was).choice == next.outcome.bids.bid(now).choice
}

proof fn Season.carries_forward(self, next: Season, was: BidNumber) {
  require @leads_to(next), @outcome.bids.has(was)

  spec now = @number_in(next, was)
  claim if now >= 0 { @is_carried(next, was, now) }
  claim next.histories.get(@owner(was)) is some(own)
    and (now >= 0) == own.stands(@outcome.bids.bid(was).choice)
}

proof fn Season.carries_back(self, next: Season, now: BidNumber) {
  require @leads_to(next), next.outcome.bids.has(now), next.rank_of(now).0 <= @round
  claim @is_carried(next, next.number_in(self, now), now)

  prove @is_update(next.owner(now), next.histories[next.owner(now)], next.round)
}

// A bid that was met, and still stands, is met by the offers that still stand.
proof fn Season.stays_met(self, next: Season, offer: BidNumber, was: BidNumber, now: BidNumber) {
  require @leads_to(next), @is_carried(next, was, now)
  require offer <= was, @outcome.bids.have_one_applicant(offer, was), @outcome.is_admitted(offer)
  claim @offers_in(next).meets(next.outcome.bids, now)

  @compare(offer, was)
  @bid_has_choice(offer)
  @bid_has_choice(was)
  next.bid_has_choice(now)
  prove @is_update(@owner(was), next.histories[@owner(was)], next.round)
  prove @is_offered(@owner(was), @outcome.bids.bid(offer).choice)
  @carries_forward(next, offer)
  kept = BidNumber(@number_in(next, offer))
  prove @offers_in(next).admits(next.outcome.bids, kept)
  next.compare(kept, now)
  next.outcome.later_bids_are_met(@offers_in(next), kept, now)
}

proof fn Season.rival_is_met(self, next: Season, offer: BidNumber, rival: BidNumber) {
  require @leads_to(next),
    @outcome.is_admitted(offer),
    @is_carried(next, offer, @number_in(next, offer))
  require outranks(next.outcome.bids, rival, @number_in(next, offer))
  claim @offers_in(next).meets(next.outcome.bids, rival)

  next.courses_rank_by_round_then_score_then_row(rival, BidNumber(@number_in(next, offer)))
  prove next.outcome.ranks_above(rival, @number_in(next, offer))

  // So the rival isn't a new request, and ranked above this offer in the last round too.
  @carries_back(next, rival)
  was = BidNumber(next.number_in(self, rival))
  @courses_rank_by_round_then_score_then_row(was, offer)
  if @outcome.is_unmet(was) { @outcome.nobody_is_refused_unfairly(was) }
  prove every better: BidNumber {
    if better <= was
        and @outcome.bids.have_one_applicant(better, was)
        and @outcome.is_admitted(better) {
      @offers_in(next).meets(next.outcome.bids, rival)
    }
  } by {
    @stays_met(next, better, was, rival)
  }
}

proof fn Season.offers_stay_fair(self, next: Season) {
  require @leads_to(next), @has_room_in(next.outcome.places)

  spec kept = @offers_in(next)
  claim kept.is_fair(next.outcome.bids, next.outcome.places)

  prove every number: BidNumber {
    every rival: BidNumber {
      if kept.admits(next.outcome.bids, number) and outranks(next.outcome.bids, rival, number) {
        kept.meets(next.outcome.bids, rival)
      }
    }
  } by {
    course = next.outcome.bids.bid(number).course
    if kept.admitted[course].find(number) is some(at) {
      offer = @outcome.admitted(course)[at]
      @carries_forward(next, offer)
      @rival_is_met(next, offer, rival)
    }
  }
}

proof fn Season.standing_offer_is_kept(self, next: Season, applicant: Int, choice: Int) {
  require @leads_to(next), @has_room_in(next.outcome.places), @is_offered(applicant, choice)
  require next.histories.get(applicant) is some(own) and own.stands(choice)
  claim next.has_as_good(applicant, choice)

  @carries_forward(next, BidNumber(@number_for(applicant, choice)))
  @offers_stay_fair(next)
  now = BidNumber(next.number_for(applicant, choice))
  next.outcome.offers_are_the_best_possible(@offers_in(next), now)
  prove every better: BidNumber {
    if better <= now
        and next.outcome.bids.have_one_applicant(better, now)
        and next.outcome.is_admitted(better) {
      next.has_as_good(applicant, choice)
    }
  } by {
    next.compare(better, now)
    next.bid_has_choice(better)
  }
}

// Someone who has accepted has only one choice that stands.
proof fn Season.accepted_offer_stays(self, applicant: Int, choice: Int) {
  require @has_accepted(applicant),
    @histories[applicant].stands(choice),
    @has_as_good(applicant, choice)
  claim @is_offered(applicant, choice)
}

proof fn Season.round_honors_offers(self, next: Season, replies: [Reply], checked: List<Bid?>?) {
  require @leads_to(next), @are_updated(next.histories, replies, next.round)
  require if checked is some(offers) {
    @are_offers(offers) and next.keeps(offers)
  } else {
    @has_room_in(next.outcome.places)
  }

  claim next.honors(self, replies)

  prove every applicant: Size {
    every choice: Size {
      if @is_offered(applicant, choice) and not gives_up_offer(replies, applicant) {
        next.has_as_good(applicant, choice)
          and if @has_accepted(applicant) or accepts(replies, applicant) {
            next.is_offered(applicant, choice) and next.has_accepted(applicant)
          }
      }
    }
  } by {
    @choice_has_bid(applicant, choice)
    if checked is none { @standing_offer_is_kept(next, applicant, choice) }
    if next.has_accepted(applicant) { next.accepted_offer_stays(applicant, choice) }
  }
}
