// Takes the applicants' replies a round at a time, and fills the places afresh after each.
part reply_promises, revisions, proofs/season

import parallel
import ./admissions { Outcome, Standing }
import ./allotments { Allotment, outranks }
import ./bids { Bid, BidNumber }
import ./courses { Applicant, Course }
import ./history { History, Round, Status }
import ./labels { Location, are_ascending, locations_of }
import ./merits { Merits }
import ./rebidding { are_bids_of, are_in_order }
import ./reply_file { Answer, Reply, Revision, RoundRows }
import ./sheet { Mistake }

// How things stand after a round.
pub type Season {
  round: Round,
  pub readonly outcome: Outcome,
  // These have an item for each applicant.
  pub readonly applicants: [Applicant],
  pub readonly histories: List<History>,
  locations: List<Location>,
}
  claim @histories.size == @locations.size and are_ascending(@locations)
  claim are_made_by(@histories, @round)
  claim are_bids_of(@outcome.bids, @histories, @locations)
  claim are_in_order(@outcome.bids, @histories, @locations)

// Starts from these applicants' results, before any of them has replied.
//
// This fills the places again, and comes to the same offers. A season's claims need bids that were
// made from its histories, and nothing proves that of the bids in `outcome`, which came from the
// vector checker. Refilling also sets `is_after_replies`, so that a replies file with no rows still
// gets the `accepted` column and the `withdrawn` line.
pub fn Season.new(take outcome: Outcome, applicants: [Applicant]) -> Season {
  claim result.outcome.places == outcome.places

  histories = parallel.map(applicants, applicant => History(applicant, outcome.courses))
  locations = locations_of(outcome.labels)
  filled(0, outcome.places, outcome, applicants, histories, locations)
}

fn filled(
  round: Round,
  take places: List<Size>,
  take earlier: Outcome,
  applicants: [Applicant],
  take histories: List<History>,
  take locations: List<Location>,
) -> Season {
  proved require are_ascending(locations) and are_made_by(histories, round)
  proved require places.size == earlier.courses.size
  claim result.round == round and result.histories == histories
  claim result.outcome.courses == earlier.courses and result.outcome.places == places

  merits = Merits(histories)
  lists = rebidding.bid_lists(histories, locations, earlier.labels.size, merits)
  withdrawn = withdrawn_rows(histories, locations, earlier.labels.size)
  spec given = lists
  outcome = earlier.refilled(places, lists, withdrawn)
  proof rebidding.lists_are_right(outcome.bids, given, histories, locations, merits)
  Season { round, outcome, applicants, histories, locations }
}

fn withdrawn_rows(
  histories: [History],
  locations: [Location],
  section_count: Size,
) -> List<List<Size>> {
  var rows = List.filled(section_count, List<Size>())
  for at, location in locations {
    if histories[at].status is :withdrawn { rows[location.section].push(location.row) }
  }

  rows
}

pub fn Season.standing(self, applicant: Size) -> Standing {
  claim every choice: Size {
    if @is_offered(applicant, choice) { result.offer is some(bid) and bid.choice == choice }
  }

  claim if result.offer is some(bid) { @is_offered(applicant, bid.choice) }

  Location { section, row, label } = @locations[applicant]
  @outcome.standing_in(section, row, label)
}

// The rounds have to be in order.
pub fn Season.after(take self, rounds: [RoundRows]) -> Season fails Mistake {
  from self

  var season = self
  for rows in rounds { season = season.after_round(rows) }
  season
}

fn Season.after_round(take self, rows: RoundRows) -> Season fails Mistake {
  from self
  require rows.round > @round
  claim if succeeds {
    are_revised(result.outcome.places, @outcome.places, rows.revisions)
  }

  claim if succeeds { result.honors(self, rows.replies) }
  claim if succeeds {
    every at, own in @histories {
      result.histories.get(at) is some(later) and later.follows(own)
    }
  }

  spec before = self
  RoundRows { round, replies, revisions } = rows
  updated = parallel.map(replies, reply => @history_after(reply, round))
  places = revised(@outcome.places, revisions)
  at_risk = if @offers_fit(places) { none } else { @offers() }
  Season { outcome, applicants, histories: earlier, locations, .. } = take self
  var histories = earlier
  for at, history in take updated {
    invariant before.are_updated(histories, replies[..at], round)

    histories[replies[at].applicant] = history
  }

  next = filled(round, places, outcome, applicants, histories, locations)
  if at_risk is some(offers) { next.refuse_lost_offers(offers, revisions) }
  proof before.round_honors_offers(next, replies, at_risk)
  next
}

fn Season.history_after(self, reply: Reply, round: Round) -> History fails Mistake {
  claim if succeeds { @is_update(reply.applicant, result, round) }
  claim if succeeds and reply.answer is :accept(_) | :request(_) {
    @accepts_any_offer(reply.applicant, result)
  }

  applicant = @applicants[reply.applicant]
  standing = @standing(reply.applicant)
  var history = @histories[reply.applicant]
  if refusal(reply.answer, history.status, standing) is some(reason) {
    fail Mistake {
      line: reply.line,
      message: "before round {round}, {applicant.id} {reason.text(@outcome.courses)}",
    }
  }

  match (reply.answer, standing.offer) {
    (:accept(_), some(offer)) => history.accept(offer.choice)
    (:decline(_), some(offer)) => history.decline(offer.choice)
    (:withdraw, _) => history.withdraw()
    (:request(wanted), none) => history.choose(wanted, round, applicant, @outcome.courses)
    else => panic("any other reply is refused")
  }

  history
}

type Refusal = withdrawn | no_offer | other_offer(Size) | has_offer | not_open(Size)

fn refusal(answer: Answer, status: Status, standing: Standing) -> Refusal? {
  if status is :withdrawn { return :withdrawn }
  match answer {
    :accept(course) | :decline(course) => {
      offer = standing.offer else return :no_offer
      if offer.course == course { none } else { :other_offer(offer.course) }
    }
    :withdraw => none
    :request(_) if standing.offer is not none => :has_offer
    :request(wanted) =>
      :not_open(try wanted.first_where(each => not standing.alternatives.has(each)))
  }
}

fn Refusal.text(self, courses: [Course]) -> Text {
  match self {
    :withdrawn => "had withdrawn"
    :no_offer => "had no offer"
    :other_offer(course) => "had an offer for another course, {courses[course].code}"
    :has_offer => "had an offer, and so can't make a request"
    :not_open(course) => "didn't have {courses[course].code} as an open course"
  }
}
