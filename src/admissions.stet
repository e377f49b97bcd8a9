// A whole admission: checks everyone, fills the places, and says what's left.
part promises, proofs/admissions

import ./allotments { Allotment, are_needed, outranks }
import ./bars { is_held, is_refused }
import ./bidding { add_bids, bids_in }
import ./bids { Bid, BidList, BidNumber, Bids, Candidate, are_grouped, differ_only_in_offers }
import ./courses { Course }
import ./labels { Labels }
import ./offers { are_passed_back, is_reached }
import ./placement { can_refuse }
import ./ranking { is_in_line, is_ranking }
import ./scanner { Batch }
import ./sections { Collector, Roster }
import ./tiles { Checker, Lane, Scores, has_mark, lanes }

// Who in one tile qualifies for what, with a bit for each pair, as in `Scores.qualified`.
pub type Eligibility = List<[u8; lanes]>

// What's kept of a section, whose applicants are checked as they're read.
pub type Checked { bids: BidList, tiles: List<Eligibility>, qualified_counts: List<u32> }
  claim are_grouped(@bids.items)

pub type Bidder { scores: Scores, bids: BidList, tiles: List<Eligibility> = [] }
  claim are_grouped(@bids.items)

pub Bidder is Collector {
  fn keeps_names() -> Bool { true }

  fn start(checker: Checker) -> Bidder {
    claim result.bids.items.is_empty() and result.tiles.is_empty()

    Bidder { scores: checker.blank_scores(), bids: BidList() }
  }

  fn add(edit self, checker: Checker, batch: Batch) {
    claim checker.has_checked(batch.tile, @scores) and @tiles == old @tiles + [@scores.qualified]
    claim @bids.items
      == old @bids.items + bids_in(checker, @scores, batch, batch.choices.lane_count)

    checker.check(batch.tile, edit @scores)
    @tiles.push(@scores.qualified)
    add_bids(checker, @scores, batch, edit @bids)
  }

  fn finish(take self, _checker: Checker) -> Checked {
    claim result.bids.items == @bids.items and result.tiles == @tiles

    Checked { bids: copy @bids, tiles: @tiles, qualified_counts: @scores.qualified_counts }
  }
}

pub type Outcome {
  pub readonly courses: [Course],
  pub readonly bids: Bids,
  pub readonly is_after_replies: Bool = false,
  // These have an item for each section.
  pub readonly labels: List<Labels>,
  pub readonly eligibility: List<List<Eligibility>>,
  pub readonly withdrawn_rows: List<List<Size>>,
  // These have one for each course.
  pub readonly places: List<Size>,  // The number in force.
  // Everyone who qualifies, whether or not they chose it.
  pub readonly qualified_counts: List<Int>,
  ranked: List<List<BidNumber>>,
  offer_counts: List<Size>,
}
  // src/promises.stet says what these mean for applicants.
  claim @places.size == @ranked.size == @offer_counts.size == @courses.size
  claim every course, line in @ranked { @offer_counts[course] == min(@places[course], line.size) }
  claim every course, line in @ranked {
    is_ranking(line, @bids, course) and offers_go_first(line, @bids, @offer_counts[course])
  }
  claim are_marked(@bids, @courses.size)
  claim are_best(@bids, @places)

spec fn offers_go_first(line: [BidNumber], bids: Bids, count: Int) -> Bool {
  opaque

  every at, number in line { bids.bid(number).is_offer() == (at < count) }
}

spec fn are_marked(bids: Bids, course_count: Int) -> Bool {
  opaque

  bids.are_for_courses_below(course_count)
    and are_passed_back(bids, course_count)
    and every list in bids.sections { are_grouped(list.items) }
}

// No fair allotment meets a bid that's left waiting.
spec fn are_best(bids: Bids, places: [Size]) -> Bool {
  opaque

  every other: Allotment {
    every number: BidNumber {
      if other.is_fair(bids, places)
          and bids.has(number)
          and is_reached(bids, number)
          and other.meets(bids, number) {
        bids.bid(number).is_offer()
      }
    }
  }
}

pub fn decide(take roster: Roster<Checked>) -> Outcome {
  // The outcome is about the courses, applicants and bids that it was given, and all of them.
  claim result.courses == roster.checker.courses and identical(result.labels, roster.labels)
  claim result.places == result.courses.map(course => course.places)
  claim result.bids.sections.size == result.eligibility.size == roster.sections.size
  claim every at, section in roster.sections {
    differ_only_in_offers(result.bids.sections[at].items, section.bids.items)
      and result.eligibility[at] == section.tiles
  }

  claim every rows in result.withdrawn_rows { rows.is_empty() }

  spec given = roster.sections
  courses = roster.checker.courses
  var lists = List<BidList>(), eligibility = List<List<Eligibility>>()
  var qualified_counts = List.filled(courses.size, 0)
  for done, section in take roster.sections {
    invariant lists.size == eligibility.size == done
    invariant every at in 0..done {
      lists[at].items == given[at].bids.items and eligibility[at] == given[at].tiles
    }

    for course, count in section.qualified_counts { qualified_counts[course] += count }
    lists.push(take section.bids)
    eligibility.push(take section.tiles)
  }

  places: List<Size> = courses.map(course => course.places)
  (settled, ranked, offer_counts) = settle(places, Bids(lists))
  Outcome {
    courses,
    bids: settled,
    labels: take roster.labels,
    withdrawn_rows: List.filled(eligibility.size, List<Size>()),
    eligibility,
    places,
    qualified_counts,
    ranked,
    offer_counts,
  }
}

// Fills the places afresh, from other bids by the same applicants and with other capacities.
pub fn Outcome.refilled(
  take self,
  take places: List<Size>,
  take lists: List<BidList>,
  take withdrawn_rows: List<List<Size>>,
) -> Outcome {
  proved require places.size == @courses.size
  proved require every list in lists { are_grouped(list.items) }
  claim result.courses == @courses and identical(result.labels, @labels)
  claim result.places == places
  claim result.eligibility == @eligibility and result.withdrawn_rows == withdrawn_rows
  claim result.bids.sections.size == lists.size
  claim every at, list in lists {
    differ_only_in_offers(result.bids.sections[at].items, list.items)
  }

  (settled, ranked, offer_counts) = settle(places, Bids(lists))
  Outcome {
    ..self,
    bids: settled,
    is_after_replies: true,
    withdrawn_rows,
    places,
    ranked,
    offer_counts,
  }
}

// Returns the bids with their offers, each course's ranking, and how many offers it makes.
fn settle(places: [Size], take bids: Bids) -> (Bids, List<List<BidNumber>>, List<Size>) {
  proved require every list in bids.sections { are_grouped(list.items) }
  claim result.0.differ_only_in_offers(bids) and are_marked(result.0, places.size)
  claim are_best(result.0, places)
  claim result.1.size == result.2.size == places.size
  claim every course, line in result.1 {
    result.2[course] == min(places[course], line.size)
      and is_ranking(line, result.0, course)
      and offers_go_first(line, result.0, result.2[course])
  }

  var placed = placement.place(places, bids)
  spec (given, admitted) = (bids, placed.admitted)
  offer_counts: List<Size> = placed.admitted.take().map(each => each.size)
  settled = offers.note(bids, placed.bars)
  ranked = ranking.rank(settled, places.size)
  prove every course, line in ranked {
    offer_counts[course] == min(places[course], line.size)
      and offers_go_first(line, settled, offer_counts[course])
  } by {
    admitted_come_first(line, admitted[course], places[course], course, given, settled, placed.bars)
  }

  proof stay_marked(given, settled, places.size)
  proof needed_bars_are_best(given, settled, places, placed.bars)
  (settled, ranked, offer_counts)
}

// Returns a course's offers, from the highest ranked down.
pub fn Outcome.admitted(self, course: Size) -> [BidNumber] {
  require course < @courses.size
  claim never panics

  @ranked[course][..@offer_counts[course]]
}

// Returns those who qualify, and would rather have this course than what they were offered.
pub fn Outcome.waiting(self, course: Size) -> [BidNumber] {
  require course < @courses.size
  claim never panics

  @ranked[course][@offer_counts[course]..]
}

pub fn Outcome.vacancies(self, course: Size) -> Int {
  require course < @courses.size
  claim never panics
  claim result >= 0 and (result > 0) == @is_vacant(course)

  @places[course] - @offer_counts[course]
}

// The courses in `start..end` that the applicant in this lane qualifies for, and that still have a
// place.
pub spec fn Outcome.open_to(
  self,
  tile: [[u8; lanes]],
  lane: Lane,
  start: Int,
  end: Int,
) -> List<Int> {
  range_list(start, end).filter(course => has_mark(tile, lane, course) and @is_vacant(course))
}

pub spec fn Outcome.is_vacant(self, course: Int) -> Bool {
  opaque

  0 <= course < @courses.size and @admitted(course).size < @places[course]
}

// What became of one applicant.
pub data Standing {
  offer: Bid? = none,
  waiting_for: List<BidNumber> = [],  // The favorite is first.
  alternatives: List<Size> = [],      // The courses they qualify for that still have a place.
}

// `position` counts the applicants in the file.
pub fn Outcome.standing(self, position: Size) -> Standing {
  var section = 0, row = position, label: Size = 0
  while row >= @labels[section].count {
    (section, row) = (section + 1, row - @labels[section].count)
  }

  for _ in 0..row { label = @labels[section].after(label) }
  @standing_in(section, row, label)
}

pub fn Outcome.standing_in(self, section: Size, row: Size, label: Size) -> Standing {
  claim @is_standing_of(section, label, result.offer, result.waiting_for)
  claim @eligibility.get(section) is some(all)
    and all.get(row / lanes) is some(tile)
    and result.alternatives == @open_to(tile, row % lanes, 0, @courses.size)

  (offer, waiting_for) = @offer_and_waits(section, label)
  Standing {
    offer,
    waiting_for,
    alternatives: @alternatives(@eligibility[section][row / lanes], row % lanes),
  }
}

// These agree with the courses' lists.
spec fn Outcome.is_standing_of(
  self,
  section: Int,
  label: Int,
  offer: Bid?,
  waiting_for: [BidNumber],
) -> Bool {
  opaque

  (every number: BidNumber {
    is_own = @bids.is_by(number, section, label)
    waiting_for.has(number) == (is_own and @is_unmet(number))
      and if is_own and @is_admitted(number) { offer == @bids.bid(number) }
  })
    and (offer is none
      or any number: BidNumber { @bids.is_by(number, section, label) and @is_admitted(number) })
}

fn Outcome.offer_and_waits(self, section: Size, label: Size) -> (Bid?, List<BidNumber>) {
  claim @is_standing_of(section, label, result.0, result.1)

  list = @bids.sections[section]
  first = list.first_from(label)
  var waiting_for = List<BidNumber>(), at = first
  while at < list.size() and list.get(at).applicant == label and not list.get(at).is_offer() {
    waiting_for.push(@bids.first_numbers[section] + u32(at))
    at += 1
  }

  offer = if at < list.size() and list.get(at).applicant == label { list.get(at) } else { none }
  proof @standing_goes_by_marks(section, label, first, at, offer, waiting_for)
  (offer, waiting_for)
}

fn Outcome.alternatives(self, tile: Eligibility, lane: Lane) -> List<Size> {
  claim result == @open_to(tile, lane, 0, @courses.size)

  var open = List<Size>()
  for course in 0..@courses.size {
    qualifies = (tile[course / 8][lane] >> (course % 8)) & 1 == 1
    prove qualifies == has_mark(tile, lane, course)
    if qualifies and @vacancies(course) > 0 { open.push(course) }
  }

  open
}
