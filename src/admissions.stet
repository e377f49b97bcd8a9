// A whole round of admissions: checks everyone, fills the places, and says what's left.
import ./bidding { add_bids }
import ./bids { Bid, BidList, BidNumber, Bids, are_grouped }
import ./courses { Course }
import ./labels { Label, Labels }
import ./offers
import ./placement
import ./ranking
import ./scanner { Batch }
import ./sections { Collector, Roster }
import ./tiles { Checker, Scores, lanes }

// Who in one tile qualifies for what, with a bit for each pair, as in `Scores.qualified`.
pub type Eligibility = List<[u8; lanes]>

// What's kept of a section, whose applicants are checked as they're read.
pub type Checked { bids: BidList, tiles: List<Eligibility>, qualified_counts: List<u32> }
  claim are_grouped(@bids.items)

pub type Bidder { scores: Scores, bids: BidList, tiles: List<Eligibility> = [] }
  claim are_grouped(@bids.items)

pub Bidder is Collector {
  fn keeps_names() -> Bool { true }

  fn start(checker: Checker) -> Bidder {
    Bidder { scores: checker.blank_scores(), bids: BidList() }
  }

  fn add(edit self, checker: Checker, batch: Batch) {
    checker.check(batch.tile, edit @scores)
    @tiles.push(@scores.qualified)
    add_bids(checker, @scores, batch, edit @bids)
  }

  fn finish(take self, _checker: Checker) -> Checked {
    Checked { bids: copy @bids, tiles: @tiles, qualified_counts: @scores.qualified_counts }
  }
}

pub type Outcome {
  pub readonly courses: [Course],
  pub readonly bids: Bids,
  // These have an item for each section.
  pub readonly labels: List<Labels>,
  pub readonly eligibility: List<List<Eligibility>>,
  // These have one for each course.
  // Everyone who qualifies, whether or not they chose it.
  pub readonly qualified_counts: List<Int>,
  ranked: List<List<BidNumber>>,
  offer_counts: List<Size>,
}

pub fn decide(take roster: Roster<Checked>) -> Outcome {
  courses = roster.checker.courses
  var lists = List<BidList>(), eligibility = List<List<Eligibility>>()
  var qualified_counts = List.filled(courses.size, 0)
  for section in take roster.sections {
    invariant every list in lists { are_grouped(list.items) }

    for course, count in section.qualified_counts { qualified_counts[course] += count }
    lists.push(take section.bids)
    eligibility.push(take section.tiles)
  }

  bids = Bids(lists)
  var placed = placement.place(courses.map(course => course.places), bids)
  offer_counts: List<Size> = placed.admitted.take().map(admitted => admitted.size)
  settled = offers.note(bids, placed.bars)
  ranked = ranking.rank(settled, courses.size)
  Outcome {
    courses,
    bids: settled,
    labels: take roster.labels,
    eligibility,
    qualified_counts,
    ranked,
    offer_counts,
  }
}

// Returns a course's offers, from the highest ranked down.
pub fn Outcome.admitted(self, course: Size) -> [BidNumber] {
  @ranked[course][..@offer_counts[course]]
}

// Returns those who qualify, and would rather have this course than what they were offered.
pub fn Outcome.waiting(self, course: Size) -> [BidNumber] {
  @ranked[course][@offer_counts[course]..]
}

pub fn Outcome.vacancies(self, course: Size) -> Int {
  @courses[course].places - @offer_counts[course]
}

// What became of one applicant.
pub data Standing {
  offer: Bid? = none,
  waiting_for: List<BidNumber> = [],  // The favorite is first.
  alternatives: List<Size> = [],      // The courses they qualify for that still have a place.
}

// `position` counts the applicants in the file.
pub fn Outcome.standing(self, position: Size) -> Standing {
  var section = 0, row = position, label: Size = 0
  while row >= @labels[section].count {
    (section, row) = (section + 1, row - @labels[section].count)
  }

  for _ in 0..row { label = @labels[section].after(label) }
  @standing_in(section, row, label)
}

pub fn Outcome.standing_in(self, section: Size, row: Size, label: Size) -> Standing {
  list = @bids.sections[section]
  var standing = Standing {}
  for at in list.first_from(label)..list.size() {
    bid = list.get(at)
    if bid.applicant != label or standing.offer is not none { break }
    if bid.is_offer() {
      standing.offer = bid
    } else {
      standing.waiting_for.push(@bids.first_numbers[section] + u32(at))
    }
  }

  qualified = @eligibility[section][row / lanes]
  for course in 0..@courses.size {
    qualifies = (qualified[course / 8][row % lanes] >> (course % 8)) & 1 == 1
    if qualifies and @vacancies(course) > 0 { standing.alternatives.push(course) }
  }

  standing
}
