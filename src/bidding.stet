// Turns a tile's choices into bids, leaving out those that the applicant doesn't qualify for.
part proofs/bidding

import ./bids { Bid, BidList, are_grouped }
import ./courses { Score }
import ./labels { Label }
import ./plain_check { is_plain_score }
import ./scanner { Batch, Choices }
import ./tiles { ApplicantTile, Checker, Lane, Scores, lanes }

// One applicant's bids: the choices that they qualify for, in order, each with its score.
pub spec fn bids_of(
  checker: Checker,
  scores: Scores,
  lane: Lane,
  applicant: Label,
  chosen: [u32],
) -> List<Bid> {
  course = chosen.last() else return []
  choice = chosen.size - 1
  earlier = bids_of(checker, scores, lane, applicant, chosen[..choice])
  if not scores.is_marked(lane, course) { return earlier }
  score = Score.of(checker.score_in(scores, lane, course)) else 0
  earlier + [
    Bid {
      applicant,
      is_first: earlier.is_empty(),
      choice: u32.of(choice) else 0,
      course,
      score,
      merit: score,
    },
  ]
}

// Once the tile is checked, that's qualifying as the plain check has it, and the plain check's
// score.
pub proof fn bids_are_the_plain_checks(
  checker: Checker,
  tile: ApplicantTile,
  scores: Scores,
  lane: Lane,
  applicant: Label,
  chosen: [u32],
) {
  require checker.has_checked(tile, scores), tile.is_valid(lane, checker.subject_count)
  require chosen.size <= u32.max_value(), every course in chosen { course < checker.courses.size }

  spec own = bids_of(checker, scores, lane, applicant, chosen)
  spec utme = tile.utme[lane]
  spec grades = tile.grades_in(lane)
  claim every bid in own {
    bid.applicant == applicant
      and chosen.get(bid.choice) == bid.course
      and is_plain_score(checker.courses[bid.course], utme, grades, bid.score)
      and bid.merit == bid.score
  }

  claim every choice, course in chosen {
    is_plain_score(checker.courses[course], utme, grades, none)
      or any bid in own { bid.choice == choice }
  }

  claim every at in 1..own.size { own[at - 1].choice < own[at].choice }

  if chosen.last() is some(course) {
    bids_are_the_plain_checks(checker, tile, scores, lane, applicant, chosen[..chosen.size - 1])
  }
}

// The bids of the batch's first `count` applicants.
pub spec fn bids_in(checker: Checker, scores: Scores, batch: Batch, count: Int) -> List<Bid> {
  require 0 <= count <= batch.choices.lane_count

  if count == 0 { return [] }
  lane = count - 1
  bids_in(checker, scores, batch, lane)
    + bids_of(checker, scores, lane, batch.labels[lane], batch.choices.by(lane))
}

pub simd fn add_bids(checker: Checker, scores: Scores, batch: Batch, edit list: BidList) {
  require come_after(batch.labels[..batch.choices.lane_count], list)
  claim list.items == old list.items + bids_in(checker, scores, batch, batch.choices.lane_count)
  claim if are_grouped(old list.items) { are_grouped(list.items) }

  choices = batch.choices
  var qualified = List<Size>.filled(choices.firsts[choices.lane_count], 0), count: Size = 0
  for at in 0..qualified.size {
    invariant count <= at and qualified[..count] == qualified_before(scores, choices, at)

    qualified[count] = at
    count += Int(scores.qualifies(choices.choosers[at], choices.courses[at]))
  }

  var last_lane = lanes
  for done, at in qualified[..count] {
    invariant last_lane == last_chooser(choices, qualified[..done])
    invariant list.items == old list.items + bids_at(checker, scores, batch, qualified[..done])

    (lane, course) = (Int(choices.choosers[at]), choices.courses[at])
    score = checker.score(scores, lane, course)
    list.push(Bid {
      applicant: batch.labels[lane],
      is_first: lane != last_lane,
      choice: u32(at - choices.firsts[lane]),
      course,
      score,
      merit: score,
    })

    last_lane = lane
  }

  proof lanes_agree(checker, scores, batch, choices.lane_count)
  proof if are_grouped(old list.items) {
    batch_stays_grouped(old list.items, checker, scores, batch, choices.lane_count)
  }
}

// Returns true if these labels ascend, from above that of the list's last bid.
inline fn come_after(labels: [Label], list: BidList) -> Bool {
  claim if result { are_after(labels, list.items) }

  var last = if list.size() == 0 { -1 } else { Int(list.get(list.size() - 1).applicant) }
  for label in labels {
    if label <= last { return false }
    last = label
  }

  true
}

spec fn last_applicant(items: [Bid]) -> Int {
  if items.last() is some(bid) { bid.applicant } else { -1 }
}

spec fn are_after(labels: [Label], items: [Bid]) -> Bool {
  every at, label in labels {
    label > last_applicant(items) and (at == 0 or label > labels[at - 1])
  }
}
