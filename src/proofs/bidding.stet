// Why one pass over all of a tile's choices gives each applicant's bids in turn.
part of bidding

spec fn chooser_at(choices: Choices, at: Int) -> Lane {
  Lane.of(choices.choosers.get(at) else 0) else 0
}

spec fn last_chooser(choices: Choices, positions: [Int]) -> Int {
  if positions.last() is some(at) { chooser_at(choices, at) } else { lanes }
}

spec fn qualified_before(scores: Scores, choices: Choices, end: Int) -> List<Int> {
  if end <= 0 { return [] }
  earlier = qualified_before(scores, choices, end - 1)
  qualifies = scores.is_marked(chooser_at(choices, end - 1), choices.courses.get(end - 1) else 0)
  if qualifies { earlier + [end - 1] } else { earlier }
}

spec fn bids_at(checker: Checker, scores: Scores, batch: Batch, positions: [Int]) -> List<Bid> {
  at = positions.last() else return []
  earlier = positions[..positions.size - 1]
  (lane, course) = (chooser_at(batch.choices, at), batch.choices.courses.get(at) else 0)
  score = Score.of(checker.score_in(scores, lane, course)) else 0
  bid = Bid {
    applicant: batch.labels[lane],
    is_first: lane != last_chooser(batch.choices, earlier),
    choice: u32.of(at - batch.choices.firsts[lane]) else 0,
    course,
    score,
    merit: score,
  }

  bids_at(checker, scores, batch, earlier) + [bid]
}

proof fn lanes_agree(checker: Checker, scores: Scores, batch: Batch, count: Int) {
  require 0 <= count <= batch.choices.lane_count

  spec positions = qualified_before(scores, batch.choices, batch.choices.firsts[count])
  claim bids_at(checker, scores, batch, positions) == bids_in(checker, scores, batch, count)
  claim positions.is_empty() or last_chooser(batch.choices, positions) < count

  if count > 0 {
    lanes_agree(checker, scores, batch, count - 1)
    choices_agree(checker, scores, batch, count - 1, batch.choices.by(count - 1).size)
  }
}

proof fn choices_agree(checker: Checker, scores: Scores, batch: Batch, lane: Lane, count: Int) {
  require lane < batch.choices.lane_count, 0 <= count <= batch.choices.by(lane).size

  spec first = batch.choices.firsts[lane]
  spec before = qualified_before(scores, batch.choices, first)
  spec positions = qualified_before(scores, batch.choices, first + count)
  spec own = bids_of(checker, scores, lane, batch.labels[lane], batch.choices.by(lane)[..count])

  require before.is_empty() or last_chooser(batch.choices, before) < lane

  claim bids_at(checker, scores, batch, positions) == bids_at(checker, scores, batch, before) + own
  claim if own.is_empty() {
    positions == before
  } else {
    last_chooser(batch.choices, positions) == lane
  }

  if count > 0 { choices_agree(checker, scores, batch, lane, count - 1) }
}

proof fn batch_stays_grouped(
  items: [Bid],
  checker: Checker,
  scores: Scores,
  batch: Batch,
  count: Int,
) {
  require 0 <= count <= batch.choices.lane_count
  require are_grouped(items), are_after(batch.labels[..batch.choices.lane_count], items)

  spec all = items + bids_in(checker, scores, batch, count)
  claim are_grouped(all) and (count == 0 or last_applicant(all) <= batch.labels[count - 1])

  if count > 0 {
    lane = count - 1
    batch_stays_grouped(items, checker, scores, batch, lane)
    earlier = items + bids_in(checker, scores, batch, lane)
    stays_grouped(earlier, checker, scores, lane, batch.labels[lane], batch.choices.by(lane))
  }
}

proof fn stays_grouped(
  items: [Bid],
  checker: Checker,
  scores: Scores,
  lane: Lane,
  applicant: Label,
  chosen: [u32],
) {
  require are_grouped(items), applicant > last_applicant(items)

  spec own = bids_of(checker, scores, lane, applicant, chosen)
  claim every bid in own {
    bid.applicant == applicant
      and bid.merit == (Score.of(checker.score_in(scores, lane, bid.course)) else 0)
  }

  claim every at, bid in own { bid.is_first == (at == 0) }
  claim are_grouped(items + own)

  if chosen.size > 0 {
    stays_grouped(items, checker, scores, lane, applicant, chosen[..chosen.size - 1])
  }
}
