// Puts a choice's round and score into the one number that a course ranks by.
//
// A score can take all but one of that number's bits, which leaves no room for the round. So the
// requests that were actually made are numbered instead, from -1 down.
import ./bids { Bid, Merit }
import ./courses { Score, max_score }
import ./history { Choice, History, Round }

pub type Merits { request_keys: List<Int> }
  claim every at, key in @request_keys {
    every earlier in 0..at { @request_keys[earlier] < key }
  }

// A lower key ranks higher.
fn key_of(round: Round, score: Score) -> Int { round * (max_score + 1) - score }

pub fn Merits.new(histories: [History]) -> Merits {
  claim every history in histories {
    every choice in history.choices { result.cover(choice) }
  }

  var request_keys = List<Int>()
  for history in histories {
    for choice in history.choices {
      if choice.round > 0 and choice.score is some(score) {
        request_keys.push(key_of(choice.round, score))
      }
    }
  }

  request_keys.sort()
  request_keys.dedup()
  Merits { request_keys }
}

pub fn Merits.of(self, round: Round, score: Score) -> Merit {
  claim if is_listed(@request_keys, round, score) { @give(round, score, result) }

  if round == 0 { return score }
  key = key_of(round, score)
  -1 - @request_keys.partition_point(each => each < key)
}

spec fn is_listed(keys: [Int], round: Round, score: Score) -> Bool {
  round == 0 or keys.has(key_of(round, score))
}

pub spec fn Merits.cover(self, choice: Choice) -> Bool {
  if choice.score is some(score) { is_listed(@request_keys, choice.round, score) }
}

pub spec fn Merits.give(self, round: Round, score: Score, merit: Int) -> Bool {
  opaque

  if round == 0 { merit == score } else { @request_keys.get(-1 - merit) == key_of(round, score) }
}

pub proof fn Merits.go_by_round_and_score(
  self,
  round: Round,
  bid: Bid,
  other_round: Round,
  other: Bid,
) {
  require @give(round, bid.score, bid.merit), @give(other_round, other.score, other.merit)
  claim (bid.merit > other.merit)
    == (round < other_round or (round == other_round and bid.score > other.score))
}
