// Puts a choice's round and score into the one number that a course ranks by.
//
// A score can take all but one of that number's bits, which leaves no room for the round. So the
// requests that were actually made are numbered instead, from -1 down.
import ./bids { Merit }
import ./courses { Score, max_score }
import ./history { History, Round }

pub type Merits { request_keys: List<Int> }

// A lower key ranks higher.
fn key_of(round: Round, score: Score) -> Int { round * (max_score + 1) - score }

pub fn Merits.new(histories: [History]) -> Merits {
  var request_keys = List<Int>()
  for history in histories {
    for choice in history.choices {
      if choice.round > 0 and choice.score is some(score) {
        request_keys.push(key_of(choice.round, score))
      }
    }
  }

  request_keys.sort()
  request_keys.dedup()
  Merits { request_keys }
}

pub fn Merits.of(self, round: Round, score: Score) -> Merit {
  if round == 0 { return score }
  key = key_of(round, score)
  -1 - @request_keys.partition_point(each => each < key)
}
