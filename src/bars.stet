// What the courses' bars mean for each bid. These are the terms in which the placement is proved.
import ./bids { Bids, Candidate }

pub const no_bar: Candidate = u64.max_value()

// A course refuses the candidates from its bar on, which is to say those who rank lowest.
pub spec fn is_refused(bids: Bids, bars: [Candidate], number: Int) -> Bool {
  bids.candidate_of(number) >= (bars.get(bids.bid(number).course) else 0)
}

// Each of the applicant's earlier bids was refused.
pub spec fn is_tried(bids: Bids, bars: [Candidate], number: Int) -> Bool {
  decreases number

  not bids.follows(number)
    or (is_refused(bids, bars, number - 1) and is_tried(bids, bars, number - 1))
}

// It's the applicant's best bid that isn't refused.
pub spec fn is_held(bids: Bids, bars: [Candidate], number: Int) -> Bool {
  bids.has(number) and is_tried(bids, bars, number) and not is_refused(bids, bars, number)
}

// The same applicant's next bid that isn't refused, or -1 if there's none.
pub spec fn next_open(bids: Bids, bars: [Candidate], number: Int) -> Int {
  decreases (1 << 32) - number
  claim result == -1 or (result > number and bids.has(result))

  if not bids.follows(number + 1) { return -1 }
  if is_refused(bids, bars, number + 1) { next_open(bids, bars, number + 1) } else { number + 1 }
}

pub spec fn are_stricter(bars: [Candidate], earlier: [Candidate]) -> Bool {
  bars.size == earlier.size and every course, bar in bars { bar <= earlier[course] }
}

// When a bar falls, those whom it refuses take a while to move on. Meanwhile, this says which bids
// they have given up so far, by number.
pub spec data Progress { given_up: List<Bool> } where given_up.size == 1 << 32

pub spec fn Progress.has_given_up(self, number: Int) -> Bool { @given_up.get(number) else false }

// It's the applicant's best bid that they haven't given up.
pub spec fn Progress.is_at(self, bids: Bids, number: Int) -> Bool {
  bids.has(number)
    and not @has_given_up(number)
    and (not bids.follows(number) or @has_given_up(number - 1))
}

// Applicants give up their bids in order, and only those that are refused.
pub spec fn Progress.is_forced(self, bids: Bids, bars: [Candidate]) -> Bool {
  opaque

  every number, is_given_up in @given_up {
    if is_given_up {
      is_refused(bids, bars, number) and (not bids.follows(number) or @has_given_up(number - 1))
    }
  }
}

pub spec fn Progress.at_start(bids: Bids, bars: [Candidate]) -> Progress {
  opaque

  claim result.is_forced(bids, bars)
  claim every number in 0..1 << 32 {
    result.is_at(bids, number) == (bids.has(number) and not bids.follows(number))
  }

  Progress { given_up: range_list(0, 1 << 32).map(_ => false) }
}

// Everyone has moved on as far as these bars make them.
pub spec fn Progress.under(bids: Bids, bars: [Candidate]) -> Progress {
  opaque

  claim result.is_forced(bids, bars)
  claim every number in 0..1 << 32 { result.is_at(bids, number) == is_held(bids, bars, number) }

  Progress {
    given_up: range_list(0, 1 << 32)
      .map(number => is_tried(bids, bars, number) and is_refused(bids, bars, number)),
  }
}

// Everyone who is at a refused bid gives it up.
pub spec fn Progress.step(self, bids: Bids, bars: [Candidate]) -> Progress {
  opaque

  require @is_forced(bids, bars)
  claim result.is_forced(bids, bars)
  claim every number in 0..1 << 32 {
    Int(result.is_at(bids, number))
      == Int(@is_at(bids, number) and not is_refused(bids, bars, number)) + Int(
        bids.follows(number) and @is_at(bids, number - 1) and is_refused(bids, bars, number - 1)
      )
  }

  Progress {
    given_up: range_list(0, 1 << 32).map(number => {
      @has_given_up(number) or (@is_at(bids, number) and is_refused(bids, bars, number))
    }),
  }
}

// One applicant gives up this bid, and any refused ones that come straight after it.
pub spec fn Progress.move_on(self, bids: Bids, bars: [Candidate], number: Int) -> Progress {
  opaque

  require 0 <= number < 1 << 32
  decreases (1 << 32) - number

  after = Progress { given_up: @given_up.with_item_at(number, true) }
  if bids.follows(number + 1) and is_refused(bids, bars, number + 1) {
    after.move_on(bids, bars, number + 1)
  } else {
    after
  }
}

// It does no harm to go by bars that have fallen since they were `seen`.
pub proof fn Progress.moves_one(
  self,
  bids: Bids,
  bars: [Candidate],
  seen: [Candidate],
  number: Int,
) {
  require @is_forced(bids, bars), are_stricter(bars, seen)
  require @is_at(bids, number), is_refused(bids, bars, number)
  decreases (1 << 32) - number

  spec after = @move_on(bids, seen, number)
  claim after.is_forced(bids, bars)
  claim every other in 0..1 << 32 {
    Int(after.is_at(bids, other)) + Int(other == number)
      == Int(@is_at(bids, other)) + Int(other == next_open(bids, seen, number))
  }

  step = Progress { given_up: @given_up.with_item_at(number, true) }
  if bids.follows(number + 1) and is_refused(bids, seen, number + 1) {
    step.moves_one(bids, bars, seen, number + 1)
  }
}

// Once nobody in a section is at a refused bid, the bars alone say where they all are.
pub proof fn Progress.settles(self, bids: Bids, bars: [Candidate], number: Int) {
  require @is_forced(bids, bars)
  require every other in 0..1 << 32 {
    if bids.section_of(other) == bids.section_of(number) and @is_at(bids, other) {
      not is_refused(bids, bars, other)
    }
  }

  decreases number
  claim is_tried(bids, bars, number) == (not bids.follows(number) or @has_given_up(number - 1))
  claim @is_at(bids, number) == is_held(bids, bars, number)

  if bids.follows(number) { @settles(bids, bars, number - 1) }
}

pub proof fn stays_tried(bids: Bids, bars: [Candidate], earlier: [Candidate], number: Int) {
  require are_stricter(bars, earlier)
  decreases number
  claim if is_tried(bids, earlier, number) { is_tried(bids, bars, number) }

  if bids.follows(number) { stays_tried(bids, bars, earlier, number - 1) }
}

pub proof fn Progress.has_tried(self, bids: Bids, bars: [Candidate], number: Int) {
  require @is_forced(bids, bars), not bids.follows(number) or @has_given_up(number - 1)
  decreases number
  claim is_tried(bids, bars, number)

  if bids.follows(number) { @has_tried(bids, bars, number - 1) }
}
