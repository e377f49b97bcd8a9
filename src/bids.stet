// The choices that applicants qualify for, with their scores, packed into eight bytes each.
import parallel
import ./courses { Score, max_score }
import ./labels { Label }

pub data Bid {
  applicant: Label = 0,
  is_first: Bool = true,  // An applicant's bids are next to each other, with the favorite first.
  choice: u32 = 0,        // Its position among all their choices.
  course: u32 = 0,
  score: Score = 0,
  // Once the places are filled, the first course from this bid on that holds the applicant. It's
  // the number of courses if there's none.
  offer: u32 = 0,
}

// One section's bids. In an ordinary round each fits in a word. For one that doesn't, the word has
// its top bit set, and is a position in `large`.
pub type BidList { words: List<u64> = [], large: List<Bid> = [] }

const large_bit: u64 = 1 << 63

pub fn BidList.new() -> BidList { BidList {} }

pub inline fn BidList.size(self) -> Size { @words.size }

pub inline fn BidList.push(edit self, bid: Bid) { @words.push(@word_for(bid)) }

inline fn BidList.word_for(edit self, bid: Bid) -> u64 {
  if ((bid.course | bid.offer) >> 10)
        | (u32(bid.score) >> 17)
        | (bid.choice >> 5)
        | (bid.applicant >> 20)
      != 0 {
    return @add_large(bid)
  }

  u64(bid.course)
    | (u64(bid.choice) << 10)
    | (u64(bid.score) << 15)
    | (u64(bid.offer) << 32)
    | (u64(bid.applicant) << 42)
    | (u64(Int(bid.is_first)) << 62)
}

fn BidList.add_large(edit self, bid: Bid) -> u64 {
  @large.push(bid)
  large_bit | u64(@large.size - 1)
}

pub inline fn BidList.get(self, at: Size) -> Bid {
  word = @words[at]
  if word >= large_bit { return @large[Int(word - large_bit)] }

  Bid {
    course: u32(word & 0x3ff),
    choice: u32((word >> 10) & 0x1f),
    score: u32.wrap(word) >> 15,
    offer: u32((word >> 32) & 0x3ff),
    applicant: u32((word >> 42) & 0xf_ffff),
    is_first: word >> 62 == 1,
  }
}

// Every position is stored, and overwritten unless it's wanted, since a branch would often be
// mispredicted.
pub inline fn BidList.find_all(self, is_wanted: fn(Size, Bid) -> Bool) -> List<u32> {
  var found = List<u32>.filled(@size(), 0), count: Size = 0
  for at in 0..@size() {
    found[count] = u32(at)
    count += Int(is_wanted(at, @get(at)))
  }

  found.truncate(count)
  found
}

// Returns the position of the first bid of this applicant, or else of a later one.
pub fn BidList.first_from(self, applicant: Size) -> Size {
  var low: Size = 0, high = @size()
  while low < high {
    middle = (low + high) / 2
    if @get(middle).applicant < applicant { low = middle + 1 } else { high = middle }
  }

  low
}

fn BidList.note_offers(edit self, first_number: BidNumber, bars: [Candidate]) {
  no_offer = u32(bars.size)
  var offer = no_offer
  for at in reverse 0..@size() {
    bid = @get(at)
    offer =
      choose(candidate(first_number + u32(at), bid.score) < bars[bid.course], bid.course, offer)
    word = copy @words[at]
    if word >= large_bit {
      @large[Int(word - large_bit)].offer = offer
    } else if offer >> 10 != 0 {
      @words[at] = @add_large(Bid { ..@get(at), offer })
    } else {
      @words[at] = word | (u64(offer) << 32)
    }

    offer = choose(bid.is_first, no_offer, offer)
  }
}

// An `if` with no branch to mispredict.
inline fn choose(condition: Bool, yes: u32, no: u32) -> u32 {
  no ^ ((yes ^ no) & (0 -% u32(Int(condition))))
}

// Where a bid comes in the whole round. The numbers ascend through the file, with some gaps.
pub type BidNumber = u32

// Each section's numbers start at a multiple of this, so that a small table can find its section.
const page_size = 1024

pub type Bids {
  pub readonly sections: List<BidList>,
  pub readonly first_numbers: List<BidNumber>,
  page_sections: List<u32>,
} where (first_numbers, page_sections) == numbering(sections)

pub fn Bids.new(take sections: List<BidList>) -> Bids {
  (first_numbers, page_sections) = numbering(sections)
  Bids { sections, first_numbers, page_sections }
}

fn numbering(sections: [BidList]) -> (List<BidNumber>, List<u32>) {
  var first_numbers = List<BidNumber>(), page_sections = List<u32>()
  for at, section in sections {
    first_numbers.push(BidNumber(page_sections.size * page_size))
    page_sections.grow_by(section.size().ceil_div(page_size), u32(at))
  }

  (first_numbers, page_sections)
}

// Sets each bid's `offer`, which has to be 0, given the bar from which each course refuses
// candidates.
pub fn Bids.with_offers(take self, bars: [Candidate]) -> Bids {
  Bids { sections, first_numbers, .. } = take self
  var lists = sections
  lists.parallel_each((section, edit list) => list.note_offers(first_numbers[section], bars))
  Bids(lists)
}

pub fn Bids.name_courses_below(self, count: Size) -> Bool {
  not parallel.map(@sections, list => list.names_courses_below(count)).has(false)
}

fn BidList.names_courses_below(self, count: Size) -> Bool {
  for at in 0..@size() {
    if @get(at).course >= count { return false }
  }

  true
}

// Returns the bid's section, and its position there.
pub inline fn Bids.locate(self, number: BidNumber) -> (Size, Size) {
  section = @page_sections[number / page_size]
  (section, number - @first_numbers[section])
}

pub inline fn Bids.prefetch(self, number: BidNumber) {
  (section, at) = @locate(number)
  @sections[section].words.prefetch(at)
}

pub fn Bids.get(self, number: BidNumber) -> Bid {
  (section, at) = @locate(number)
  @sections[section].get(at)
}

// A bid as its course sees it, in one number. A lower number ranks higher, so a tie goes to the
// applicant who comes first in the file.
pub type Candidate = u64

pub inline fn candidate(number: BidNumber, score: Score) -> Candidate {
  (u64(max_score - score) << 32) | number
}

pub inline fn number_of(candidate: Candidate) -> BidNumber { u32.wrap(candidate) }

pub inline fn score_of(candidate: Candidate) -> Int { max_score - Int(candidate >> 32) }

test "a list gives back its bids, with each field at each size" {
  var list = BidList(), bids = List<Bid>()
  for bits in 0..31 {
    for number in [u32(1 << bits), u32((2 << bits) - 1)] {
      bids.extend([
        Bid { course: number },
        Bid { choice: number, is_first: false },
        Bid { score: number },
        Bid { offer: number },
        Bid { applicant: number, is_first: false },
      ])
    }
  }

  for bid in bids { list.push(bid) }
  expect List.filled_by(list.size(), at => list.get(at)) == bids
}

test "offers are noted however many courses there are" {
  count = each(3, 1023, 1024, 1025)
  var list = BidList(), bars = List<Candidate>.filled(count, 0)
  bars[count - 1] = u64.max_value()
  for bid in [Bid {}, Bid {}, Bid { course: u32(count - 1), is_first: false }] { list.push(bid) }
  bids = Bids([list]).with_offers(bars)
  expect [0, 1, 2].map(at => Int(bids.get(u32(at)).offer)) == [count, count - 1, count - 1]
}

test "a list gives back its bids" (bids: List<Bid>) {
  var list = BidList()
  for bid in bids { list.push(bid) }
  expect List.filled_by(list.size(), at => list.get(at)) == bids
}
