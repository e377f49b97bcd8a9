// The choices that applicants qualify for, with their scores, packed into eight bytes each.
import hint
import ./courses { Score, max_score }
import ./labels { Label }

pub data Bid {
  applicant: Label,
  is_first: Bool,  // An applicant's bids are next to each other, with the favorite first.
  choice: u32,     // Its position among all their choices.
  course: u32,
  score: Score,
}

// One section's bids. `lows` has the low bits of each field. `highs` has the rest, as far as the
// last bid that has any, so in an ordinary round it's empty.
pub type BidList { lows: List<u64> = [], highs: List<u64> = [] }

pub fn BidList.new() -> BidList { BidList {} }

pub inline fn BidList.size(self) -> Size { @lows.size }

pub inline fn BidList.push(edit self, bid: Bid) {
  (course, score, choice, applicant) =
    (u64(bid.course), u64(bid.score), u64(bid.choice), u64(bid.applicant))
  if (course | score) >> 16 != 0 or choice >> 8 != 0 or applicant >> 23 != 0 {
    hint.cold_path()
    @highs.grow_to(@lows.size, 0)
    @highs.push(
      (course >> 16) | (score >> 16 << 16) | (choice >> 8 << 31) | (applicant >> 23 << 55)
    )
  }

  @lows.push(
    (course & 0xffff)
      | ((score & 0xffff) << 16)
      | ((choice & 0xff) << 32)
      | ((applicant & 0x7f_ffff) << 40)
      | (u64(Int(bid.is_first)) << 63)
  )
}

pub inline fn BidList.get(self, at: Size) -> Bid {
  low = @lows[at]
  var bid = Bid {
    course: u32(low & 0xffff),
    score: Score((low >> 16) & 0xffff),
    choice: u32((low >> 32) & 0xff),
    applicant: u32((low >> 40) & 0x7f_ffff),
    is_first: low >> 63 == 1,
  }

  if at < @highs.size {
    hint.cold_path()
    high = @highs[at]
    bid.course |= u32(high & 0xffff) << 16
    bid.score |= Score(high & 0x7fff_0000)
    bid.choice |= u32((high >> 31) & 0xff_ffff) << 8
    bid.applicant |= u32(high >> 55) << 23
  }

  bid
}

// Where a bid comes in the whole round. The numbers ascend through the file, with some gaps.
pub type BidNumber = u32

// Each section's numbers start at a multiple of this, so that a small table can find its section.
const page_size = 1024

pub type Bids {
  pub readonly sections: List<BidList>,
  pub readonly first_numbers: List<BidNumber>,
  page_sections: List<u32>,
} where (first_numbers, page_sections) == numbering(sections)

pub fn Bids.new(take sections: List<BidList>) -> Bids {
  (first_numbers, page_sections) = numbering(sections)
  Bids { sections, first_numbers, page_sections }
}

fn numbering(sections: [BidList]) -> (List<BidNumber>, List<u32>) {
  var first_numbers = List<BidNumber>(), page_sections = List<u32>()
  for at, section in sections {
    first_numbers.push(BidNumber(page_sections.size * page_size))
    page_sections.grow_by(section.size().ceil_div(page_size), u32(at))
  }

  (first_numbers, page_sections)
}

// Returns the bid's section, and its position there.
pub inline fn Bids.locate(self, number: BidNumber) -> (Size, Size) {
  section = @page_sections[number / page_size]
  (section, number - @first_numbers[section])
}

pub fn Bids.get(self, number: BidNumber) -> Bid {
  (section, at) = @locate(number)
  @sections[section].get(at)
}

// A bid as its course sees it, in one number. A lower number ranks higher, so a tie goes to the
// applicant who comes first in the file.
pub type Candidate = u64

pub inline fn candidate(number: BidNumber, score: Score) -> Candidate {
  (u64(max_score - score) << 32) | number
}

pub inline fn number_of(candidate: Candidate) -> BidNumber { u32.wrap(candidate) }

pub inline fn score_of(candidate: Candidate) -> Int { max_score - Int(candidate >> 32) }

test "a list gives back its bids" (bids: List<Bid>) {
  var list = BidList()
  for bid in bids { list.push(bid) }
  expect List.filled_by(list.size(), at => list.get(at)) == bids
}
