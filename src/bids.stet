// The choices that applicants qualify for, with their scores, packed into eight bytes each.
import parallel
import ./courses { Score, max_score }
import ./labels { Label }

// What a course ranks a bid by. An original choice's merit is its score, and a request's is
// negative, since it ranks below them all.
pub type Merit = Int where -max_score <= it <= max_score

pub data Bid {
  applicant: Label = 0,
  is_first: Bool = true,  // An applicant's bids are next to each other, with the favorite first.
  is_accepted: Bool = false,
  choice: u32 = 0,  // Its position among all their choices.
  course: u32 = 0,
  score: Score = 0,
  merit: Merit = 0,
  // Once the places are filled, the first course from this bid on that holds the applicant. It's
  // the number of courses if there's none.
  offer: u32 = 0,
}

pub inline fn Bid.is_offer(self) -> Bool { @offer == @course }

pub fn Bid.is_request(self) -> Bool { @merit < 0 }

// Each applicant's bids are together, in the order of their labels, and they have just one merit
// for a course.
pub spec fn are_grouped(bids: [Bid]) -> Bool {
  opaque

  (every at, bid in bids {
    bid.is_first == (at == 0 or bids[at - 1].applicant != bid.applicant)
  })
    and every at, bid in bids {
      every earlier in 0..at {
        other = bids[earlier]
        other.applicant <= bid.applicant
          and if other.applicant == bid.applicant and other.course == bid.course {
            other.merit == bid.merit
          }
      }
    }
}

// One section's bids. Nearly every bid fits in a word. For one that doesn't, the word has its top
// bit set, and is a position in `large`.
pub type BidList {
  words: List<u64> = [],
  large: List<Bid> = [],
  pub readonly items: ProofOnly<List<Bid>> = proof_only([]),  // The bids as they went in.
}
  claim @items.size == @words.size
  claim every at, word in @words { unpacked(word, @large) == @items[at] }
  // No two words share a large bid, so it can be edited in place.
  claim every at, word in @words {
    every earlier in 0..at { word < large_bit or @words[earlier] != word }
  }

const large_bit: u64 = 1 << 63

spec fn unpacked(word: u64, large: [Bid]) -> Bid? {
  if word >= large_bit { large.get(Int(word - large_bit)) } else { small_bid(word) }
}

pub fn BidList.new() -> BidList {
  claim result.items.is_empty()

  BidList {}
}

pub inline fn BidList.size(self) -> Size {
  claim result == @items.size

  @words.size
}

pub inline fn BidList.push(edit self, bid: Bid) {
  claim @items == old @items + [bid]

  @words.push(word_for(bid, edit @large))
  @items = proof_only(@items + [bid])
}

inline fn word_for(bid: Bid, edit large: List<Bid>) -> u64 {
  claim if result < large_bit {
    small_bid(result) == bid and large == old large
  } else {
    result == large_bit + old large.size and large == old large + [bid]
  }

  if ((bid.course | bid.offer) >> 10)
          | (u32(bid.score) >> 17)
          | (bid.choice >> 5)
          | (bid.applicant >> 20)
        != 0
      or bid.merit != bid.score
      or bid.is_accepted {
    return add_large(bid, edit large)
  }

  u64(bid.course)
    | (u64(bid.choice) << 10)
    | (u64(bid.score) << 15)
    | (u64(bid.offer) << 32)
    | (u64(bid.applicant) << 42)
    | (u64(Int(bid.is_first)) << 62)
}

fn add_large(bid: Bid, edit large: List<Bid>) -> u64 {
  claim result == large_bit + old large.size and large == old large + [bid]

  large.push(bid)
  large_bit | u64(large.size - 1)
}

pub inline fn BidList.get(self, at: Size) -> Bid {
  claim at < @items.size and result == @items[at]

  word = @words[at]
  if word >= large_bit { @large[Int(word - large_bit)] } else { small_bid(word) }
}

inline fn small_bid(word: u64) -> Bid {
  Bid {
    course: u32(word & 0x3ff),
    choice: u32((word >> 10) & 0x1f),
    score: u32.wrap(word) >> 15,
    merit: u32.wrap(word) >> 15,
    offer: u32((word >> 32) & 0x3ff),
    applicant: u32((word >> 42) & 0xf_ffff),
    is_first: word >> 62 == 1,
  }
}

// Returns the position of each applicant's first bid. Every position is stored, and overwritten
// unless it's wanted, since a branch would often be mispredicted.
pub fn BidList.firsts(self) -> List<u32> {
  claim every at: u32 {
    result.count_of(at) == Int(at < @items.size and (at == 0 or @items[at].is_first))
  }

  var found = List<u32>.filled(@size(), 0), count: Size = 0
  for at in 0..@size() {
    invariant every each: u32 {
      found[..count].count_of(each) == Int(each < at and (each == 0 or @items[each].is_first))
    }

    found[count] = u32(at)
    count += Int(@get(at).is_first | (at == 0))
  }

  found[..count]
}

// Returns the position of the first bid of this applicant, or else of a later one.
pub fn BidList.first_from(self, applicant: Size) -> Size {
  claim result <= @items.size
  claim if are_grouped(@items) {
    every at, bid in @items { (at < result) == (bid.applicant < applicant) }
  }

  var low: Size = 0, high = @size()
  while low < high {
    invariant high == @items.size or @items[high].applicant >= applicant

    middle = (low + high) / 2
    if @get(middle).applicant < applicant { low = middle + 1 } else { high = middle }
  }

  low
}

// The first course from this bid on that doesn't refuse the applicant, or else the number of
// courses.
pub spec fn first_offer(bids: [Bid], first_number: BidNumber, bars: [Candidate], at: Int) -> Int {
  require 0 <= at < bids.size
  decreases bids.size - at

  bid = bids[at]
  if candidate(BidNumber.of(first_number + at) else 0, bid.merit) < (bars.get(bid.course) else 0) {
    return bid.course
  }

  if at + 1 < bids.size and not bids[at + 1].is_first {
    first_offer(bids, first_number, bars, at + 1)
  } else {
    bars.size
  }
}

pub spec fn differ_only_in_offers(bids: [Bid], others: [Bid]) -> Bool {
  bids.size == others.size
    and every at, bid in bids { bid == Bid { ..others[at], offer: bid.offer } }
}

spec fn have_offers(
  bids: [Bid],
  before: [Bid],
  first_number: BidNumber,
  bars: [Candidate],
) -> Bool {
  differ_only_in_offers(bids, before)
    and every at, bid in bids { bid.offer == first_offer(before, first_number, bars, at) }
}

fn BidList.note_offers(edit self, first_number: BidNumber, bars: [Candidate]) {
  claim have_offers(@items, old @items, first_number, bars)

  no_offer = u32(bars.size)
  var offer = no_offer
  spec before = @items
  for at in reverse 0..@size() {
    invariant differ_only_in_offers(@items, before)
    invariant every done in at..before.size {
      @items[done].offer == first_offer(before, first_number, bars, done)
    }

    invariant offer
      == if at < before.size and not before[at].is_first { @items[at].offer } else { no_offer }

    bid = @get(at)
    offer =
      choose(candidate(first_number + u32(at), bid.merit) < bars[bid.course], bid.course, offer)
    @set_offer(at, offer)
    offer = choose(bid.is_first, no_offer, offer)
  }
}

inline fn BidList.set_offer(edit self, at: Size, offer: u32) {
  claim at < @items.size and @items.size == old @items.size
  claim @items == (old @items).with_item_at(at, Bid { ..(old @items)[at], offer })

  word = copy @words[at]
  if word >= large_bit {
    @large[Int(word - large_bit)].offer = offer
  } else if offer >> 10 != 0 {
    @words[at] = add_large(Bid { ..small_bid(word), offer }, edit @large)
  } else {
    @words[at] = with_offer(word, offer)
  }

  @items = proof_only(@items.with_item_at(at, Bid { ..@items[at], offer }))
}

inline fn with_offer(word: u64, offer: u32) -> u64 {
  proved require word < large_bit and offer < 1024
  claim result < large_bit and small_bid(result) == Bid { ..small_bid(word), offer }

  (word & ~(u64(0x3ff) << 32)) | (u64(offer) << 32)
}

// An `if` with no branch to mispredict.
inline fn choose(condition: Bool, yes: u32, no: u32) -> u32 {
  claim result == if condition { yes } else { no }

  no ^ ((yes ^ no) & (0 -% u32(Int(condition))))
}

// Where a bid comes among everyone's. The numbers ascend through the file, with some gaps.
pub type BidNumber = u32

// Each section's numbers start at a multiple of this, so that a small table can find its section.
const page_size = 1024

pub type Bids {
  pub readonly sections: List<BidList>,
  pub readonly first_numbers: List<BidNumber>,
  page_sections: List<u32>,
}
  claim @first_numbers.size == @sections.size
  claim is_numbering(sizes_of(@sections), @first_numbers, @page_sections)

spec fn sizes_of(sections: [BidList]) -> List<Int> { sections.map(list => list.items.size) }

// Each section's numbers fit in 32 bits, come after those of the sections before it, and are on
// pages that lead back to it.
spec fn is_numbering(sizes: [Int], first_numbers: [BidNumber], page_sections: [u32]) -> Bool {
  opaque

  first_numbers.size == sizes.size
    and (every section, first in first_numbers {
      first + sizes[section] <= page_sections.size * page_size <= BidNumber.max_value()
        and (every earlier in 0..section { first_numbers[earlier] + sizes[earlier] <= first })
        and (every number in Int(first)..first + sizes[section] {
          page_sections[number / page_size] == section
        })
    })
}

pub fn Bids.new(take sections: List<BidList>) -> Bids {
  claim identical(result.sections, sections)

  var first_numbers = List<BidNumber>(), page_sections = List<u32>(), next: BidNumber = 0
  for at, section in sections {
    invariant next == page_sections.size * page_size and first_numbers.size == at

    first_numbers.push(next)
    page_sections.grow_by(section.size().ceil_div(page_size), u32(at))
    next = BidNumber(page_sections.size * page_size)
  }

  Bids { sections, first_numbers, page_sections }
}

// Claims speak of bids by their numbers. A number in a gap has no bid.
pub spec fn Bids.has(self, number: Int) -> Bool {
  opaque

  claim if result {
    0 <= number < BidNumber.max_value() and 0 <= @section_of(number) < @sections.size
  }

  0 <= @section_of(number) < @sections.size
    and 0 <= @position_of(number) < @sections[@section_of(number)].items.size
}

pub spec fn Bids.bid(self, number: Int) -> Bid {
  opaque

  if @has(number) { @sections[@section_of(number)].items[@position_of(number)] } else { Bid {} }
}

pub spec fn Bids.is_by(self, number: Int, section: Int, applicant: Int) -> Bool {
  @has(number) and @section_of(number) == section and @bid(number).applicant == applicant
}

pub spec fn Bids.have_one_applicant(self, a: Int, b: Int) -> Bool {
  @has(a)
    and @has(b)
    and @section_of(a) == @section_of(b)
    and @bid(a).applicant == @bid(b).applicant
}

// The bid before this one is the same applicant's.
pub spec fn Bids.follows(self, number: Int) -> Bool {
  opaque

  claim if result {
    @has(number) and @has(number - 1) and @section_of(number - 1) == @section_of(number)
  }

  @has(number) and @position_of(number) > 0 and not @bid(number).is_first
}

pub spec fn Bids.candidate_of(self, number: Int) -> Candidate {
  opaque

  claim result < Candidate.max_value()
  claim if @has(number) { number_of(result) == number }

  candidate(BidNumber.of(number) else 0, @bid(number).merit)
}

// This candidate stands for a bid for this course, and has that bid's merit.
pub spec fn Bids.is_for(self, candidate: Candidate, course: Int) -> Bool {
  number = number_of(candidate)
  @has(number) and @candidate_of(number) == candidate and @bid(number).course == course
}

pub spec fn Bids.section_of(self, number: Int) -> Int {
  opaque

  @page_sections.get(number / page_size) else 0
}

pub spec fn Bids.position_of(self, number: Int) -> Int {
  number - (@first_numbers.get(@section_of(number)) else 0)
}

// Every bid has a number of its own. This is -1 if there's no such bid.
pub spec fn Bids.number_at(self, section: Int, at: Int) -> Int {
  opaque

  claim if @sections.get(section) is some(list) and list.items.get(at) is some(bid) {
    result == @first_numbers[section] + at
      and @has(result)
      and @section_of(result) == section
      and @bid(result) == bid
      and @follows(result) == (at > 0 and not bid.is_first)
      and @candidate_of(result) == candidate(BidNumber(result), bid.merit)
  } else {
    result == -1
  }

  if @sections.get(section) is some(list) and 0 <= at < list.items.size {
    @first_numbers[section] + at
  } else {
    -1
  }
}

pub proof fn Bids.finds(self, number: Int) {
  claim if @has(number) {
    0 <= @position_of(number) <= number
      and @number_at(@section_of(number), @position_of(number)) == number
  }
}

// The lower number, which wins a tie, is the one that's earlier in the file.
pub proof fn Bids.numbers_ascend(self, a: Int, b: Int) {
  require @has(a), @has(b)
  claim (a < b) == ((@section_of(a), @position_of(a)) < (@section_of(b), @position_of(b)))
}

// Sets each bid's `offer`, given the bar from which each course refuses candidates.
pub fn Bids.with_offers(take self, bars: [Candidate]) -> Bids {
  claim result.differ_only_in_offers(self)
  claim every section, list in @sections {
    have_offers(result.sections[section].items, list.items, @first_numbers[section], bars)
  }

  Bids { sections, first_numbers, page_sections } = take self
  var lists = sections
  lists.parallel_each((section, edit list) => list.note_offers(first_numbers[section], bars))
  Bids { sections: lists, first_numbers, page_sections }
}

pub spec fn Bids.differ_only_in_offers(self, other: Bids) -> Bool {
  opaque

  claim if result { @sections.size == other.sections.size }

  @first_numbers == other.first_numbers
    and @page_sections == other.page_sections
    and every section, list in @sections {
      differ_only_in_offers(list.items, other.sections[section].items)
    }
}

pub proof fn Bids.match_apart_from_offers(self, other: Bids, number: Int) {
  require @differ_only_in_offers(other)
  claim @has(number) == other.has(number) and @follows(number) == other.follows(number)
  claim @bid(number).course == other.bid(number).course
    and @candidate_of(number) == other.candidate_of(number)
}

pub spec fn Bids.are_for_courses_below(self, count: Int) -> Bool {
  every number in 0..1 << 32 {
    if @has(number) { @bid(number).course < count }
  }
}

pub fn Bids.name_courses_below(self, count: Size) -> Bool {
  claim if result { @are_for_courses_below(count) }
  claim result == every list in @sections {
    every bid in list.items { bid.course < count }
  }

  not parallel.map(@sections, list => list.names_courses_below(count)).has(false)
}

fn BidList.names_courses_below(self, count: Size) -> Bool {
  claim result == every bid in @items { bid.course < count }

  for at in 0..@size() {
    if @get(at).course >= count { return false }
  }

  true
}

// Returns the bid's section, and its position there.
pub inline fn Bids.locate(self, number: BidNumber) -> (Size, Size) {
  claim result.0 == @section_of(number) and result.1 == @position_of(number)

  section = @page_sections[number / page_size]
  (section, number - @first_numbers[section])
}

pub inline fn Bids.prefetch(self, number: BidNumber) {
  (section, at) = @locate(number)
  @sections[section].words.prefetch(at)
}

pub fn Bids.get(self, number: BidNumber) -> Bid {
  claim @has(number) and result == @bid(number)

  (section, at) = @locate(number)
  @sections[section].get(at)
}

// A bid as its course sees it, in one number. A lower number ranks higher, so a tie goes to the
// applicant who comes first in the file.
pub type Candidate = u64

pub inline fn candidate(number: BidNumber, merit: Merit) -> Candidate {
  claim result == (max_score - merit) * (1 << 32) + number

  (u64(max_score - merit) << 32) | number
}

pub inline fn number_of(candidate: Candidate) -> BidNumber {
  claim result == candidate % (1 << 32)

  u32.wrap(candidate)
}

pub inline fn merit_of(candidate: Candidate) -> Int { max_score - Int(candidate >> 32) }

test "a list gives back its bids, with each field at each size" {
  var list = BidList(), bids = List<Bid>()
  for bits in 0..31 {
    for number in [u32(1 << bits), u32((2 << bits) - 1)] {
      bids.extend([
        Bid { course: number },
        Bid { choice: number, is_first: false },
        Bid { score: number, merit: number },
        Bid { score: 1, merit: -Int(number) },
        Bid { offer: number },
        Bid { offer: number, is_accepted: true },
        Bid { applicant: number, is_first: false },
      ])
    }
  }

  for bid in bids { list.push(bid) }
  expect List.filled_by(list.size(), at => list.get(at)) == bids
}

test "offers are noted however many courses there are" {
  count = each(3, 1023, 1024, 1025)
  var list = BidList(), bars = List<Candidate>.filled(count, 0)
  bars[count - 1] = u64.max_value()
  for bid in [Bid {}, Bid {}, Bid { course: u32(count - 1), is_first: false }] { list.push(bid) }
  bids = Bids([list]).with_offers(bars)
  expect [0, 1, 2].map(at => Int(bids.get(u32(at)).offer)) == [count, count - 1, count - 1]
}

test "a list gives back its bids" (bids: List<Bid>) {
  var list = BidList()
  for bid in bids { list.push(bid) }
  expect List.filled_by(list.size(), at => list.get(at)) == bids
}
