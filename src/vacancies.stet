// Lists the codes of the courses that are still open to each unplaced applicant in a tile, four
// courses at a time, with a space after each code.
part proofs/vacancies

import masks
import ./admissions { Eligibility, Outcome }
import ./output { Code, code_size, list_block, put_code }
import ./tiles { Lane, has_bit, has_mark, lanes }

// Where a list of codes is. It's no use unless they're all bare.
pub data Listing { start: Size = 0, end: Size = 0, is_bare: Bool = true }

// What a list of codes should be.
spec data Spelling { text: List<u8> = [], is_bare: Bool = true }

spec fn Spelling.then(self, next: Spelling) -> Spelling {
  Spelling { text: @text + next.text, is_bare: @is_bare and next.is_bare }
}

spec fn spelling_of(codes: [Code], listed: [Int]) -> Spelling {
  course = listed.last() else return Spelling {}
  earlier = spelling_of(codes, listed[..listed.size - 1])
  code = codes.get(course) else return Spelling { ..earlier, is_bare: false }
  earlier.then(Spelling { text: code.text() + [' '], is_bare: code.is_bare() })
}

spec fn Listing.shows(self, text: [u8], expected: Spelling) -> Bool {
  @start <= @end <= text.size
    and text[@start..@end] == expected.text
    and @is_bare == expected.is_bare
}

// The codes of the vacant courses among some of four neighbors.
type Quartet {
  text: [u8; 4 * code_size] = [0; 4 * code_size],
  size: u8 where it <= 4 * code_size = 0,
  is_bare: Bool = true,
}

// A group of eight courses, of which those in `flags` are vacant. `halves` has a quartet for each
// value of the low four bits, and of the high four.
type Group { number: Size, flags: u8, halves: [[Quartet; 16]; 2] }

// `text_size` is enough for anyone's list.
pub type Vacancies { groups: List<Group> = [], text_size: Size = list_block }

pub spec fn Vacancies.are_for(self, outcome: Outcome, codes: [Code]) -> Bool {
  opaque

  @cover(outcome, codes, outcome.courses.size.ceil_div(8))
}

pub fn Vacancies.new(outcome: Outcome, codes: [Code]) -> Vacancies {
  claim result.are_for(outcome, codes)

  var found = Vacancies {}
  for number in 0..outcome.courses.size.ceil_div(8) {
    invariant found.cover(outcome, codes, number)

    flags = vacant_in(outcome, number)
    if flags == 0 { continue }
    halves = [
      quartets_from(outcome, codes, 8 * number),
      quartets_from(outcome, codes, 8 * number + 4),
    ]
    found.groups.push(Group { number, flags, halves })
    found.text_size += Int(halves[0][15].size) + halves[1][15].size
  }

  found
}

fn vacant_in(outcome: Outcome, number: Size) -> u8 {
  claim every bit in 0..8 { has_bit(result, bit) == outcome.is_vacant(8 * number + bit) }

  var flags: u8 = 0
  for bit in 0..8 {
    invariant every other in 0..8 {
      has_bit(flags, other) == (other < bit and outcome.is_vacant(8 * number + other))
    }

    if has_a_place(outcome, 8 * number + bit) { flags |= 1 << bit }
  }

  flags
}

inline fn has_a_place(outcome: Outcome, course: Size) -> Bool {
  claim result == outcome.is_vacant(course)

  course < outcome.courses.size and outcome.vacancies(course) > 0
}

fn quartets_from(outcome: Outcome, codes: [Code], first: Size) -> [Quartet; 16] {
  claim are_quartets(result, outcome, codes, first)

  var quartets = [Quartet {}; 16]
  for bits in 0..16 { quartets[bits] = quartet_of(outcome, codes, first, u8(bits)) }

  quartets
}

fn quartet_of(outcome: Outcome, codes: [Code], first: Size, bits: u8) -> Quartet {
  claim result.shows(spelling_of(codes, picked(outcome, first, bits, 4)))

  var quartet = Quartet {}
  for bit in 0..4 {
    invariant quartet.shows(spelling_of(codes, picked(outcome, first, bits, bit)))

    if (bits >> bit) & 1 == 0 or not has_a_place(outcome, first + bit) { continue }
    quartet.size = u8(put_code(edit quartet.text, quartet.size, codes[first + bit], ' '))
    quartet.is_bare &= codes[first + bit].is_bare()
  }

  quartet
}

// Returns room for a tile's lists.
pub fn Vacancies.blank_text(self) -> List<u8> { List.filled(lanes * @text_size, 0) }

pub inline fn Vacancies.prefetch(self, tile: Eligibility) {
  for group in @groups {
    for half in 0..lanes by 64 { tile[group.number].prefetch(half) }
  }
}

pub simd fn Vacancies.list_open(
  self,
  _outcome: Outcome,
  _codes: [Code],
  tile: Eligibility,
  is_unplaced: [Bool; lanes],
  edit open: [Listing; lanes],
  edit text: [u8],
) {
  require text.size == lanes * @text_size
  proved require @are_for(_outcome, _codes)

  // Each unplaced applicant's list has every course that they qualify for and that still has a
  // place, in order, and no other.
  claim every lane: Lane {
    if is_unplaced[lane] {
      open[lane].shows(
        text,
        spelling_of(_codes, _outcome.open_to(tile, lane, 0, _outcome.courses.size)),
      )
    }
  }

  for lane in 0..lanes {
    open[lane] = Listing { start: lane * @text_size, end: lane * @text_size }
  }

  for done, group in @groups {
    proof @have_room(_outcome, _codes, tile, done + 1)
    group.add_to_lists(
      tile,
      is_unplaced,
      edit open,
      edit text,
      @text_size,
      proof_only(@groups[..done]),
    )
  }

  prove every lane: Lane {
    spelled_by(@groups, tile, lane)
      == spelling_of(_codes, _outcome.open_to(tile, lane, 0, _outcome.courses.size))
  } by {
    @spell_open_courses(_outcome, _codes, tile, lane)
  }
}

inline fn Group.add_to_lists(
  self,
  tile: Eligibility,
  is_unplaced: [Bool; lanes],
  edit open: [Listing; lanes],
  edit text: [u8],
  _text_size: Size,
  earlier: ProofOnly<List<Group>>,
) {
  proved require are_listed(open, text, _text_size, is_unplaced, earlier, tile)
    and fit(earlier + [self], tile, _text_size)
  claim are_listed(open, text, _text_size, is_unplaced, earlier + [self], tile)

  spec later = earlier + [self]
  qualified = tile[@number]
  prove every lane: Lane {
    spelled_by(later, tile, lane)
      == spelled_by(earlier, tile, lane).then(@spelling(qualified[lane]))
  }

  for half in 0..2 {
    invariant every lane: Lane {
      is_listed(
        open[lane],
        text,
        _text_size,
        lane,
        is_unplaced[lane],
        if lane < 64 * half {
          spelled_by(later, tile, lane)
        } else {
          spelled_by(earlier, tile, lane)
        },
      )
    }

    first = 64 * half
    var found =
      masks.bitmask_x64(k => (qualified[first + k] & @flags != 0) & is_unplaced[first + k])
    while found != 0 {
      invariant every lane: Lane {
        if is_in(found, lane - first) { qualified[lane] & @flags != 0 and is_unplaced[lane] }
      }

      invariant every lane: Lane {
        is_due = lane >= first + 64 or is_in(found, lane - first)
        is_listed(
          open[lane],
          text,
          _text_size,
          lane,
          is_unplaced[lane],
          if is_due { spelled_by(earlier, tile, lane) } else { spelled_by(later, tile, lane) },
        )
      }

      own = first + take_first(edit found)
      flags = qualified[own]
      var listing = copy open[own]
      listing.add(@halves[0][flags % 16], edit text)
      listing.add(@halves[1][flags / 16], edit text)
      prove is_listed(listing, text, _text_size, own, true, spelled_by(later, tile, own))
      open[own] = listing
    }
  }
}

// Clears the lowest bit that's set, and returns its position.
inline fn take_first(edit mask: u64) -> Int {
  proved require mask != 0
  claim 0 <= result < 64 and is_in(old mask, result)
  claim every bit: Int { is_in(mask, bit) == (is_in(old mask, bit) and bit != result) }

  first = masks.first_set_bit(mask)
  mask = masks.clear_first_set_bit(mask)
  first
}

inline fn Listing.add(edit self, quartet: Quartet, edit text: [u8]) {
  claim self == Listing {
    start: old @start,
    end: old @end + quartet.size,
    is_bare: old @is_bare and quartet.is_bare,
  }

  claim old @end + list_block <= text.size
  claim text == (old text)[..old @end] + quartet.text + (old text)[old @end + list_block..]

  text[@end..@end + 4 * code_size].copy_from(quartet.text)
  @end += quartet.size
  @is_bare &= quartet.is_bare
}
