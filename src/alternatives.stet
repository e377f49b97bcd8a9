// The rows of alternatives.csv: each applicant who has no offer, the courses that they're waiting
// for, and those that they qualify for and that still have a place.
//
// A loop over one applicant's courses would often be mispredicted. So the lists of codes are built
// for many applicants at once, with a space after each code, and then copied into the rows.
import masks
import ./admissions { Eligibility, Outcome }
import ./bids { BidList }
import ./labels { Labels }
import ./output { Code, Output, code_size, list_block, put_code, put_text }
import ./tiles { lanes }

// Where a list of codes is. It's no use unless they're all plain.
type Listing { start: Size = 0, end: Size = 0, is_plain: Bool = true }

// The lists for one tile of applicants.
type Lists {
  labels: [Size; lanes + 1] = [0; lanes + 1],  // The last is the next tile's first.
  next_bid: Size = 0,
  is_unplaced: [Bool; lanes] = [false; lanes],
  wanted: [Listing; lanes] = [Listing {}; lanes],
  open: [Listing; lanes] = [Listing {}; lanes],
}

// The codes of the vacant courses among some of four neighbors.
type Quartet { text: [u8; 4 * code_size] = [0; 4 * code_size], size: u8 = 0, is_plain: Bool = true }

// A group of eight courses, of which those in `flags` are vacant. `halves` has a quartet for each
// value of the low four bits, and of the high four.
type Group { number: Size, flags: u8, halves: [[Quartet; 16]; 2] = [[Quartet {}; 16]; 2] }

// `text_size` is enough for anyone's list.
pub type Vacancies { groups: List<Group> = [], text_size: Size = list_block }

pub fn Vacancies.new(outcome: Outcome, codes: [Code]) -> Vacancies {
  var found = Vacancies {}
  for course in 0..outcome.courses.size {
    if outcome.vacancies(course) == 0 { continue }
    if found.groups.last()?.number != course / 8 {
      found.groups.push(Group { number: course / 8, flags: 0 })
    }

    found.text_size += codes[course].size() + 1

    edit group = found.groups[found.groups.size - 1]
    group.flags |= 1 << (course % 8)
    for bits, edit quartet in group.halves[course % 8 / 4] {
      if (bits >> (course % 4)) & 1 == 0 { continue }
      quartet.size = u8(put_code(edit quartet.text, quartet.size, codes[course], ' '))
      quartet.is_plain &= codes[course].is_plain()
    }
  }

  found
}

pub simd fn add_rows(
  outcome: Outcome,
  codes: [Code],
  vacancies: Vacancies,
  section: Size,
  edit rows: Output,
) {
  labels = outcome.labels[section]
  bids = outcome.bids.sections[section]
  var lists = Lists {}, wanted = List<u8>(), open = List<u8>.filled(lanes * vacancies.text_size, 0)
  for tile, eligibility in outcome.eligibility[section] {
    for group in vacancies.groups {
      for half in 0..lanes by 64 { eligibility[group.number].prefetch(half) }
    }

    tile_bids = lists.start_tile(labels, bids, min(lanes, labels.count - tile * lanes))
    wanted.grow_to(tile_bids * code_size + list_block, 0)
    lists.list_wanted(bids, tile_bids, codes, edit wanted)
    lists.list_open(eligibility, vacancies, edit open)
    for half in 0..lanes by 64 {
      var unplaced = masks.bitmask_x64(k => lists.is_unplaced[half + k])
      while unplaced != 0 {
        lane = half + masks.first_set_bit(unplaced)
        unplaced = masks.clear_first_set_bit(unplaced)
        if not lists.add_plain_row(labels, lane, wanted, open, edit rows) {
          rows.add_row(row_of(outcome, section, tile * lanes + lane, lists.labels[lane]))
        }
      }
    }
  }
}

// Moves on to the next `count` applicants, and returns how many bids they have.
fn Lists.start_tile(edit self, labels: Labels, bids: BidList, count: Size) -> Size {
  var label = copy @labels[lanes]
  for lane in 0..count {
    labels.bytes.prefetch(label + 2048)
    @labels[lane] = label
    label = labels.after(label)
  }

  @labels[count..].fill(label)
  @is_unplaced = [true; lanes]
  @is_unplaced[count..].fill(false)
  bids.first_from(label) - @next_bid
}

// Also finds who has an offer.
simd fn Lists.list_wanted(edit self, bids: BidList, count: Size, codes: [Code], edit text: [u8]) {
  // These have an item for each applicant who has a bid, from 1 on.
  var bidders = [-1; lanes + 2], ends = [0; lanes + 2], awkward_counts = [0; lanes + 2]
  var offer_counts = [0; lanes + 2], bidder = 0, at = 0, awkward = 0, offers = 0
  for position in @next_bid..@next_bid + count {
    bid = bids.get(position)
    bidder += Int(bid.is_first)
    at = put_code(edit text, at, codes[bid.course], ' ')
    awkward += Int(not codes[bid.course].is_plain())
    offers += Int(bid.is_offer())
    (bidders[bidder], ends[bidder]) = (bid.applicant, at)
    (awkward_counts[bidder], offer_counts[bidder]) = (awkward, offers)
  }

  @next_bid += count
  var before = 0
  for lane in 0..lanes {
    after = before + Int(bidders[before + 1] == @labels[lane])
    @is_unplaced[lane] &= offer_counts[after] == offer_counts[before]
    @wanted[lane] = Listing {
      start: ends[before],
      end: ends[after],
      is_plain: awkward_counts[after] == awkward_counts[before],
    }

    before = after
  }
}

simd fn Lists.list_open(
  edit self,
  eligibility: Eligibility,
  vacancies: Vacancies,
  edit text: [u8],
) {
  for lane in 0..text.size / vacancies.text_size {
    @open[lane] = Listing { start: lane * vacancies.text_size, end: lane * vacancies.text_size }
  }

  for group in vacancies.groups {
    qualified = eligibility[group.number]
    for half in 0..lanes by 64 {
      var found =
        masks.bitmask_x64(k => (qualified[half + k] & group.flags != 0) & @is_unplaced[half + k])
      while found != 0 {
        lane = half + masks.first_set_bit(found)
        found = masks.clear_first_set_bit(found)
        flags = qualified[lane]
        var listing = copy @open[lane]
        listing.add(group.halves[0][flags % 16], edit text)
        listing.add(group.halves[1][flags / 16], edit text)
        @open[lane] = listing
      }
    }
  }
}

inline fn Listing.add(edit self, quartet: Quartet, edit text: [u8]) {
  text[@end..@end + 4 * code_size].copy_from(quartet.text)
  @end += quartet.size
  @is_plain &= quartet.is_plain
}

// Returns false, and adds nothing, if any cell isn't plain.
inline fn Lists.add_plain_row(
  self,
  labels: Labels,
  lane: Size,
  wanted: [u8],
  open: [u8],
  edit rows: Output,
) -> Bool {
  label = @labels[lane]
  if not (labels.is_plain(label) and @wanted[lane].is_plain and @open[lane].is_plain) {
    return false
  }

  rows.add_with(
    (edit room) => put_text(edit room, 0, labels.bytes, label + 2, labels.bytes[label + 1], ',')
  )
  rows.add_list(wanted, @wanted[lane].start, @wanted[lane].end, ',')
  rows.add_list(open, @open[lane].start, @open[lane].end, '\n')
  true
}

fn row_of(outcome: Outcome, section: Size, row: Size, label: Size) -> List<Text> {
  standing = outcome.standing_in(section, row, label)
  [
    outcome.labels[section].id(label).utf8_lossy(),
    outcome.labels[section].name(label).utf8_lossy(),
    standing.waiting_for
      .map(number => outcome.courses[outcome.bids.get(number).course].code[..])
      .join(" "),
    standing.alternatives.map(course => outcome.courses[course].code[..]).join(" "),
  ]
}
