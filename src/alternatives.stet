// The rows of alternatives.csv: each applicant who has no offer, the courses that they're waiting
// for, and those that they qualify for and that still have a place.
//
// A loop over one applicant's courses would often be mispredicted. So the lists of codes are built
// for many applicants at once, with a space after each code, and then copied into the rows.
import masks
import ./admissions { Outcome }
import ./bids { BidList }
import ./labels { Labels }
import ./output { Code, Output, code_size, list_block, put_code, put_text }
import ./tiles { lanes }
import ./vacancies { Listing, Vacancies }

// The lists for one tile of applicants.
type Lists {
  labels: [Size; lanes + 1] = [0; lanes + 1],  // The last is the next tile's first.
  next_bid: Size = 0,
  is_unplaced: [Bool; lanes] = [false; lanes],
  wanted: [Listing; lanes] = [Listing {}; lanes],
  open: [Listing; lanes] = [Listing {}; lanes],
}

pub simd fn add_rows(
  outcome: Outcome,
  codes: [Code],
  vacancies: Vacancies,
  section: Size,
  edit rows: Output,
) {
  proved require vacancies.are_for(outcome, codes)

  labels = outcome.labels[section]
  bids = outcome.bids.sections[section]
  var lists = Lists {}, wanted = List<u8>(), open = vacancies.blank_text()
  for tile, eligibility in outcome.eligibility[section] {
    vacancies.prefetch(eligibility)
    tile_bids = lists.start_tile(labels, bids, min(lanes, labels.count - tile * lanes))
    wanted.grow_to(tile_bids * code_size + list_block, 0)
    lists.list_wanted(bids, tile_bids, codes, edit wanted)
    vacancies.list_open(outcome, codes, eligibility, lists.is_unplaced, edit lists.open, edit open)
    for half in 0..lanes by 64 {
      var unplaced = masks.bitmask_x64(k => lists.is_unplaced[half + k])
      while unplaced != 0 {
        lane = half + masks.first_set_bit(unplaced)
        unplaced = masks.clear_first_set_bit(unplaced)
        if not lists.add_plain_row(labels, lane, wanted, open, edit rows) {
          rows.add_row(row_of(outcome, section, tile * lanes + lane, lists.labels[lane]))
        }
      }
    }
  }
}

// Moves on to the next `count` applicants, and returns how many bids they have.
fn Lists.start_tile(edit self, labels: Labels, bids: BidList, count: Size) -> Size {
  var label = copy @labels[lanes]
  for lane in 0..count {
    labels.bytes.prefetch(label + 2048)
    @labels[lane] = label
    label = labels.after(label)
  }

  @labels[count..].fill(label)
  @is_unplaced = [true; lanes]
  @is_unplaced[count..].fill(false)
  bids.first_from(label) - @next_bid
}

// Also finds who has an offer.
simd fn Lists.list_wanted(edit self, bids: BidList, count: Size, codes: [Code], edit text: [u8]) {
  // These have an item for each applicant who has a bid, from 1 on.
  var bidders = [-1; lanes + 2], ends = [0; lanes + 2], awkward_counts = [0; lanes + 2]
  var offer_counts = [0; lanes + 2], bidder = 0, at = 0, awkward = 0, offers = 0
  for position in @next_bid..@next_bid + count {
    bid = bids.get(position)
    bidder += Int(bid.is_first)
    at = put_code(edit text, at, codes[bid.course], ' ')
    awkward += Int(not codes[bid.course].is_plain())
    offers += Int(bid.is_offer())
    (bidders[bidder], ends[bidder]) = (bid.applicant, at)
    (awkward_counts[bidder], offer_counts[bidder]) = (awkward, offers)
  }

  @next_bid += count
  var before = 0
  for lane in 0..lanes {
    after = before + Int(bidders[before + 1] == @labels[lane])
    @is_unplaced[lane] &= offer_counts[after] == offer_counts[before]
    @wanted[lane] = Listing {
      start: ends[before],
      end: ends[after],
      is_plain: awkward_counts[after] == awkward_counts[before],
    }

    before = after
  }
}

// Returns false, and adds nothing, if any cell isn't plain.
inline fn Lists.add_plain_row(
  self,
  labels: Labels,
  lane: Size,
  wanted: [u8],
  open: [u8],
  edit rows: Output,
) -> Bool {
  label = @labels[lane]
  if not (labels.is_plain(label) and @wanted[lane].is_plain and @open[lane].is_plain) {
    return false
  }

  rows.add_with(
    (edit room) => put_text(edit room, 0, labels.bytes, label + 2, labels.bytes[label + 1], ',')
  )
  rows.add_list(wanted, @wanted[lane].start, @wanted[lane].end, ',')
  rows.add_list(open, @open[lane].start, @open[lane].end, '\n')
  true
}

fn row_of(outcome: Outcome, section: Size, row: Size, label: Size) -> List<Text> {
  standing = outcome.standing_in(section, row, label)
  [
    outcome.labels[section].id(label).utf8_lossy(),
    outcome.labels[section].name(label).utf8_lossy(),
    standing.waiting_for
      .map(number => outcome.courses[outcome.bids.get(number).course].code[..])
      .join(" "),
    standing.alternatives.map(course => outcome.courses[course].code[..]).join(" "),
  ]
}
