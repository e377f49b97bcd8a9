// The rows of alternatives.csv: each applicant who has no offer and hasn't withdrawn, the courses
// that they're waiting for, and those that they qualify for and that still have a place.
//
// A loop over one applicant's courses would often be mispredicted. So the lists of codes are built
// for many applicants at once, with a space after each code, and then copied into the rows.
part proofs/alternatives

import masks
import ./admissions { Outcome }
import ./bids { Bid, BidList, are_grouped }
import ./labels { Labels }
import ./output { Code, Output, code_size, list_block, put_code, put_id_and_name }
import ./tiles { Lane, lanes }
import ./vacancies { Listing, Vacancies }

// The lists for one tile of applicants.
type Lists {
  labels: [Size; lanes + 1] = [0; lanes + 1],  // The last is the next tile's first.
  next_bid: Size = 0,
  is_unplaced: [Bool; lanes] = [false; lanes],
  wanted: [Listing; lanes] = [Listing {}; lanes],
  open: [Listing; lanes] = [Listing {}; lanes],
}

pub simd fn add_rows(
  outcome: Outcome,
  codes: [Code],
  vacancies: Vacancies,
  section: Size,
  edit rows: Output,
) {
  proved require vacancies.are_for(outcome, codes)

  labels = outcome.labels[section]
  bids = outcome.bids.sections[section]
  withdrawn_rows = outcome.withdrawn_rows[section]
  var lists = Lists {}, wanted = List<u8>(), open = vacancies.blank_text()
  for tile, eligibility in outcome.eligibility[section] {
    vacancies.prefetch(eligibility)
    lists.next_tile(tile * lanes, labels, bids, withdrawn_rows, codes, edit wanted)
    vacancies.list_open(outcome, codes, eligibility, lists.is_unplaced, edit lists.open, edit open)
    for half in 0..lanes by 64 {
      var unplaced = masks.bitmask_x64(k => lists.is_unplaced[half + k])
      while unplaced != 0 {
        lane = half + masks.first_set_bit(unplaced)
        unplaced = masks.clear_first_set_bit(unplaced)
        if not lists.add_bare_row(labels, lane, wanted, open, edit rows) {
          rows.add_row(row_of(outcome, section, tile * lanes + lane, lists.labels[lane]))
        }
      }
    }
  }
}

// Outcome.a_marked_bid_means_an_offer ties this to the courses' lists.
spec fn has_offer(bids: [Bid], applicant: Int) -> Bool {
  any bid in bids { bid.applicant == applicant and bid.is_offer() }
}

// Moves on to the tile that starts at this row of the section.
inline fn Lists.next_tile(
  edit self,
  first_row: Size,
  labels: Labels,
  bids: BidList,
  withdrawn_rows: [Size],
  codes: [Code],
  edit wanted: List<u8>,
) {
  proved require are_grouped(bids.items) and @are_up_to(first_row, labels, bids.items)
  claim @are_up_to(first_row + lanes, labels, bids.items)

  // The lanes that get a row are just those of the applicants who have no offer and haven't
  // withdrawn.
  claim every lane: Lane {
    row = first_row + lane
    if row < labels.count {
      @labels[lane] == labels.starts[row]
        and @is_unplaced[lane]
          == not (has_offer(bids.items, @labels[lane]) or withdrawn_rows.has(row))
    } else {
      not @is_unplaced[lane]
    }
  }

  @start_tile(labels, first_row)
  end = bids.first_from(@labels[lanes])
  proof labels_ascend(labels)
  wanted.grow_to((end - @next_bid) * code_size + list_block, 0)
  @list_wanted(bids, end, codes, edit wanted)
  @next_bid = end
  @leave_out(withdrawn_rows, first_row)
}

fn Lists.leave_out(edit self, rows: [Size], first_row: Size) {
  claim every lane: Lane {
    @is_unplaced[lane]
      == ((old @is_unplaced)[lane] and not rows.any(row => row - first_row == lane))
  }

  for row in rows {
    if Lane.of(row - first_row) is some(lane) { @is_unplaced[lane] = false }
  }
}

fn Lists.start_tile(edit self, labels: Labels, first_row: Size) {
  require first_row <= labels.count
  proved require @labels[lanes] == labels.starts[min(first_row, labels.count)]
  claim every lane, label in @labels { label == labels.starts[min(first_row + lane, labels.count)] }
  claim every lane: Lane { @is_unplaced[lane] == (first_row + lane < labels.count) }

  count = min(lanes, labels.count - first_row)
  var label = copy @labels[lanes]
  for lane in 0..count {
    invariant label == labels.starts[first_row + lane]
    invariant every done in 0..lane { @labels[done] == labels.starts[first_row + done] }

    labels.prefetch_ahead(label)
    @labels[lane] = label
    label = labels.after(label)
  }

  @labels[count..].fill(label)
  @is_unplaced = [true; lanes]
  @is_unplaced[count..].fill(false)
}

// Goes through the bids from `next_bid` up to `end`. Also finds who has an offer.
simd fn Lists.list_wanted(edit self, bids: BidList, end: Size, codes: [Code], edit text: [u8]) {
  proved require are_grouped(bids.items) and @next_bid <= end <= bids.items.size
  proved require @next_bid == end or bids.items[@next_bid].is_first
  proved require every lane: Lane {
    every other: Lane {
      if @is_unplaced[lane] and other != lane { @labels[other] != @labels[lane] }
    }
  }

  claim every lane: Lane {
    @is_unplaced[lane]
      == ((old @is_unplaced)[lane] and not has_offer_in(bids.items, @next_bid, end, @labels[lane]))
  }

  // These have an item for each applicant who has a bid, from 1 on.
  var bidders = [-1; lanes + 2], ends = [0; lanes + 2], awkward_counts = [0; lanes + 2]
  var offer_counts = [0; lanes + 2], bidder = 0, at = 0, awkward = 0, offers = 0
  for position in @next_bid..end {
    invariant are_counted(bidders, offer_counts, bidder, bids.items, @next_bid, position)
    invariant offers == offer_counts[bidder]

    bid = bids.get(position)
    bidder += Int(bid.is_first)
    at = put_code(edit text, at, codes[bid.course], ' ')
    awkward += Int(not codes[bid.course].is_bare())
    offers += Int(bid.is_offer())
    (bidders[bidder], ends[bidder]) = (bid.applicant, at)
    (awkward_counts[bidder], offer_counts[bidder]) = (awkward, offers)
  }

  var before = 0
  for lane in 0..lanes {
    invariant every later in lane..lanes {
      if (old @is_unplaced)[later] and has_offer_in(bids.items, @next_bid, end, @labels[later]) {
        bidders[before + 1..bidder + 1].has(@labels[later])
      }
    }

    // A lane can only be wrong if its bidder hasn't been matched.
    invariant every done in 0..lane {
      is_right = @is_unplaced[done]
        == ((old @is_unplaced)[done]
          and not has_offer_in(bids.items, @next_bid, end, @labels[done]))
      is_right or ((old @is_unplaced)[done] and bidders[before + 1..bidder + 1].has(@labels[done]))
    }

    after = before + Int(bidders[before + 1] == @labels[lane])
    @is_unplaced[lane] &= offer_counts[after] == offer_counts[before]
    @wanted[lane] = Listing {
      start: ends[before],
      end: ends[after],
      is_bare: awkward_counts[after] == awkward_counts[before],
    }

    before = after
  }

  if before != bidder { panic("a bid has no applicant") }
}

// Returns false, and adds nothing, if any cell isn't bare.
inline fn Lists.add_bare_row(
  self,
  labels: Labels,
  lane: Size,
  wanted: [u8],
  open: [u8],
  edit rows: Output,
) -> Bool {
  label = @labels[lane]
  if not (labels.is_bare(label) and @wanted[lane].is_bare and @open[lane].is_bare) { return false }

  rows.add_with((edit room) => put_id_and_name(edit room, 0, labels, label, ','))
  rows.add_list(wanted, @wanted[lane].start, @wanted[lane].end, ',')
  rows.add_list(open, @open[lane].start, @open[lane].end, '\n')
  true
}

fn row_of(outcome: Outcome, section: Size, row: Size, label: Size) -> List<Text> {
  standing = outcome.standing_in(section, row, label)
  [
    outcome.labels[section].id(label).utf8_lossy(),
    outcome.labels[section].name(label).utf8_lossy(),
    standing.waiting_for
      .map(number => outcome.courses[outcome.bids.get(number).course].code[..])
      .join(" "),
    standing.alternatives.map(course => outcome.courses[course].code[..]).join(" "),
  ]
}
