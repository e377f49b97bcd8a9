// Why the sections' piles, sorted by counting, are a course's ranking.
part of ranking

// These are the positions before `end` of the bids that were reached, in order.
spec fn are_reached(positions: [u32], bids: Bids, section: Int, end: Int) -> Bool {
  (every at: u32 {
    positions.has(at) == (at < end and is_reached(bids, bids.number_at(section, at)))
  }) and ascend(positions)
}

spec fn ascend(positions: [u32]) -> Bool {
  every at, position in positions {
    every earlier in 0..at { positions[earlier] < position }
  }
}

spec fn are_in_file_order(line: [Candidate]) -> Bool {
  every at, each in line {
    every earlier in 0..at { number_of(line[earlier]) < number_of(each) }
  }
}

// These are the candidates in line for the course from the sections `start..end`.
spec fn is_line(line: [Candidate], bids: Bids, course: Int, start: Int, end: Int) -> Bool {
  opaque

  are_in_file_order(line) and every each: Candidate {
    line.has(each)
      == (bids.is_for(each, course)
        and is_reached(bids, number_of(each))
        and start <= bids.section_of(number_of(each)) < end)
  }
}

proof fn pile_is_line(bids: Bids, section: Int, tried: [u32], course: Int) {
  require 0 <= section < bids.sections.size

  spec items = bids.sections[section].items
  spec pile = pile_of(items, bids.first_numbers[section], tried, course)

  require are_reached(tried, bids, section, items.size)

  claim is_line(pile, bids, course, section, section + 1)

  pile_is_in_file_order(bids, section, tried, course)
  prove every each: Candidate {
    pile.has(each)
      == (bids.is_for(each, course)
        and is_reached(bids, number_of(each))
        and bids.section_of(number_of(each)) == section)
  } by {
    count_in_pile(bids, section, tried, course, each)
    bids.finds(number_of(each))
  }
}

proof fn pile_is_in_file_order(bids: Bids, section: Int, tried: [u32], course: Int) {
  require 0 <= section < bids.sections.size, ascend(tried)
  decreases tried.size

  spec first = bids.first_numbers[section]
  spec pile = pile_of(bids.sections[section].items, first, tried, course)
  claim every each in pile { tried.size > 0 and number_of(each) >= first + tried[0] }
  claim are_in_file_order(pile)

  if tried.first() is some(at) { pile_is_in_file_order(bids, section, tried[1..], course) }
}

spec fn joined(piles: [[Candidate]]) -> List<Candidate> {
  claim result == piles.flat_map(pile => pile)

  pile = piles.last() else return []
  joined(piles[..piles.size - 1]) + pile
}

proof fn joined_around(piles: [[Candidate]], at: Int) {
  require 0 <= at < piles.size
  claim joined(piles) == joined(piles[..at]) + piles[at] + joined(piles[at + 1..])
}

proof fn lines_join(piles: [[Candidate]], bids: Bids, course: Int) {
  require every section, pile in piles { is_line(pile, bids, course, section, section + 1) }
  claim is_line(joined(piles), bids, course, 0, piles.size)

  if piles.last() is some(last) {
    earlier = piles[..piles.size - 1]
    lines_join(earlier, bids, course)
    prove every a in joined(earlier) {
      every b in last { number_of(a) < number_of(b) }
    } by {
      bids.numbers_ascend(number_of(a), number_of(b))
    }
  }
}

spec fn in_order(line: [Candidate]) -> List<Candidate> {
  opaque

  claim result.size == line.size

  line.sorted()
}

proof fn order_is_strict(line: [Candidate]) {
  require are_in_file_order(line)
  claim is_permutation(in_order(line), line)
  claim every at, each in in_order(line) {
    every earlier in 0..at { in_order(line)[earlier] < each }
  }
}

proof fn sorted_line_is_ranking(line: [Candidate], bids: Bids, course: Int) {
  require is_line(line, bids, course, 0, bids.sections.size)

  spec numbers = in_order(line).map(each => number_of(each))
  claim is_ranking(numbers, bids, course)

  prove every number: BidNumber {
    if is_in_line(bids, course, number) { numbers.has(number) }
  } by {
    prove line.has(bids.candidate_of(number))
  }
}

spec fn count_above(line: [Candidate], merit: Int) -> Int {
  line.count(each => merit_of(each) > merit)
}

spec fn count_at(line: [Candidate], merit: Int) -> Int {
  count_above(line, merit - 1) - count_above(line, merit)
}

// These are the counts of each merit, from one above `top` down, and there's none higher.
spec fn is_tally(counts: [u32], line: [Candidate], top: Int) -> Bool {
  count_above(line, top + 1) == 0
    and every gap, count in counts { count == count_at(line, top + 1 - gap) }
}

// The first `seen` candidates are where they belong, and `starts` says where the next with each
// merit does.
spec fn is_dealt(
  line: [Candidate],
  seen: Int,
  top: Int,
  starts: [u32],
  ranked: [BidNumber],
) -> Bool {
  opaque

  0 <= seen <= line.size == ranked.size
    and (every gap, start in starts {
      start == count_above(line, top - gap) + count_at(line[..seen], top - gap)
    })
    and every at, each in in_order(line) {
      if line[..seen].has(each) { ranked[at] == number_of(each) }
    }
}

proof fn deals_one(line: [Candidate], seen: Int, top: Int, starts: [u32], ranked: [BidNumber]) {
  require 0 <= seen < line.size, are_in_file_order(line), is_dealt(line, seen, top, starts, ranked)

  spec gap = top - merit_of(line[seen])
  claim if starts.get(gap) is some(start)
      and start < ranked.size
      and u32.of(start + 1) is some(next) {
    is_dealt(
      line,
      seen + 1,
      top,
      starts.with_item_at(gap, next),
      ranked.with_item_at(start, number_of(line[seen])),
    )
  }

  own = line[seen]
  counts_better(line, seen, line.size)
  order_is_strict(line)
  prove in_order(line).has(own)
  if in_order(line).find(own) is some(place) {
    counts_earlier(in_order(line), place)
    prove place == line.count(each => each < own)
  }
}

// Those who rank above a candidate have a higher merit, or the same merit and come earlier.
proof fn counts_better(line: [Candidate], at: Int, end: Int) {
  require 0 <= at < line.size, 0 <= end <= line.size, are_in_file_order(line)

  spec merit = merit_of(line[at])
  claim line[..end].count(each => each < line[at])
    == count_above(line[..end], merit) + count_at(line[..min(at, end)], merit)

  if end > 0 { counts_better(line, at, end - 1) }
}

proof fn counts_earlier(sorted: [Candidate], place: Int) {
  require 0 <= place < sorted.size,
    every at, each in sorted { (each < sorted[place]) == (at < place) }
  claim sorted.count(each => each < sorted[place]) == place
}

proof fn all_are_dealt(line: [Candidate], top: Int, starts: [u32], ranked: [BidNumber]) {
  require are_in_file_order(line), is_dealt(line, line.size, top, starts, ranked)
  claim ranked == in_order(line).map(each => number_of(each))
}
