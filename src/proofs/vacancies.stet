// Why the groups' quartets spell each applicant's open courses, and no list runs into the next.
part of vacancies

spec fn Quartet.spelling(self) -> Spelling { Spelling { text: @text[..@size], is_bare: @is_bare } }

spec fn Quartet.shows(self, expected: Spelling) -> Bool { @spelling() == expected }

// The vacant ones of the `count` courses from `first` on, whose bits are set.
spec fn picked(outcome: Outcome, first: Int, bits: u8, count: Int) -> List<Int> {
  if count <= 0 { return [] }
  earlier = picked(outcome, first, bits, count - 1)
  if has_bit(bits, count - 1) and outcome.is_vacant(first + count - 1) {
    earlier + [first + count - 1]
  } else {
    earlier
  }
}

spec fn are_quartets(quartets: [Quartet; 16], outcome: Outcome, codes: [Code], first: Int) -> Bool {
  opaque

  every bits, quartet in quartets {
    quartet.shows(spelling_of(codes, picked(outcome, first, u8(bits), 4)))
  }
}

spec fn Group.is_for(self, outcome: Outcome, codes: [Code]) -> Bool {
  opaque

  (every bit in 0..8 { has_bit(@flags, bit) == outcome.is_vacant(8 * @number + bit) })
    and are_quartets(@halves[0], outcome, codes, 8 * @number)
    and are_quartets(@halves[1], outcome, codes, 8 * @number + 4)
}

spec fn end_of(groups: [Group]) -> Int {
  if groups.last() is some(group) { 8 * group.number + 8 } else { 0 }
}

spec fn are_full(outcome: Outcome, start: Int, end: Int) -> Bool {
  start <= end and every course in start..end { not outcome.is_vacant(course) }
}

// The groups are in order, and leave out no vacant course.
spec fn are_groups(groups: [Group], outcome: Outcome, codes: [Code]) -> Bool {
  group = groups.last() else return true
  earlier = groups[..groups.size - 1]
  group.is_for(outcome, codes)
    and are_full(outcome, end_of(earlier), 8 * group.number)
    and are_groups(earlier, outcome, codes)
}

spec fn most_text(groups: [Group]) -> Int {
  groups.sum(group => Int(group.halves[0][15].size) + group.halves[1][15].size)
}

spec fn Vacancies.cover(self, outcome: Outcome, codes: [Code], group_count: Int) -> Bool {
  are_groups(@groups, outcome, codes)
    and are_full(outcome, end_of(@groups), 8 * group_count)
    and @text_size == list_block + most_text(@groups)
}

spec fn Group.spelling(self, flags: u8) -> Spelling {
  if flags & @flags == 0 { return Spelling {} }
  @halves[0][flags % 16].spelling().then(@halves[1][flags / 16].spelling())
}

spec fn flags_in(tile: [[u8; lanes]], number: Int, lane: Lane) -> u8 {
  if tile.get(number) is some(row) { row[lane] } else { 0 }
}

spec fn spelled_by(groups: [Group], tile: [[u8; lanes]], lane: Lane) -> Spelling {
  opaque

  group = groups.last() else return Spelling {}
  spelled_by(groups[..groups.size - 1], tile, lane)
    .then(group.spelling(flags_in(tile, group.number, lane)))
}

spec fn is_in(mask: u64, bit: Int) -> Bool {
  opaque

  claim if result { 0 <= bit < 64 and mask != 0 }

  0 <= bit < 64 and (mask >> bit) & 1 == 1
}

spec fn is_listed(
  listing: Listing,
  text: [u8],
  text_size: Int,
  lane: Lane,
  is_unplaced: Bool,
  expected: Spelling,
) -> Bool {
  opaque

  listing.start == lane * text_size
    and if is_unplaced {
      listing.shows(text, expected) and expected.text.size <= text_size
    }
}

spec fn are_listed(
  open: [Listing; lanes],
  text: [u8],
  text_size: Int,
  is_unplaced: [Bool; lanes],
  groups: [Group],
  tile: [[u8; lanes]],
) -> Bool {
  every lane: Lane {
    is_listed(open[lane], text, text_size, lane, is_unplaced[lane], spelled_by(groups, tile, lane))
  }
}

// A whole quartet is copied, so there has to be room for one after the end of each list.
spec fn fit(groups: [Group], tile: [[u8; lanes]], text_size: Int) -> Bool {
  every lane: Lane {
    spelled_by(groups, tile, lane).text.size + list_block <= text_size
  }
}

proof fn spellings_join(codes: [Code], left: [Int], right: [Int]) {
  decreases right.size
  claim spelling_of(codes, left + right) == spelling_of(codes, left).then(spelling_of(codes, right))

  if right.size > 0 { spellings_join(codes, left, right[..right.size - 1]) }
}

proof fn all_bits_spell_most(outcome: Outcome, codes: [Code], first: Int, bits: u8, count: Int) {
  require count <= 4
  decreases count
  claim spelling_of(codes, picked(outcome, first, bits, count)).text.size
    <= spelling_of(codes, picked(outcome, first, 15, count)).text.size

  if count > 0 { all_bits_spell_most(outcome, codes, first, bits, count - 1) }
}

proof fn groups_fit(
  groups: [Group],
  outcome: Outcome,
  codes: [Code],
  tile: [[u8; lanes]],
  lane: Lane,
  count: Int,
) {
  require are_groups(groups, outcome, codes), 0 <= count <= groups.size
  decreases groups.size
  claim spelled_by(groups[..count], tile, lane).text.size <= most_text(groups)

  if groups.last() is some(group) {
    earlier = groups[..groups.size - 1]
    groups_fit(earlier, outcome, codes, tile, lane, min(count, earlier.size))
    flags = flags_in(tile, group.number, lane)
    all_bits_spell_most(outcome, codes, 8 * group.number, flags % 16, 4)
    all_bits_spell_most(outcome, codes, 8 * group.number + 4, flags / 16, 4)
    prove group.spelling(flags).text.size
      <= Int(group.halves[0][15].size) + group.halves[1][15].size
  }
}

proof fn Vacancies.have_room(
  self,
  outcome: Outcome,
  codes: [Code],
  tile: [[u8; lanes]],
  count: Int,
) {
  require @are_for(outcome, codes), 0 <= count <= @groups.size
  claim fit(@groups[..count], tile, @text_size)

  prove every lane: Lane {
    spelled_by(@groups[..count], tile, lane).text.size + list_block <= @text_size
  } by {
    groups_fit(@groups, outcome, codes, tile, lane, count)
  }
}

proof fn full_courses_add_nothing(
  outcome: Outcome,
  tile: [[u8; lanes]],
  lane: Lane,
  middle: Int,
  end: Int,
) {
  require 0 <= middle <= end,
    every course in middle..end {
      not (has_mark(tile, lane, course) and outcome.is_vacant(course))
    }

  claim outcome.open_to(tile, lane, 0, end) == outcome.open_to(tile, lane, 0, middle)
}

proof fn picked_are_open(
  outcome: Outcome,
  tile: [[u8; lanes]],
  lane: Lane,
  first: Int,
  bits: u8,
  count: Int,
) {
  require 0 <= first,
    0 <= count,
    every bit in 0..count { has_bit(bits, bit) == has_mark(tile, lane, first + bit) }
  decreases count
  claim outcome.open_to(tile, lane, 0, first + count)
    == outcome.open_to(tile, lane, 0, first) + picked(outcome, first, bits, count)

  if count > 0 { picked_are_open(outcome, tile, lane, first, bits, count - 1) }
}

proof fn groups_spell_open_courses(
  groups: [Group],
  outcome: Outcome,
  codes: [Code],
  tile: [[u8; lanes]],
  lane: Lane,
) {
  require are_groups(groups, outcome, codes)
  decreases groups.size
  claim spelled_by(groups, tile, lane)
    == spelling_of(codes, outcome.open_to(tile, lane, 0, end_of(groups)))

  if groups.last() is some(group) {
    earlier = groups[..groups.size - 1]
    (first, flags) = (8 * group.number, flags_in(tile, group.number, lane))
    groups_spell_open_courses(earlier, outcome, codes, tile, lane)
    full_courses_add_nothing(outcome, tile, lane, end_of(earlier), first)
    prove every course in first..first + 8 {
      has_mark(tile, lane, course) == has_bit(flags, course - first)
        and outcome.is_vacant(course) == has_bit(group.flags, course - first)
    }

    if flags & group.flags == 0 {
      prove every bit in 0..8 { not (has_bit(flags, bit) and has_bit(group.flags, bit)) }
      full_courses_add_nothing(outcome, tile, lane, first, first + 8)
    } else {
      picked_are_open(outcome, tile, lane, first, flags % 16, 4)
      picked_are_open(outcome, tile, lane, first + 4, flags / 16, 4)
      (low, high) =
        (picked(outcome, first, flags % 16, 4), picked(outcome, first + 4, flags / 16, 4))
      prove group.spelling(flags) == spelling_of(codes, low).then(spelling_of(codes, high))
      spellings_join(codes, outcome.open_to(tile, lane, 0, first), low)
      spellings_join(codes, outcome.open_to(tile, lane, 0, first + 4), high)
    }
  }
}

proof fn Vacancies.spell_open_courses(
  self,
  outcome: Outcome,
  codes: [Code],
  tile: [[u8; lanes]],
  lane: Lane,
) {
  require @are_for(outcome, codes)
  claim spelled_by(@groups, tile, lane)
    == spelling_of(codes, outcome.open_to(tile, lane, 0, outcome.courses.size))

  end = 8 * outcome.courses.size.ceil_div(8)
  groups_spell_open_courses(@groups, outcome, codes, tile, lane)
  full_courses_add_nothing(outcome, tile, lane, end_of(@groups), end)
  full_courses_add_nothing(outcome, tile, lane, outcome.courses.size, end)
}
