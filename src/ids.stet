// Shows that no two applicants have the same id, without putting every id in one Map.
part proofs/ids

import parallel
import ./labels { Labels }

spec fn all_ids(sections: [Labels]) -> List<List<u8>> {
  last = sections.last() else return []
  all_ids(sections[..sections.size - 1]) + last.ids()
}

pub spec fn all_differ(sections: [Labels]) -> Bool {
  all = all_ids(sections)
  every at, id in all {
    every earlier in 0..at { not id.equals_no_case_ascii(all[earlier]) }
  }
}

// Returns true only if all the ids differ, ignoring capitals. Once in a long while it returns false
// although they do.
pub fn surely_differ(sections: [Labels]) -> Bool {
  claim if result { all_differ(sections) }

  proof repeats_are_noticed(all_ids(sections))
  ascend(sections) or hashes_differ(sections)
}

// Setting this bit of each byte makes a capital equal to its small letter.
const case_bits: u64 = 0x2020_2020_2020_2020

// Returns the eight bytes from `at` on, with their case bits set.
inline fn word_at(id: [u8], at: Size) -> u64 {
  claim result == word_in(id, at)

  id[at..].load_le64_padded() | case_bits
}

// An id's size and its first 16 bytes. Equal ids have equal keys, so ids whose keys ascend differ.
type Key { size: Size = 0, first: u64 = 0, second: u64 = 0 }

inline fn Key.is_before(self, other: Key) -> Bool {
  (@size, @first, @second) < (other.size, other.first, other.second)
}

inline fn key_of(id: [u8]) -> Key {
  claim result == key_in(id)

  Key {
    size: id.size,
    first: word_at(id, 0).swap_bytes(),
    second: if id.size > 8 { word_at(id, 8).swap_bytes() } else { 0 },
  }
}

// Ids are often given out in order, which is the quickest thing to check.
fn ascend(sections: [Labels]) -> Bool {
  claim if result { keys_ascend(all_ids(sections)) }

  var last = Key {}
  for at, found in parallel.map(sections, ascending_range) {
    invariant ascend_to(all_ids(sections[..at]), last)

    if sections[at].end == 0 { continue }
    (lowest, highest) = found else return false
    if not last.is_before(lowest) { return false }
    last = highest
  }

  true
}

// Returns the first and last keys, if they all ascend.
fn ascending_range(labels: Labels) -> (Key, Key)? {
  claim if result is some((lowest, highest)) {
    labels.count > 0 and lowest == key_in(labels.ids()[0]) and ascend_to(labels.ids(), highest)
  }

  if labels.end == 0 { return none }

  var label: Size = 0, last = Key {}
  for done in 0..labels.count {
    invariant label == labels.starts[done] and ascend_to(labels.ids()[..done], last)

    key = key_of(labels.id(label))
    if not last.is_before(key) { return none }
    (label, last) = (labels.after(label), key)
  }

  (key_of(labels.id(0)), last)
}

// The hashes are divided by their top bits, so that each part's table stays in the cache.
const part_bits = 6

inline fn part_of(hash: u64) -> Size { Int(hash >> (64 - part_bits)) }

fn hashes_differ(sections: [Labels]) -> Bool {
  claim if result {
    every hash: u64 { count_with_hash(all_ids(sections), hash) <= 1 }
  }

  hashes = parallel.map(sections, hashes_by_part)
  repeats = parallel.filled_by(1 << part_bits, part => has_repeat(hashes, part))
  prove every hash: u64 {
    repeats[part_of(hash)] or count_with_hash(all_ids(sections), hash) <= 1
  } by {
    parts_have_all(sections, hashes, hash)
  }

  not repeats.has(true)
}

fn hashes_by_part(labels: Labels) -> List<List<u64>> {
  claim are_parts_of(result, labels.ids())

  var parts = List.filled(1 << part_bits, List<u64>()), label: Size = 0
  for done in 0..labels.count {
    invariant label == labels.starts[done] and are_parts_of(parts, labels.ids()[..done])

    hash = hash_of(labels.id(label))
    parts[part_of(hash)].push(hash)
    label = labels.after(label)
  }

  parts
}

// This is never 0.
inline fn hash_of(id: [u8]) -> u64 {
  claim result == hash_in(id)

  var hash = seed_for(u64(id.size))
  for done in 0..id.size.ceil_div(8) {
    invariant hash == hash_after(id, done)

    hash = mixed(hash ^ word_at(id, 8 * done))
  }

  max(hash, 1)
}

inline fn seed_for(size: u64) -> u64 { size *% 0xd6e8_feb8_6659_fd93 }

inline fn mixed(word: u64) -> u64 {
  (word *% 0x9e37_79b9_7f4a_7c15) ^ word.mul_high(0x9e37_79b9_7f4a_7c15)
}

fn has_repeat(hashes: [List<List<u64>>], part: Int) -> Bool {
  claim result or every hash: u64 { hash == 0 or in_part(hashes, part).count_of(hash) <= 1 }

  var table = List<u64>.filled(2 << hashes.sum(parts => parts[part].size).bit_width(), 0)
  for done, parts in hashes {
    invariant can_be_probed(table) and holds_once(table, in_part(hashes[..done], part))

    for at, hash in parts[part] {
      invariant can_be_probed(table)
        and holds_once(table, in_part(hashes[..done], part) + parts[part][..at])

      if not add_if_new(edit table, hash) { return true }
    }
  }

  false
}

// The table's size is a power of two, and 0 marks an empty slot.
inline fn add_if_new(edit table: [u64], hash: u64) -> Bool {
  proved require can_be_probed(table)
  claim if result {
    can_be_probed(table) and every each: u64 {
      each == 0 or Int(table.has(each)) == Int((old table).has(each)) + Int(each == hash)
    }
  }

  home = home_of(hash, table.size)
  var at = home
  while table[at] != 0 {
    invariant every slot, each in table {
      if is_on_the_way(home, slot, at) { each != 0 and each != hash }
    }

    if table[at] == hash { return false }
    at = if at + 1 == table.size { 0 } else { at + 1 }
  }

  table[at] = hash
  true
}

inline fn home_of(hash: u64, size: Size) -> Size { Int(hash & u64(max(size - 1, 0))) }
