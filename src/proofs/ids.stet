// Why ids whose keys ascend, or whose hashes differ, are all different.
part of ids

spec fn word_in(id: [u8], at: Int) -> u64 {
  opaque

  if 0 <= at <= id.size <= Size.max_items() { id[at..].load_le64_padded() | case_bits } else { 0 }
}

spec fn key_in(id: [u8]) -> Key {
  opaque

  Key {
    size: Size.of(id.size) else 0,
    first: word_in(id, 0).swap_bytes(),
    second: if id.size > 8 { word_in(id, 8).swap_bytes() } else { 0 },
  }
}

spec fn hash_after(id: [u8], words: Int) -> u64 {
  if words <= 0 {
    seed_for(u64.of(id.size) else 0)
  } else {
    mixed(hash_after(id, words - 1) ^ word_in(id, 8 * (words - 1)))
  }
}

spec fn hash_in(id: [u8]) -> u64 {
  opaque

  claim result != 0

  max(hash_after(id, id.size.ceil_div(8)), 1)
}

proof fn same_bytes_same_word(a: u64, b: u64) {
  require every k in 0..8 { u8.wrap(a >> (8 * k)) | 0x20 == u8.wrap(b >> (8 * k)) | 0x20 }
  claim a | case_bits == b | case_bits by bits
}

proof fn words_ignore_capitals(a: [u8], b: [u8], at: Int) {
  require a.equals_no_case_ascii(b)
  claim word_in(a, at) == word_in(b, at)

  if 0 <= at <= a.size <= Size.max_items() {
    prove every k in 0..a.size { a[k] | 0x20 == b[k] | 0x20 }
    same_bytes_same_word(a[at..].load_le64_padded(), b[at..].load_le64_padded())
  }
}

proof fn hashes_ignore_capitals(a: [u8], b: [u8], words: Int) {
  require a.equals_no_case_ascii(b)
  decreases words
  claim hash_after(a, words) == hash_after(b, words)

  if words > 0 {
    hashes_ignore_capitals(a, b, words - 1)
    words_ignore_capitals(a, b, 8 * (words - 1))
  }
}

spec fn keys_ascend(all: [List<u8>]) -> Bool {
  every at in 1..all.size { key_in(all[at - 1]).is_before(key_in(all[at])) }
}

spec fn ascend_to(all: [List<u8>], last: Key) -> Bool {
  keys_ascend(all) and if all.last() is some(id) { key_in(id) == last }
}

proof fn earlier_key_is_lower(all: [List<u8>], earlier: Int, later: Int) {
  require keys_ascend(all), 0 <= earlier < later < all.size
  decreases later
  claim key_in(all[earlier]).is_before(key_in(all[later]))

  if earlier + 1 < later { earlier_key_is_lower(all, earlier, later - 1) }
}

spec fn count_with_hash(all: [List<u8>], hash: u64) -> Int { all.count(id => hash_in(id) == hash) }

proof fn repeats_are_noticed(all: [List<u8>]) {
  claim every at, id in all {
    every earlier in 0..at {
      if id.equals_no_case_ascii(all[earlier]) {
        not keys_ascend(all) and count_with_hash(all, hash_in(id)) > 1
      }
    }
  } by {
    words_ignore_capitals(id, all[earlier], 0)
    if keys_ascend(all) { earlier_key_is_lower(all, earlier, at) }

    hashes_ignore_capitals(id, all[earlier], id.size.ceil_div(8))
    prove all == all[..at] + all[at..] and hash_in(all[..at][earlier]) == hash_in(all[at..][0])
  }
}

spec fn are_parts_of(parts: [List<u64>], all: [List<u8>]) -> Bool {
  parts.size == 1 << part_bits and every hash: u64 {
    parts[part_of(hash)].count_of(hash) == count_with_hash(all, hash)
  }
}

spec fn in_part(hashes: [List<List<u64>>], part: Int) -> List<u64> {
  parts = hashes.last() else return []
  in_part(hashes[..hashes.size - 1], part) + (parts.get(part) else [])
}

proof fn parts_have_all(sections: [Labels], hashes: [List<List<u64>>], hash: u64) {
  require hashes.size == sections.size,
    every at, parts in hashes { are_parts_of(parts, sections[at].ids()) }
  claim in_part(hashes, part_of(hash)).count_of(hash) == count_with_hash(all_ids(sections), hash)

  if sections.size > 0 {
    parts_have_all(sections[..sections.size - 1], hashes[..hashes.size - 1], hash)
  }
}

// A search from `home` passes this slot before it gets to `end`.
spec fn is_on_the_way(home: Int, slot: Int, end: Int) -> Bool {
  if home <= end { home <= slot < end } else { slot >= home or slot < end }
}

// There's no empty slot on the way to any hash.
spec fn can_be_probed(table: [u64]) -> Bool {
  opaque

  table.size <= Size.max_items() and every end, hash in table {
    every slot, each in table {
      if hash != 0 and is_on_the_way(home_of(hash, table.size), slot, end) { each != 0 }
    }
  }
}

spec fn holds_once(table: [u64], seen: [u64]) -> Bool {
  every hash: u64 { hash == 0 or seen.count_of(hash) == Int(table.has(hash)) }
}
