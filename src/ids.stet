// Shows that no two applicants have the same id, without putting every id in one Map.
import parallel
import ./labels { Labels }

// Returns true only if all the ids differ, ignoring capitals. Once in a long while it returns false
// although they do.
pub fn surely_differ(sections: [Labels]) -> Bool { ascend(sections) or hashes_differ(sections) }

// Setting this bit of each byte makes a capital equal to its small letter.
const case_bits: u64 = 0x2020_2020_2020_2020

// An id's size and its first 16 bytes. Equal ids have equal keys, so ids whose keys ascend differ.
type Key { size: Size = 0, first: u64 = 0, second: u64 = 0 }

inline fn Key.is_before(self, other: Key) -> Bool {
  (@size, @first, @second) < (other.size, other.first, other.second)
}

inline fn key_of(id: [u8]) -> Key {
  Key {
    size: id.size,
    first: (id.load_le64_padded() | case_bits).swap_bytes(),
    second: if id.size > 8 { (id[8..].load_le64_padded() | case_bits).swap_bytes() } else { 0 },
  }
}

// Ids are often given out in order, which is the quickest thing to check.
fn ascend(sections: [Labels]) -> Bool {
  var last = Key {}
  for at, found in parallel.map(sections, ascending_range) {
    if sections[at].end == 0 { continue }
    (lowest, highest) = found else return false
    if not last.is_before(lowest) { return false }
    last = highest
  }

  true
}

// Returns the first and last keys, if they all ascend.
fn ascending_range(labels: Labels) -> (Key, Key)? {
  if labels.end == 0 { return none }

  var label: Size = 0, last = Key {}
  while label < labels.end {
    key = key_of(labels.id(label))
    if not last.is_before(key) { return none }
    (label, last) = (labels.after(label), key)
  }

  (key_of(labels.id(0)), last)
}

// The hashes are divided by their top bits, so that each part's table stays in the cache.
const part_bits = 6

fn hashes_differ(sections: [Labels]) -> Bool {
  hashes = parallel.map(sections, labels => {
    var parts = List.filled(1 << part_bits, List<u64>()), label: Size = 0
    while label < labels.end {
      hash = hash_of(labels.id(label))
      parts[Int(hash >> (64 - part_bits))].push(hash)
      label = labels.after(label)
    }

    parts
  })

  not parallel.filled_by(1 << part_bits, part => has_repeat(hashes, part)).has(true)
}

// This is never 0.
inline fn hash_of(id: [u8]) -> u64 {
  var hash = u64(id.size) *% 0xd6e8_feb8_6659_fd93
  for at in 0..id.size by 8 {
    word = hash ^ (id[at..].load_le64_padded() | case_bits)
    hash = (word *% 0x9e37_79b9_7f4a_7c15) ^ word.mul_high(0x9e37_79b9_7f4a_7c15)
  }

  max(hash, 1)
}

fn has_repeat(hashes: [List<List<u64>>], part: Int) -> Bool {
  size = 2 << hashes.sum(parts => parts[part].size).bit_width()
  var table = List<u64>.filled(size, 0)
  for parts in hashes {
    for hash in parts[part] {
      var at = Int(hash & u64(size - 1))
      while table[at] != 0 {
        if table[at] == hash { return true }
        at = (at + 1) & (size - 1)
      }

      table[at] = hash
    }
  }

  false
}
