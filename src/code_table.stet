// Finds courses by their codes. One of up to seven bytes is looked up as a single number.
import hint
import ./courses { Course }

// No code has the key 0, so it marks an empty slot.
type Slot { key: u64 = 0, course: u32 = 0 }

pub type CodeTable {
  pub readonly course_count: Size,
  slots: List<Slot>,
  shift: Int where 0 < it < 64,
  long_codes: Map<List<u8>, u32> = Map(),
}

pub fn CodeTable.new(courses: [Course]) -> CodeTable {
  bits = courses.size.bit_width() + 3
  var table = CodeTable {
    course_count: courses.size,
    slots: List.filled(1 << bits, Slot {}),
    shift: 64 - bits,
  }

  for index, course in courses {
    code = course.code.bytes
    if code.any(byte => byte <= ',') { continue }
    if code.size >= 8 {
      table.long_codes[code] = u32(index)
      continue
    }

    key = code.load_le64_padded()
    table.slots[table.position_of(key)] = Slot { key, course: u32(index) }
  }

  table
}

// Returns the slot that has the key, or else an empty one.
inline fn CodeTable.position_of(self, key: u64) -> Int {
  var at = Int((key *% 0x9e37_79b9_7f4a_7c15) >> @shift)
  while @slots[at].key != key and @slots[at].key != 0 {
    hint.cold_path()
    at = (at + 1) & (@slots.size - 1)
  }

  at
}

// Looks up the code that begins at `start`, and ends before a comma or any lower byte, such as a
// space. So it never finds a code that has such a byte. There have to be eight bytes from `start`.
pub inline fn CodeTable.find(self, text: [u8], start: Size) -> u32? {
  word = text.load_le64(start)

  // The lowest bit that's set here is the top one of the first byte that's below 0x2d.
  stops = (word -% 0x2d2d_2d2d_2d2d_2d2d) & ~word & 0x8080_8080_8080_8080
  if stops == 0 { return @find_long(text[start..]) }

  slot = @slots[@position_of(word & ((stops ^ (stops - 1)) >> 8))]
  if slot.key == 0 { none } else { slot.course }
}

fn CodeTable.find_long(self, text: [u8]) -> u32? {
  hint.no_inline()
  @long_codes.get(text[..text.find_where(byte => byte <= ',') else text.size])
}

test "codes of any length are found, and nothing else is" {
  codes = List.filled_by(300, at => "{"É".repeat(at % 6)}{at}")
  table = CodeTable(codes.map(code => Course { code, requirements: [] }))
  for at, code in codes {
    expect table.find(",{code}{[" ", ",", "\n"][at % 3]}12345678", 1) == u32(at)
    expect table.find("{code}x,12345678", 0) is none
  }
}
