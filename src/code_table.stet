// Finds courses by their codes. One of up to seven bytes is looked up as a single number.
import ./courses { Course }

pub const unknown = u32.max_value()

// No code has the key 0, so it marks an empty slot.
type Slot { key: u64 = 0, course: u32 = unknown }

pub type CodeTable {
  pub readonly course_count: Size,
  slots: List<Slot>,
  shift: Int where 0 < it < 64,
  long_codes: Map<List<u8>, u32> = Map(),
}

pub fn CodeTable.new(courses: [Course]) -> CodeTable {
  bits = courses.size.bit_width() + 3
  var table = CodeTable {
    course_count: courses.size,
    slots: List.filled(1 << bits, Slot {}),
    shift: 64 - bits,
  }

  for index, course in courses {
    code = course.code.bytes
    if code.any(byte => byte <= ',') { continue }
    if code.size >= 8 {
      table.long_codes[code] = u32(index)
      continue
    }

    key = code.load_le64_padded()
    table.slots[table.position_of(key)] = Slot { key, course: u32(index) }
  }

  table
}

// Returns the slot that has the key, or else an empty one.
inline fn CodeTable.position_of(self, key: u64) -> Int {
  var at = Int((key *% 0x9e37_79b9_7f4a_7c15) >> @shift)
  while @slots[at].key != key and @slots[at].key != 0 { at = (at + 1) & (@slots.size - 1) }

  at
}

// Looks up the code at each of `starts`, and gives `unknown` if no course has it. A code ends
// before a comma or any lower byte, such as a space, so one that has such a byte is never found.
// There have to be eight bytes from each start.
pub fn CodeTable.find_all(self, text: [u8], starts: [Size], edit courses: [u32]) {
  @find_short(text, starts, edit courses)
  if @long_codes.is_empty() { return }
  for at, start in starts {
    if courses[at] != unknown { continue }
    rest = text[start..]
    courses[at] =
      @long_codes.get(rest[..rest.find_where(byte => byte <= ',') else rest.size]) else unknown
  }
}

simd fn CodeTable.find_short(self, text: [u8], starts: [Size], edit courses: [u32]) {
  require courses.size == starts.size

  for at, start in starts {
    word = text.load_le64(start)

    // The lowest bit that's set here is the top one of the first byte that's below 0x2d.
    stops = (word -% 0x2d2d_2d2d_2d2d_2d2d) & ~word & 0x8080_8080_8080_8080
    key = word & (((stops & (0 -% stops)) >> 7) -% 1)
    courses[at] = @slots[@position_of(key)].course
  }
}

test "codes of any length are found, and nothing else is" {
  codes = List.filled_by(300, at => "{"É".repeat(at % 6)}{at}")
  table = CodeTable(codes.map(code => Course { code, requirements: [] }))
  for at, code in codes {
    var found = [u32(0); 2]
    table.find_all(
      "{code}{[" ", ",", "\n"][at % 3]}{code}x,12345678",
      [0, code.size + 1],
      edit found,
    )
    expect found == [u32(at), unknown]
  }
}
