// Builds rows of CSV from cells that are known to be bare. Each cell is copied as a block of a
// fixed size, and the next one overwrites whatever went past its end.
import ./courses { Course }
import ./labels { Labels, block, max_bare_size }
import ./sheet

pub type Output { buffer: List<u8>, size: Size = 0 }

// Enough for a label, two codes and three numbers, with a block to spare.
pub const room_size = max_bare_size + 2 * code_size + 3 * 20 + 2 * block

pub fn Output.new(expected_size: Size) -> Output {
  Output { buffer: List.filled(expected_size + room_size, 0) }
}

pub fn Output.bytes(self) -> [u8] { @buffer[..@size] }

pub fn Output.clear(edit self) { @size = 0 }

// Returns this many bytes after the end, for the caller to fill and then `keep`.
pub inline fn Output.room(edit self, size: Size) -> edit [u8] {
  if @size + size > @buffer.size { @grow(size) }
  @buffer[@size..@size + size]
}

pub inline fn Output.keep(edit self, size: Size) { @size += size }

fn Output.grow(edit self, size: Size) { @buffer.grow_to(max(@size + @size / 4, 1 << 16) + size, 0) }

// `fill` gets `room_size` bytes, and returns how many of them to keep.
pub inline fn Output.add_with(edit self, fill: fn(edit [u8]) -> Int) {
  if @size + room_size > @buffer.size { @grow(room_size) }

  @size += fill(edit @buffer[@size..@size + room_size])
}

// Adds a row whose cells may need quotes or a mark.
pub fn Output.add_row(edit self, cells: [Text]) {
  var writer = sheet.new_writer()
  for cell in cells { writer.write_cell(cell) }
  @add(writer.take_text())
}

pub fn Output.add(edit self, text: [u8]) {
  @buffer.grow_to(@size + text.size, 0)
  @buffer[@size..@size + text.size].copy_from(text)
  @size += text.size
}

// A list of codes is copied in blocks of this size, so that many bytes have to follow it.
pub const list_block = 64

// Adds `text[start..end]`, in which each code has a space after it, as one cell.
pub inline fn Output.add_list(edit self, text: [u8], start: Size, end: Size, separator: u8) {
  var at = start
  while end - at > list_block {
    @add_with((edit room) => {
      room[..list_block].copy_from(text[at..at + list_block])
      list_block
    })

    at += list_block
  }

  @add_with((edit room) => {
    room[..list_block].copy_from(text[at..at + list_block])
    end_cell(edit room, end - at - Int(end > at), separator)
  })
}

pub const code_size = 16

// A course's code. The last byte is its size, or is `code_size` if it isn't bare or doesn't fit.
pub type Code { bytes: [u8; code_size] = [0; code_size] }

// Returns each course's code, and then an empty one, which stands for no course.
pub fn codes_of(courses: [Course]) -> List<Code> {
  claim result.size == courses.size + 1
  claim every at, course in courses {
    if result[at].is_bare() { result[at].text() == course.code.bytes }
  }

  var codes = List.filled(courses.size + 1, Code {})
  for at, Course { code, .. } in courses {
    fits = code.size < code_size and sheet.is_bare(code)
    if fits { codes[at].bytes[..code.size].copy_from(code) }
    codes[at].bytes[code_size - 1] = u8(if fits { code.size } else { code_size })
  }

  codes
}

pub inline fn Code.is_bare(self) -> Bool { @bytes[code_size - 1] < code_size }

pub inline fn Code.size(self) -> Int { @bytes[code_size - 1] % code_size }

// It's empty unless the code is bare.
pub spec fn Code.text(self) -> List<u8> { @bytes[..@size()] }

// Each of these puts a cell at `at`, and then `separator`, and returns the position after that.

pub inline fn put_code(edit room: [u8], at: Int, code: Code, separator: u8) -> Int {
  claim 0 <= at < result <= room.size
    and room[..result] == (old room)[..at] + code.text() + [separator]

  room[at..at + code_size].copy_from(code.bytes)
  end_cell(edit room, at + code.size(), separator)
}

// Here and in `put_id_and_name`, the label has to be bare.
pub inline fn put_id(edit room: [u8], at: Int, labels: Labels, label: Size, separator: u8) -> Int {
  end_cell(edit room, labels.copy_id(label, edit room, at), separator)
}

pub inline fn put_id_and_name(
  edit room: [u8],
  at: Int,
  labels: Labels,
  label: Size,
  separator: u8,
) -> Int {
  end_cell(edit room, labels.copy_id_and_name(label, edit room, at), separator)
}

pub inline fn put_number(edit room: [u8], at: Int, number: Int, separator: u8) -> Int {
  if 0 <= number < 1000 {
    return end_cell(edit room, put_small(edit room, at, number), separator)
  }

  if 0 <= number < 1_000_000 {
    middle = put_small(edit room, at, number / 1000)
    room.store_le32(middle, padded_numbers[number % 1000])
    return end_cell(edit room, middle + 3, separator)
  }

  size = number.ilog10() + 1
  var rest = number
  for k in reverse 0..size { (room[at + k], rest) = (u8('0' + rest % 10), rest / 10) }
  end_cell(edit room, at + size, separator)
}

// The digits of each number below 1,000. The top byte of a small number says how many it has.
pub const small_numbers: [u32; 1000] = number_table(1)
const padded_numbers: [u32; 1000] = number_table(3)

fn number_table(width: Int) -> [u32; 1000] {
  var table = [u32(0); 1000]
  for number in 0..1000 {
    digits = number.zero_pad(width)
    table[number] = u32(digits.bytes.load_le64_padded()) | (u32(digits.size) << 24)
  }

  table
}

inline fn put_small(edit room: [u8], at: Int, number: Int) -> Int {
  room.store_le32(at, small_numbers[number])
  at + ((small_numbers[number] >> 24) & 3)
}

pub inline fn end_cell(edit room: [u8], at: Int, separator: u8) -> Int {
  room[at] = separator
  at + 1
}

test "numbers of every length are written as usual" {
  var output = Output(0), expected = ""
  for digits in 0..=18 {
    for number in [10.pow(digits) - 1, 10.pow(digits), 9 * 10.pow(digits) / 7] {
      output.add_with((edit room) => put_number(edit room, 0, number, ','))
      expected.add("{number},")
    }
  }

  expect output.bytes() == expected.bytes
}
