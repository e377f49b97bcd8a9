// Reads rows of the applicants file straight into tiles, with vector code.
//
// It takes a tile's rows one column at a time, so that no row waits for the one before. It only
// knows tidy cells, with no quotes and no spaces around them. A row with any other is "odd", and is
// read again by src/applicant_file.stet, which decides what it means.
import masks
import ./applicant_file { Header }
import ./code_table { CodeTable }
import ./course_file { Catalog }
import ./courses { Applicant, Subject, max_utme }
import ./labels { Label, Labels, Span }
import ./sheet
import ./tiles { ApplicantTile, Lane, lanes, nobody }

// Vectors read past the end of a row, so this many bytes have to follow the last one.
pub const padding = 128

// The most columns of grades that are read with one vector.
const max_run = 32

// The text isn't valid rows. It may have a mistake, or have been cut short.
pub data Unreadable {}

type Field = id | name | utme | choices | unnamed | grades(List<Subject>)

pub type Layout {
  pub readonly header: Header,
  catalog: read Catalog,
  fields: List<Field>,
  codes: CodeTable,
}

pub fn Layout.new(take header: Header, catalog: Catalog) -> Layout {
  var fields = List<Field>()
  for column in 0..header.headings.names.size {
    subject = header.subject_columns.find(column) else {
      fields.push(personal_field(header, column))
      continue
    }

    if edit fields.last() is some(:grades(run)) and run.size < max_run {
      run.push(subject)
    } else {
      fields.push(:grades([subject]))
    }
  }

  Layout { header, catalog, fields, codes: CodeTable(catalog.courses) }
}

fn personal_field(header: Header, column: Size) -> Field {
  if column == header.id { return :id }
  if column == header.name { return :name }
  if column == header.utme { return :utme }
  if column == header.choices { :choices } else { :unnamed }
}

// A tile's choices, one applicant's after another's. The lists may have unused items at the end.
pub type Choices {
  pub readonly lane_count: Int where 0 <= it <= lanes = 0,
  // Where each lane's start, and the last one's end.
  pub readonly firsts: [Size; lanes + 1] = [0; lanes + 1],
  pub readonly courses: List<u32> = [],
  pub readonly choosers: List<u8> = [],  // The lane that each belongs to.
  starts: List<Size> = [],               // Where each code is in the text.
}
  claim @courses.size == @choosers.size and are_laid_out(@firsts, @choosers, @lane_count)

spec fn are_laid_out(firsts: [Size; lanes + 1], choosers: [u8], lane_count: Int) -> Bool {
  require 0 <= lane_count <= lanes

  firsts[0] == 0 and firsts[lane_count] <= choosers.size and every lane in 0..lane_count {
    firsts[lane] <= firsts[lane + 1] <= firsts[lane_count]
      and every at in firsts[lane]..firsts[lane + 1] { choosers[at] == lane }
  }
}

fn Choices.make_room(edit self, size: Size) {
  claim @courses.size >= size and (old @courses).is_prefix_of(@courses)

  if size <= @courses.size { return }
  @starts.grow_to(size + 4 * lanes, 0)
  @courses.grow_to(size + 4 * lanes, 0)
  @choosers.grow_to(size + 4 * lanes, 0)
}

// Adds the next lane's choices.
fn Choices.push(edit self, courses: [u32]) {
  lane = Lane(@lane_count)
  (first, end) = (@firsts[lane], @firsts[lane] + courses.size)
  @make_room(end)
  @courses[first..end].copy_from(courses)
  @choosers[first..end].fill(u8(lane))
  @firsts[lane + 1] = end
  @lane_count += 1
}

pub spec fn Choices.by(self, lane: Lane) -> [u32] {
  require lane < @lane_count

  @courses[@firsts[lane]..@firsts[lane + 1]]
}

pub fn Choices.of(self, lane: Lane) -> [u32] { @courses[@firsts[lane]..@firsts[lane + 1]] }

// Up to a tile of applicants.
pub data Batch {
  size: Int where 0 <= it <= lanes = 0,
  tile: ApplicantTile,
  labels: [Label; lanes] = [0; lanes],
  choices: Choices = Choices {},
}

pub fn Batch.of(applicants: [Applicant], subject_count: Size, edit labels: Labels) -> Batch {
  var batch = Batch { size: applicants.size, tile: ApplicantTile(subject_count) }
  labels.make_room(applicants.size)
  for lane, applicant in applicants {
    batch.tile.set(lane, applicant)
    batch.labels[lane] = labels.add(applicant.id, applicant.name)
    batch.choices.push(applicant.choices.map(course => u32(course)))
  }

  batch
}

// The rows of a tile, as they're being read.
type Rows {
  count: Int where 0 <= it <= lanes = 0,
  starts: [Size; lanes] = [0; lanes],
  ends: [Size; lanes] = [0; lanes],     // Where each one's LF or CR LF is.
  cursors: [Size; lanes] = [0; lanes],  // Where each one's next cell starts.
  is_odd: [Bool; lanes] = [false; lanes],
  ids: [Span; lanes] = [Span {}; lanes],
  names: [Span; lanes] = [Span {}; lanes],
}

// Passes `add` the applicants in `text[start..end]`, which has to end with a line feed. Every batch
// but the last is full.
pub fn scan(text: [u8], start: Size, end: Size, layout: Layout, edit labels: Labels, add: fn(Batch))
    fails Unreadable {
  require end + padding <= text.size, start >= end or text[end - 1] == '\n'

  var rows = Rows {}, batch = Batch { tile: ApplicantTile(layout.header.subjects.size) }, at = start
  while at < end {
    (rows.count, rows.is_odd) = (0, [false; lanes])
    while at < end and rows.count < lanes { at = find_rows(text, at, end, edit rows) }
    batch.size = rows.count
    for index, field in layout.fields {
      is_last = index == layout.fields.size - 1
      match field {
        :id => read_words(text, is_last, true, edit rows)
        :name => read_words(text, is_last, false, edit rows)
        :utme => read_utme(text, is_last, edit rows, edit batch.tile.utme)
        :choices => read_choices(text, is_last, layout.codes, edit rows, edit batch.choices)
        :grades(subjects) => read_grades(text, is_last, subjects, edit rows, edit batch.tile.grades)
        :unnamed => for lane in 0..rows.count {
          rows.end_cell(text, lane, rows.cursors[lane], is_last, true)
        }
      }
    }

    labels.make_room(rows.count)
    if rows.is_odd.has(true) {
      finish_odd_rows(text, rows, layout, edit labels, edit batch)
    } else {
      add_labels(text, rows, edit labels, edit batch.labels)
    }

    add(batch)
  }
}

// Takes as many rows as there's room for, adds those that aren't blank, and returns where the next
// one starts. No cell may hold a line break, so each line is a row.
simd fn find_rows(text: [u8], start: Size, end: Size, edit rows: Rows) -> Size {
  var line_feeds = [Size(0); lanes + 64], found: Size = 0, at = start
  room = lanes - rows.count
  while found < room and at < end {
    window = text[at..at + 64]
    var feeds = masks.bitmask_x64(k => window[k] == '\n')

    // The first is stored even if there's none, since a branch on that would often be mispredicted.
    loop {
      line_feeds[found] = at + masks.first_set_bit(feeds)
      found += Int(feeds != 0)
      feeds = masks.clear_first_set_bit(feeds)
      if feeds == 0 { break }
    }

    at += 64
  }

  var next = start, count: Int = rows.count
  for line_feed in line_feeds[..min(found, room)] {
    if line_feed >= end { break }
    if sheet.is_surely_text(text[next]) or not sheet.is_blank_row(text[next..line_feed + 1]) {
      rows.starts[count] = next
      rows.cursors[count] = next
      rows.ends[count] = line_feed - Int(text[line_feed - 1] == '\r')
      count += 1
    }

    next = line_feed + 1
  }

  rows.count = count
  next
}

// Moves on from a cell whose tidy bytes stop at `stop`, if that's where the cell ends.
inline fn Rows.end_cell(
  edit self,
  text: [u8],
  lane: Lane,
  stop: Size,
  is_last: Bool,
  is_tidy: Bool,
) {
  if is_tidy and (if is_last { stop == @ends[lane] } else { text[stop] == ',' }) {
    @cursors[lane] = stop + 1
  } else {
    @is_odd[lane] = true
  }
}

// Returns the bits below the lowest one that's set.
inline fn below_first(mask: u64) -> u64 { (mask -% 1) & ~mask }

// Reads ids or names.
simd fn read_words(text: [u8], is_last: Bool, is_id: Bool, edit rows: Rows) {
  for lane in 0..rows.count {
    start = copy rows.cursors[lane]
    window = text[start..start + 64]

    // Letters, digits, spaces, dots and slashes, with no space or sign at the start, and no space
    // at the end, are always bare. The exception is a cell that starts with ID.
    usual = masks.bitmask_x32(k => {
      ((window[k] | 0x20) -% 'a' < 26) | (window[k] -% '.' < 12) | (window[k] == ' ')
    })

    var size = (~usual).trailing_zeros(), is_tidy = true
    is_usual = size > 0
      and window[0] >= '0'
      and window[size - 1] != ' '
      and (window[size] == ',' or start + size == rows.ends[lane])
      and window.load_le16(0) != "ID".bytes.load_le16(0)
    if not is_usual {
      size = min(window.find_or_end(','), rows.ends[lane] - start)
      is_tidy = if size == 0 { not is_id } else { is_bare(window[..size]) }
    }

    if is_id {
      rows.ids[lane] = Span { start, size }
    } else {
      rows.names[lane] = Span { start, size }
    }

    rows.end_cell(text, lane, start + size, is_last, is_tidy)
  }
}

fn is_bare(cell: [u8]) -> Bool {
  cell.utf8() is some(text) and text == sheet.trim(text) and sheet.is_bare(text)
}

simd fn read_utme(text: [u8], is_last: Bool, edit rows: Rows, edit scores: [i16; lanes]) {
  scores = [nobody; lanes]
  for lane in 0..rows.count {
    start = copy rows.cursors[lane]
    digits = u64(text.load_le32(start) ^ 0x3030_3030)

    // Adding 0x76 sets the top bit of each byte that's more than 9.
    size = ((((digits + 0x76_7676) | digits) & 0x80_8080) | 0x8000_0000).trailing_zeros() / 8
    padded = digits << (8 * (3 - size))
    utme = (padded & 0xff) * 100 + ((padded >> 8) & 0xff) * 10 + ((padded >> 16) & 0xff)
    scores[lane] = i16(utme)
    rows.end_cell(text, lane, start + size, is_last, size > 0 and utme <= max_utme)
  }
}

// First finds where each code starts, and then looks them all up in one loop. A loop over each
// row's codes would be mispredicted in nearly every row.
fn read_choices(
  text: [u8],
  is_last: Bool,
  codes: CodeTable,
  edit rows: Rows,
  edit choices: Choices,
) {
  cells = copy rows.cursors
  while not find_codes(text, is_last, edit rows, edit choices) {
    choices.make_room(2 * choices.courses.size + 1)
    rows.cursors = cells
  }

  count = choices.firsts[rows.count]
  codes.find_all(text, choices.starts[..count], edit choices.courses[..count])
  mark_bad_choices(
    choices.courses[..count],
    choices.choosers[..count],
    codes.course_count,
    edit rows.is_odd,
  )
}

// Returns false if `choices` has too little room.
simd fn find_codes(text: [u8], is_last: Bool, edit rows: Rows, edit choices: Choices) -> Bool {
  claim if result { choices.lane_count == rows.count }

  choices.lane_count = 0
  edit firsts = choices.firsts
  edit starts = choices.starts[..]
  edit choosers = choices.choosers[..starts.size]
  var count: Size = 0
  for lane in 0..rows.count {
    invariant count == firsts[lane] and are_laid_out(firsts, choosers, lane)

    var at = copy rows.cursors[lane], carry: u64 = 0
    loop {
      invariant firsts[lane] <= count <= choosers.size and are_laid_out(firsts, choosers, lane)

      if count + 64 > starts.size { return false }
      window = text[at..at + 64]
      letters = masks.bitmask_x64(k => window[k] > ',')
      stops = ~(letters | masks.bitmask_x64(k => window[k] == ' '))
      found = letters & ~((letters <<% 1) | carry) & below_first(stops)

      // No two codes start side by side.
      prove found.count_ones() <= 32 by bits
      choosers[count..count + 32].copy_from([u8(lane); 32])
      list_bits(found, at, edit starts[count..count + 64])
      count += found.count_ones()
      at += masks.first_set_bit(stops)
      if stops != 0 { break }
      carry = letters >> 63
    }

    firsts[lane + 1] = count
    rows.end_cell(text, lane, at, is_last, true)
  }

  choices.lane_count = rows.count
  true
}

// The first few are written whether or not they're there, to save a branch.
inline fn list_bits(bits: u64, offset: Size, edit positions: [Size]) {
  var rest = bits
  for k in 0..6 {
    positions[k] = offset + masks.first_set_bit(rest)
    rest = masks.clear_first_set_bit(rest)
  }

  if rest == 0 { return }
  for k in 6..bits.count_ones() {
    positions[k] = offset + masks.first_set_bit(rest)
    rest = masks.clear_first_set_bit(rest)
  }
}

// Marks the rows that choose an unknown course, or one course twice.
fn mark_bad_choices(
  courses: [u32],
  choosers: [u8],
  course_count: Size,
  edit is_odd: [Bool; lanes],
) {
  require choosers.size == courses.size

  var last_choosers = List.filled(course_count, u8(lanes))
  for at, course in courses {
    if course < course_count and last_choosers[course] != choosers[at] {
      last_choosers[course] = choosers[at]
    } else {
      is_odd[choosers[at]] = true
    }
  }
}

// The points and the letter that go with each digit of a grade.
const grade_points: [u8; 16] = [0, 9, 8, 7, 6, 5, 4, 3, 2, 1, 0, 0, 0, 0, 0, 0]
const grade_letters: [u8; 16] = [0, 'a', 'b', 'b', 'c', 'c', 'c', 'd', 'e', 'f', 0, 0, 0, 0, 0, 0]

// Reads a run of columns, one for each of these subjects.
simd fn read_grades(
  text: [u8],
  is_last: Bool,
  subjects: [Subject],
  edit rows: Rows,
  edit grades: [[u8; lanes]],
) {
  require 1 <= subjects.size <= max_run

  var digits = [[u8(0); lanes]; max_run]
  for lane in 0..rows.count {
    start = copy rows.cursors[lane]
    window = text[start..start + 66]
    var commas = masks.bitmask_x64(k => window[k] == ',')
    var letters =
      masks.bitmask_x64(k => (window[k] | 0x20) == grade_letters[min(window[k + 1] -% '0', 15)])
    letters &= ~(letters <<% 2)  // Two grades in one cell aren't tidy.

    var stops = ~(commas | letters | (letters <<% 1))
    if not is_last {
      var later = commas
      for _ in 1..subjects.size { later = masks.clear_first_set_bit(later) }
      stops |= later
    }

    (commas, letters) = (commas & below_first(stops), letters & below_first(stops))
    is_tidy = commas.count_ones() == subjects.size - 1
    rows.end_cell(text, lane, start + masks.first_set_bit(stops), is_last, is_tidy)
    if not is_tidy { continue }

    // Each earlier column took a comma, and each earlier grade took two more bytes.
    var grade_bytes = 0
    while letters != 0 {
      at = masks.first_set_bit(letters)
      digits[at - grade_bytes][lane] = window[at + 1]
      grade_bytes += 2
      letters = masks.clear_first_set_bit(letters)
    }
  }

  for column, subject in subjects {
    edit points = grades[subject]
    for k in 0..lanes { points[k] = grade_points[digits[column][k] & 15] }
  }
}

simd fn add_labels(text: [u8], rows: Rows, edit labels: Labels, edit added: [Label; lanes]) {
  for lane in 0..rows.count {
    added[lane] = labels.add_bare(text, rows.ids[lane], rows.names[lane])
  }
}

// Adds everyone's labels, and replaces whatever was read from the odd rows.
fn finish_odd_rows(text: [u8], rows: Rows, layout: Layout, edit labels: Labels, edit batch: Batch)
    fails Unreadable {
  var applicants = parse_odd_rows(text, rows, layout), choices = Choices {}
  applicants.reverse()
  for lane in 0..rows.count {
    if not rows.is_odd[lane] {
      batch.labels[lane] = labels.add_bare(text, rows.ids[lane], rows.names[lane])
      choices.push(batch.choices.of(lane))
      continue
    }

    applicant = applicants.pop() else panic("each odd row is one applicant")
    batch.tile.set(lane, applicant)
    batch.labels[lane] = labels.add(applicant.id, applicant.name)
    choices.push(applicant.choices.map(course => u32(course)))
  }

  batch.choices = choices
}

fn parse_odd_rows(text: [u8], rows: Rows, layout: Layout) -> List<Applicant> fails Unreadable {
  // The blank line stops a byte-order mark in the first cell from being taken for the file's own.
  var odd: List<u8> = ['\n']
  for lane in 0..rows.count {
    end = rows.ends[lane]
    if rows.is_odd[lane] {
      odd.extend(text[rows.starts[lane]..end + 1 + Int(text[end] == '\r')])
    }
  }

  applicant_file.parse_rows(
    odd.utf8() else fail Unreadable {},
    layout.header,
    layout.catalog,
  ) catch _ {
    fail Unreadable {}
  }
}
