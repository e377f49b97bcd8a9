// Applicants' ids and names, packed end to end, and ready to be copied into a row of a report.
import ./sheet

// Where an applicant's label starts. Labels are in the order of the file.
pub type Label = u32

// Labels are copied in blocks of this size, so there are always this many bytes after the last.
pub const block = 32

pub const max_bare_size = 255

// A label's text comes after its two sizes.
const text_offset = 2

// A label is the id's size, the text's size, and then the text, which is "id,name", or just the id
// if names aren't kept. If that can't go into CSV as it is, the id's size is 0, and the text is a
// position in `awkward`. No other module knows this layout.
pub type Labels {
  bytes: List<u8> = [],
  pub readonly end: Size = 0,
  pub readonly count: Size = 0,
  keeps_names: Bool,
  awkward: List<(Text, Text)> = [],
  // Each label that has been added, and then `end`.
  pub readonly starts: ProofOnly<List<Size>> = proof_only([0]),
}
  claim @starts.size == @count + 1 and @starts[0] == 0 and @starts[@count] == @end <= @bytes.size
  claim every at in 0..@count {
    @starts[at] + text_offset <= @starts[at + 1] <= @end
      and @bytes.get(@starts[at] + 1) is some(size)
      and @starts[at + 1] == @starts[at] + text_offset + size
  }

pub fn Labels.new(keeps_names: Bool) -> Labels { Labels { keeps_names } }

// This has to come before that many labels are added.
pub fn Labels.make_room(edit self, count: Size) {
  @bytes.grow_to(@end + count * (text_offset + max_bare_size) + 2 * block, 0)
}

pub fn Labels.add(edit self, id: Str, name: Str) -> Label {
  claim result == old @end and @starts == old @starts + [@end]

  label = Label(@end)
  text: Text = if @keeps_names { "{id},{name}" } else { id }
  if 0 < id.size
      and text.size <= max_bare_size
      and sheet.is_bare(id)
      and (not @keeps_names or sheet.is_bare(name)) {
    @add_text(u8(id.size), text)
  } else {
    @add_text(0, u32(@awkward.size).le_bytes())
    @awkward.push((id, if @keeps_names { name } else { "" }))
  }

  label
}

fn Labels.add_text(edit self, id_size: u8, text: [u8]) {
  @bytes[@end] = id_size
  @bytes[@end + 1] = u8(text.size)
  @bytes[@end + text_offset..@end + text_offset + text.size].copy_from(text)
  @end += text_offset + text.size
  @count += 1
  @starts = proof_only(@starts + [@end])
}

// A cell of at most two blocks. The text that it's in goes on for two blocks after `start`.
pub data Span { start: Size = 0, size: Int where 0 <= it <= 2 * block = 0 }

// Adds an id and a name that are known to be bare.
pub inline fn Labels.add_bare(edit self, text: [u8], id: Span, name: Span) -> Label {
  claim result == old @end and @starts == old @starts + [@end]

  label = Label(@end)
  size = if @keeps_names { id.size + 1 + name.size } else { id.size }
  edit room = @bytes[label..label + 5 * block]
  room[0] = u8(id.size)
  room[1] = u8(size)
  copy_span(text, id, edit room[text_offset..])
  if @keeps_names {
    room[text_offset + id.size] = ','
    copy_span(text, name, edit room[text_offset + id.size + 1..])
  }

  @end += text_offset + size
  @count += 1
  @starts = proof_only(@starts + [@end])
  label
}

inline fn copy_span(text: [u8], span: Span, edit to: [u8]) {
  from = text[span.start..span.start + 2 * block]
  to[..block].copy_from(from[..block])
  if span.size > block { to[block..2 * block].copy_from(from[block..]) }
}

// Returns a copy with no room to spare.
pub fn Labels.compact(self) -> Labels {
  Labels {
    bytes: @bytes.first_items(@end + block),
    end: @end,
    count: @count,
    keeps_names: @keeps_names,
    awkward: @awkward,
    starts: @starts,
  }
}

inline fn Labels.id_size(self, label: Size) -> u8 { @bytes[label] }

inline fn Labels.text_size(self, label: Size) -> u8 { @bytes[label + 1] }

pub inline fn Labels.after(self, label: Size) -> Size { label + text_offset + @text_size(label) }

pub inline fn Labels.prefetch(self, label: Size) {
  @bytes.prefetch(label)
  @bytes.prefetch(label + 1 + block)
}

// For a loop that goes through the labels in order.
pub inline fn Labels.prefetch_ahead(self, label: Size) { @bytes.prefetch(label + 2048) }

pub inline fn Labels.is_bare(self, label: Size) -> Bool { @id_size(label) != 0 }

// These two copy from a bare label to `room[at..]`, and return the position after that. They may
// overwrite up to a block.

pub inline fn Labels.copy_id(self, label: Size, edit room: [u8], at: Int) -> Int {
  @copy_text(label, @id_size(label), edit room, at)
}

pub inline fn Labels.copy_id_and_name(self, label: Size, edit room: [u8], at: Int) -> Int {
  @copy_text(label, @text_size(label), edit room, at)
}

inline fn Labels.copy_text(self, label: Size, size: u8, edit room: [u8], at: Int) -> Int {
  start = label + text_offset
  room[at..at + block].copy_from(@bytes[start..start + block])
  if size > block { room[at..at + size].copy_from(@bytes[start..start + size]) }

  at + size
}

// Returns a block that starts with the id and a comma, and the size of those two. It's none if the
// label isn't bare, or they don't fit.
pub inline fn Labels.short_id_cell(self, label: Size) -> ([u8; block], u8)? {
  size = @id_size(label)
  if not (0 < size < block) { return none }

  var cell = [u8(0); block]
  cell.copy_from(@bytes[label + text_offset..label + text_offset + block])
  for k in 0..block {
    cell[k] = if u8(k) == size { ',' } else { cell[k] }
  }

  (cell, size + 1)
}

// The id that's read back from each label.
pub spec fn Labels.ids(self) -> List<List<u8>> {
  opaque

  claim result.size == @count and every at, id in result { id == @id_at(@starts[at]) }

  range_list(0, @count).map(at => @id_at(@starts[at]))
}

spec fn Labels.id_at(self, label: Size) -> List<u8> {
  opaque

  size = @bytes.get(label) else return []
  start = label + text_offset
  if size > 0 {
    return @bytes[min(start, @bytes.size)..min(start + size, @bytes.size)]
  }

  if start + 4 <= @bytes.size and @awkward.get(@bytes.load_le32(start)) is some((id, _)) {
    id.bytes
  } else {
    []
  }
}

pub inline fn Labels.id(self, label: Size) -> [u8] {
  claim result == @id_at(label)

  if not @is_bare(label) { return @awkward[@bytes.load_le32(label + text_offset)].0 }
  @bytes[label + text_offset..label + text_offset + @id_size(label)]
}

pub fn Labels.name(self, label: Size) -> [u8] {
  if not @is_bare(label) { return @awkward[@bytes.load_le32(label + text_offset)].1 }
  if not @keeps_names { return "" }
  @bytes[label + text_offset + @id_size(label) + 1..@after(label)]
}

// Where an applicant is. `row` counts the applicants in their section.
pub data Location { section: Size, row: Size, label: Label }

pub spec fn are_ascending(locations: [Location]) -> Bool {
  opaque

  every at, location in locations {
    every earlier in 0..at {
      (locations[earlier].section, locations[earlier].label) < (location.section, location.label)
    }
  }
}

// Returns everyone's, in the order of the file.
pub fn locations_of(sections: [Labels]) -> List<Location> {
  claim are_ascending(result)

  var locations = List<Location>()
  for section, labels in sections {
    invariant are_ascending(locations) and every each in locations { each.section < section }

    var label: Size = 0
    for row in 0..labels.count {
      invariant are_ascending(locations)

      locations.push(Location { section, row, label: Label(label) })
      label = labels.after(label)
    }
  }

  locations
}

test "labels give back what was added" (people: List<(Text, Text)>, keeps_names: Bool) {
  var labels = Labels(keeps_names)
  labels.make_room(people.size)
  added = people.map(((id, name)) => labels.add(id, name))
  var label = 0
  for at, (id, name) in people {
    expect added[at] == label and labels.id(label) == id.bytes
    expect labels.name(label).utf8() == if keeps_names { name[..] } else { "" }
    label = labels.after(label)
  }

  expect label == labels.end
}

test "a bare label's cells are copied whole, whatever their size" {
  (id, name) = ("7".repeat(each(1, block - 1, block, block + 1, 251)), "Ada")
  var labels = Labels(true), room = List.filled(1 + max_bare_size, u8(0))
  labels.make_room(2)
  _ = labels.add("U1", "Musa")
  label = labels.add(id, name)

  id_end = labels.copy_id(label, edit room, 1)
  expect room[1..id_end] == id.bytes
  name_end = labels.copy_id_and_name(label, edit room, 1)
  expect room[1..name_end] == "{id},{name}".bytes

  short = labels.short_id_cell(label)
  expect (short is not none) == (id.size < block)
  if short is some((cell, size)) { expect cell[..size] == "{id},".bytes }
}
