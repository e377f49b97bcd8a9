// Applicants' ids and names, packed end to end, and ready to be copied into a row of a report.
import ./sheet

// Where an applicant's label starts. Labels are in the order of the file.
pub type Label = u32

// Labels are copied in blocks of this size, so there are always this many bytes after the last.
pub const block = 32

pub const max_bare_size = 255

// A label is the id's size, the text's size, and then the text, which is "id,name", or just the id
// if names aren't kept. If that can't go into CSV as it is, the id's size is 0, and the text is a
// position in `awkward`.
pub type Labels {
  pub readonly bytes: List<u8> = [],
  pub readonly end: Size = 0,
  pub readonly count: Size = 0,
  keeps_names: Bool,
  awkward: List<(Text, Text)> = [],
  // Each label that has been added, and then `end`.
  pub readonly starts: ProofOnly<List<Size>> = proof_only([0]),
}
  claim @starts.size == @count + 1 and @starts[0] == 0 and @starts[@count] == @end <= @bytes.size
  claim every at in 0..@count {
    @starts[at] + 2 <= @starts[at + 1] <= @end
      and @bytes.get(@starts[at] + 1) is some(size)
      and @starts[at + 1] == @starts[at] + 2 + size
  }

pub fn Labels.new(keeps_names: Bool) -> Labels { Labels { keeps_names } }

// This has to come before that many labels are added.
pub fn Labels.make_room(edit self, count: Size) {
  @bytes.grow_to(@end + count * (2 + max_bare_size) + 2 * block, 0)
}

pub fn Labels.add(edit self, id: Str, name: Str) -> Label {
  claim result == old @end and @starts == old @starts + [@end]

  label = Label(@end)
  text: Text = if @keeps_names { "{id},{name}" } else { id }
  if 0 < id.size
      and text.size <= max_bare_size
      and sheet.is_bare(id)
      and (not @keeps_names or sheet.is_bare(name)) {
    @add_text(u8(id.size), text)
  } else {
    @add_text(0, u32(@awkward.size).le_bytes())
    @awkward.push((id, if @keeps_names { name } else { "" }))
  }

  label
}

fn Labels.add_text(edit self, id_size: u8, text: [u8]) {
  @bytes[@end] = id_size
  @bytes[@end + 1] = u8(text.size)
  @bytes[@end + 2..@end + 2 + text.size].copy_from(text)
  @end += 2 + text.size
  @count += 1
  @starts = proof_only(@starts + [@end])
}

// A cell of at most two blocks. The text that it's in goes on for two blocks after `start`.
pub data Span { start: Size = 0, size: Int where 0 <= it <= 2 * block = 0 }

// Adds an id and a name that are known to be bare.
pub inline fn Labels.add_bare(edit self, text: [u8], id: Span, name: Span) -> Label {
  claim result == old @end and @starts == old @starts + [@end]

  label = Label(@end)
  size = if @keeps_names { id.size + 1 + name.size } else { id.size }
  edit room = @bytes[label..label + 5 * block]
  room[0] = u8(id.size)
  room[1] = u8(size)
  copy_span(text, id, edit room[2..])
  if @keeps_names {
    room[2 + id.size] = ','
    copy_span(text, name, edit room[3 + id.size..])
  }

  @end += 2 + size
  @count += 1
  @starts = proof_only(@starts + [@end])
  label
}

inline fn copy_span(text: [u8], span: Span, edit to: [u8]) {
  from = text[span.start..span.start + 2 * block]
  to[..block].copy_from(from[..block])
  if span.size > block { to[block..2 * block].copy_from(from[block..]) }
}

// Returns a copy with no room to spare.
pub fn Labels.compact(self) -> Labels {
  Labels {
    bytes: @bytes.first_items(@end + block),
    end: @end,
    count: @count,
    keeps_names: @keeps_names,
    awkward: @awkward,
    starts: @starts,
  }
}

pub inline fn Labels.after(self, label: Size) -> Size { label + 2 + @bytes[label + 1] }

pub inline fn Labels.prefetch(self, label: Size) {
  @bytes.prefetch(label)
  @bytes.prefetch(label + 1 + block)
}

pub inline fn Labels.is_bare(self, label: Size) -> Bool { @bytes[label] != 0 }

// The id that's read back from each label.
pub spec fn Labels.ids(self) -> List<List<u8>> {
  opaque

  claim result.size == @count and every at, id in result { id == @id_at(@starts[at]) }

  range_list(0, @count).map(at => @id_at(@starts[at]))
}

spec fn Labels.id_at(self, label: Size) -> List<u8> {
  opaque

  size = @bytes.get(label) else return []
  if size > 0 {
    return @bytes[min(label + 2, @bytes.size)..min(label + 2 + size, @bytes.size)]
  }

  if label + 6 <= @bytes.size and @awkward.get(@bytes.load_le32(label + 2)) is some((id, _)) {
    id.bytes
  } else {
    []
  }
}

pub inline fn Labels.id(self, label: Size) -> [u8] {
  claim result == @id_at(label)

  if not @is_bare(label) { return @awkward[@bytes.load_le32(label + 2)].0 }
  @bytes[label + 2..label + 2 + @bytes[label]]
}

pub fn Labels.name(self, label: Size) -> [u8] {
  if not @is_bare(label) { return @awkward[@bytes.load_le32(label + 2)].1 }
  if not @keeps_names { return "" }
  @bytes[label + 3 + @bytes[label]..@after(label)]
}

// Where an applicant is. `row` counts the applicants in their section.
pub data Location { section: Size, row: Size, label: Label }

pub spec fn are_ascending(locations: [Location]) -> Bool {
  opaque

  every at, location in locations {
    every earlier in 0..at {
      (locations[earlier].section, locations[earlier].label) < (location.section, location.label)
    }
  }
}

// Returns everyone's, in the order of the file.
pub fn locations_of(sections: [Labels]) -> List<Location> {
  claim are_ascending(result)

  var locations = List<Location>()
  for section, labels in sections {
    invariant are_ascending(locations) and every each in locations { each.section < section }

    var label: Size = 0
    for row in 0..labels.count {
      invariant are_ascending(locations)

      locations.push(Location { section, row, label: Label(label) })
      label = labels.after(label)
    }
  }

  locations
}

test "labels give back what was added" (people: List<(Text, Text)>, keeps_names: Bool) {
  var labels = Labels(keeps_names)
  labels.make_room(people.size)
  added = people.map(((id, name)) => labels.add(id, name))
  var label = 0
  for at, (id, name) in people {
    expect added[at] == label and labels.id(label) == id.bytes
    expect labels.name(label).utf8() == if keeps_names { name[..] } else { "" }
    label = labels.after(label)
  }

  expect label == labels.end
}
