// Reads the applicants file in sections, on all cores. Each core reads its own part of the file and
// keeps only what the command needs, so the whole text is never in memory.
import cores
import io
import parallel
import ./applicant_file { Applications }
import ./course_file { Catalog }
import ./ids
import ./labels { Labels }
import ./scanner { Batch, Layout, Unreadable, padding }
import ./tiles { Checker, lanes }

// Gathers what a command keeps of one section's applicants.
pub trait Collector {
  type Section: Owned + Copy
  keeps_names() -> Bool
  start(checker: Checker) -> Self
  add(edit self, checker: Checker, batch: Batch)
  finish(take self, checker: Checker) -> Self.Section
}

// The applicants, with an item in each list for each section.
pub data Roster<S> { checker: Checker, labels: List<Labels>, sections: List<S> }

// How far to look for the end of the header, or of a section's last row.
const max_line_size = 4096

// Returns none if the file has to be left to the plain reader. It may have a mistake, which that
// reader will explain.
pub fn scan_file<C: Collector>(path: Path, catalog: Catalog) -> Roster<C.Section>? {
  from catalog

  // A pipe can only be opened and read once.
  found = try io.stat(path)
  if found.kind is not :file { return none }

  // Sections have to be many to keep the cores busy, and small to stay in the cache.
  scan<C>(io.open(path), catalog, found.size.ceil_div(24).clamp(1 << 16, 1 << 19))
}

fn scan<C: Collector>(file: io.File, catalog: Catalog, section_size: Size) -> Roster<C.Section>? {
  from catalog
  require section_size > 0
  claim if succeeds and result is some(roster) { ids.all_differ(roster.labels) }

  before = file.stat()
  head = try file.read_exact(0, min(before.size, max_line_size))
  first = try head.find('\n') + 1
  header = applicant_file.parse_header(try head[..first].utf8(), catalog) catch _ { return none }
  layout = Layout(header, catalog)
  checker = Checker(catalog.courses, header.subjects.size)
  starts =
    List.filled_by((before.size - first).ceil_div(section_size), at => first + at * section_size)
  parts = cores.map(starts, start => {
    scan_section<C>(
      file,
      before.size,
      start,
      min(start + section_size, before.size),
      layout,
      checker,
    )
  }) catch Unreadable(_) {
    return none
  }

  after = file.stat()
  if after.size != before.size or after.modified != before.modified { return none }
  roster = roster_of(checker, parts)
  if ids.surely_differ(roster.labels) { roster } else { none }
}

// Reads the rows that begin in `start..end`.
fn scan_section<C: Collector>(
  file: io.File,
  file_size: Size,
  start: Size,
  end: Size,
  layout: Layout,
  checker: Checker,
) -> (Labels, C.Section) {
  offset = start - 1
  size = min(end + max_line_size, file_size) - offset
  var text = List<u8>.filled(size + 1 + padding, 0)
  if file.read_at(offset, edit text[..size]) < size { fail Unreadable {} }
  if offset + size == file_size and text[size - 1] != '\r' { text[size] = '\n' }

  var labels = Labels(C.keeps_names()), collector = C.start(checker)
  rows_end = line_start(text, end - offset)
  scanner.scan(
    text,
    line_start(text, 1),
    rows_end,
    layout,
    edit labels,
    batch => collector.add(checker, batch),
  )
  (labels.compact(), collector.finish(checker))
}

// Returns where the first line that begins at or after `at` does.
fn line_start(text: [u8], at: Size) -> Size {
  at + (text[at - 1..].find('\n') else fail Unreadable {})
}

// Makes a roster of what the plain reader found.
pub fn of_applications<C: Collector>(
  applications: Applications,
  catalog: Catalog,
) -> Roster<C.Section> {
  from catalog

  checker = Checker(catalog.courses, applications.subjects.size)
  parts = parallel.map(applications.applicants.chunks(16 * lanes).list(), section => {
    var labels = Labels(C.keeps_names()), collector = C.start(checker)
    for applicants in section.chunks(lanes) {
      collector.add(checker, Batch.of(applicants, applications.subjects.size, edit labels))
    }

    (labels.compact(), collector.finish(checker))
  })

  roster_of(checker, parts)
}

fn roster_of<S>(take checker: Checker, take parts: List<(Labels, S)>) -> Roster<S> {
  var roster = Roster<S> { checker, labels: [], sections: [] }
  for (labels, section) in take parts {
    roster.labels.push(labels)
    roster.sections.push(section)
  }

  roster
}
