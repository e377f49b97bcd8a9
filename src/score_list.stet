// What `scores` prints: a row for each applicant and each course that they qualify for.
//
// Nothing may be printed until the whole file is known to be right, so the grades are kept, two to
// a byte, and are only checked against the courses as their rows are written.
import cores
import io
import tasks
import ./labels { Labels, block }
import ./output { Code, Output, code_size, put_code, put_id, put_number, small_numbers }
import ./scanner { Batch }
import ./sections { Collector, Roster }
import ./tiles { ApplicantTile, Checker, CourseLists, Lane, Scores, Scoring, lanes, nobody }

pub type PackedTile { first_label: Size, utme: [i16; lanes], grade_pairs: List<[u8; lanes]> }

pub type Packer { tiles: List<PackedTile> = [] }

pub Packer is Collector {
  fn keeps_names() -> Bool { false }
  fn start(_checker: Checker) -> Packer { Packer {} }
  fn add(edit self, _checker: Checker, batch: Batch) { @tiles.push(pack(batch)) }
  fn finish(take self, _checker: Checker) -> List<PackedTile> { @tiles }
}

simd fn pack(batch: Batch) -> PackedTile {
  grades = batch.tile.grades
  var grade_pairs = List.filled(grades.size.ceil_div(2), [u8(0); lanes])
  for at, edit pairs in grade_pairs {
    low = grades[2 * at]
    high = grades[min(2 * at + 1, grades.size - 1)]
    for k in 0..lanes { pairs[k] = low[k] | (high[k] <<% 4) }
  }

  PackedTile { first_label: batch.labels[0], utme: batch.tile.utme, grade_pairs }
}

simd fn unpack(packed: PackedTile, edit tile: ApplicantTile) {
  tile.utme = packed.utme
  for subject, edit grades in tile.grades {
    pairs = packed.grade_pairs[subject / 2]
    if subject % 2 == 0 {
      for k in 0..lanes { grades[k] = pairs[k] & 15 }
    } else {
      for k in 0..lanes { grades[k] = pairs[k] >> 4 }
    }
  }
}

// The rows come in parts, which are written on different cores.
type Part { labels: read Labels, tiles: [PackedTile] }

const tiles_per_part = 8

fn parts_of(roster: Roster<List<PackedTile>>) -> List<Part> {
  var parts = List<Part>()
  for at, section in roster.sections {
    for tiles in section.chunks(tiles_per_part) {
      parts.push(Part { labels: roster.labels[at], tiles })
    }
  }

  parts
}

// Each core prints its own parts, while they're still in its cache, so it has to wait for its turn.
type Counts { taken: Size = 0, printed: Size = 0, changed: tasks.Notify }

locked port Turns = Counts { take_part, is_due, end_turn }

fn Counts.take_part(edit self) -> Size { replace(edit @taken, @taken + 1) }

fn Counts.is_due(self, part: Size) -> Bool { @printed == part }

fn Counts.end_turn(edit self) {
  @printed += 1
  @changed.wake_all()
}

pub fn print(roster: Roster<List<PackedTile>>) fails io.Error {
  io.with_stdout(add => add("id,course,score\n"))
  parts = parts_of(roster)
  formats = Formats(roster.checker)
  changed = tasks.Notify.new()
  with Turns = Counts { changed } {
    cores.each(min(cores.count(), parts.size).clamp(1, 256), _ => {
      var tile = ApplicantTile(roster.checker.subject_count)
      var scores = roster.checker.blank_scores(), rows = Output(0)
      var lists = CourseLists(scores)
      loop {
        at = Turns.take_part()
        part = parts.get(at) else break
        for packed in part.tiles {
          unpack(packed, edit tile)
          roster.checker.check(tile, edit scores)
          add_rows(roster.checker, scores, formats, part.labels, packed, edit lists, edit rows)
        }

        // The wait only ends early if another core has failed.
        if not changed.wait_until(() => Turns.is_due(at)) { break }
        io.with_stdout(add => add(rows.bytes()))
        Turns.end_turn()
        rows.clear()
      }
    })
  }
}

// All that a usual row needs to know about its course. `start` is the code and its comma.
type Usual {
  start: [u8; code_size] = [0; code_size],
  start_size: u32 where it <= code_size = 0,
  row: u32 = 0,
  utme_weight: u32 = 0,
  base_points: u32 = u32.max_value(),  // By default, no score is small enough to be usual.
}

// These have an item for each course.
type Formats { codes: List<Code>, usual: List<Usual> }

fn Formats.new(checker: Checker) -> Formats {
  codes = output.codes_of(checker.courses)
  usual = List.filled_by(checker.courses.size, course => {
    Scoring { method, row, utme_weight, base_points, .. } = checker.scorings[course]
    if method is not :narrow or not codes[course].is_bare() { return Usual {} }

    var start = [u8(0); code_size]
    start_size = u32(put_code(edit start, 0, codes[course], ','))
    Usual { start, start_size, row, utme_weight, base_points }
  })

  Formats { codes, usual }
}

simd fn add_rows(
  checker: Checker,
  scores: Scores,
  formats: Formats,
  labels: Labels,
  packed: PackedTile,
  edit lists: CourseLists,
  edit rows: Output,
) {
  applicant_count = packed.utme.find(nobody) else lanes
  lists.fill(scores, applicant_count)
  var label = packed.first_label
  for lane in 0..applicant_count {
    courses = lists.of(lane)
    var done: Size = 0
    if labels.short_id_cell(label) is some((id, id_size)) {
      (usual_count, size) = put_usual_rows(
        formats.usual,
        courses,
        scores.narrow_points(),
        lane,
        u16(packed.utme[lane]),
        id,
        id_size,
        edit rows.room(courses.size * usual_room),
      )
      rows.keep(size)
      done = usual_count
    }

    if done < courses.size {
      add_other_rows(
        checker,
        scores,
        lane,
        formats.codes,
        labels,
        label,
        courses[done..],
        edit rows,
      )
    }

    label = labels.after(label)
  }
}

const usual_room = block + code_size + 4

// Puts one applicant's rows for as long as they have a bare code, points that fit in a byte and a
// score below 1,000, and returns how many rows and bytes that was. `id` ends with its comma. This
// is kept small, and has no calls, so that its variables stay in registers.
simd fn put_usual_rows(
  formats: [Usual],
  courses: [u32],
  points: [[i8; lanes]],
  lane: Lane,
  utme: u16,
  id: [u8; block],
  id_size: u8,
  edit text: [u8],
) -> (Size, Size) {
  require id_size <= block

  var size: Size = 0
  for done, course in courses {
    row = points.get(formats[course].row) else return (done, size)
    score = Int(utme) * formats[course].utme_weight + formats[course].base_points + row[lane]
    digits = small_numbers.get(score) else return (done, size)
    edit room = text[size..size + usual_room]
    room[..block].copy_from(id)
    room[id_size..id_size + code_size].copy_from(formats[course].start)
    at = Int(id_size) + formats[course].start_size
    room.store_le32(at, digits)
    size += output.end_cell(edit room, at + ((digits >> 24) & 3), '\n')
  }

  (courses.size, size)
}

simd fn add_other_rows(
  checker: Checker,
  scores: Scores,
  lane: Lane,
  codes: [Code],
  labels: Labels,
  label: Size,
  courses: [u32],
  edit rows: Output,
) {
  for course in courses {
    score = checker.score(scores, lane, course)
    if not labels.is_bare(label) or not codes[course].is_bare() {
      rows.add_row([labels.id(label).utf8_lossy(), checker.courses[course].code, "{score}"])
      continue
    }

    rows.add_with((edit room) => {
      var at = put_id(edit room, 0, labels, label, ',')
      at = put_code(edit room, at, codes[course], ',')
      put_number(edit room, at, score, '\n')
    })
  }
}
