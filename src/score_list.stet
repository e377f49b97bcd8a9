// What `scores` prints: a row for each applicant and each course that they qualify for.
//
// Nothing may be printed until the whole file is known to be right, so the grades are kept, two to
// a byte, and are only checked against the courses as their rows are written.
import hint
import ./labels { Labels }
import ./output { Code, Output, put_code, put_number, put_text }
import ./scanner { Batch }
import ./sections { Collector, Roster }
import ./tiles { ApplicantTile, Checker, Scores, lanes, list_courses, nobody }

pub const header = "id,course,score\n"

pub type PackedTile { first_label: Size, utme: [i16; lanes], grade_pairs: List<[u8; lanes]> }

pub type Packer { tiles: List<PackedTile> = [] }

pub Packer is Collector {
  fn keeps_names() -> Bool { false }
  fn start(_checker: Checker) -> Packer { Packer {} }
  fn add(edit self, _checker: Checker, batch: Batch) { @tiles.push(pack(batch)) }
  fn finish(take self, _checker: Checker) -> List<PackedTile> { @tiles }
}

simd fn pack(batch: Batch) -> PackedTile {
  grades = batch.tile.grades
  var grade_pairs = List.filled(grades.size.ceil_div(2), [u8(0); lanes])
  for at, edit pairs in grade_pairs {
    low = grades[2 * at]
    high = grades[min(2 * at + 1, grades.size - 1)]
    for k in 0..lanes { pairs[k] = low[k] | (high[k] <<% 4) }
  }

  PackedTile { first_label: batch.labels[0], utme: batch.tile.utme, grade_pairs }
}

simd fn unpack(packed: PackedTile, edit tile: ApplicantTile) {
  tile.utme = packed.utme
  for subject, edit grades in tile.grades {
    pairs = packed.grade_pairs[subject / 2]
    if subject % 2 == 0 {
      for k in 0..lanes { grades[k] = pairs[k] & 15 }
    } else {
      for k in 0..lanes { grades[k] = pairs[k] >> 4 }
    }
  }
}

// The rows come in parts, which can be written on different cores.
pub data Part { labels: read Labels, tiles: [PackedTile] }

const tiles_per_part = 4

pub fn parts_of(roster: Roster<List<PackedTile>>) -> List<Part> {
  var parts = List<Part>()
  for at, section in roster.sections {
    for tiles in section.chunks(tiles_per_part) {
      parts.push(Part { labels: roster.labels[at], tiles })
    }
  }

  parts
}

pub fn Part.rows(self, checker: Checker, codes: [Code]) -> Output {
  var tile = ApplicantTile(checker.subject_count), scores = checker.blank_scores()
  var rows = Output(1 << 18)
  for packed in @tiles {
    unpack(packed, edit tile)
    checker.check(tile, edit scores)
    add_rows(checker, scores, codes, @labels, packed, edit rows)
  }

  rows
}

simd fn add_rows(
  checker: Checker,
  scores: Scores,
  codes: [Code],
  labels: Labels,
  packed: PackedTile,
  edit rows: Output,
) {
  var label = packed.first_label, listed = List<u32>.filled(8 * scores.qualified.size, 0)
  for lane in 0..lanes {
    if packed.utme[lane] == nobody { break }
    count = list_courses(scores.qualified.size, group => scores.qualified[group][lane], edit listed)
    id_size = labels.bytes[label]
    for course in listed[..count] {
      score = checker.score(scores, lane, course)
      if id_size == 0 or not codes[course].is_plain() {
        hint.cold_path()
        rows.add_row([labels.id(label).utf8_lossy(), checker.courses[course].code, "{score}"])
        continue
      }

      rows.add_with((edit room) => {
        var at = put_text(edit room, 0, labels.bytes, label + 2, id_size, ',')
        at = put_code(edit room, at, codes[course], ',')
        put_number(edit room, at, score, '\n')
      })
    }

    label = labels.after(label)
  }
}
