import random
import ./plain_admission

// Returns the applicants that the scanner finds after the first line, or none if it can't.
fn scanned(text: [u8], catalog: Catalog) -> List<Applicant>? {
  start = text.find_or_end('\n') + 1
  header = applicant_file.parse_header(text[..start].utf8_lossy(), catalog)
  var labels = Labels(true), batches = List<Batch>()

  // What follows the rows is the start of another section, which could be anything.
  padded = concat([text, "\"\n,A1".repeat(padding)])
  scan(
    padded,
    start,
    text.size,
    Layout(header, catalog),
    edit labels,
    batch => batches.push(batch),
  ) catch _ {
    return none
  }

  batches.flat_map(batch => {
    expect batch.choices.lane_count == batch.size
    expect batch.tile.utme[batch.size..].all(utme => utme == nobody)
    List.filled_by(batch.size, lane => Applicant {
      id: labels.id(batch.labels[lane]).utf8_lossy(),
      name: labels.name(batch.labels[lane]).utf8_lossy(),
      utme: batch.tile.utme[lane],
      grades: batch.tile.grades.map(row => row[lane]),
      choices: batch.choices.of(lane).map(course => Size(course)),
    })
  })
}

fn parsed(bytes: [u8], catalog: Catalog) -> List<Applicant>? {
  text = try bytes.utf8()
  header = applicant_file.parse_header(text, catalog)
  rows = try text.slice(bytes.find_or_end('\n'), text.size)
  applicant_file.parse_rows(rows, header, catalog) catch _ { return none }
}

test "the scanner reads what the plain reader does" (seed: u32) {
  var rng = random.new(seed)
  count = if rng.below(20) == 0 { 2 * lanes + 1 } else { rng.below(12) }
  (courses, applicants) = plain_admission.random_files(edit rng, rng.below(30), count)
  catalog = course_file.parse(courses)
  expect scanned("{applicants}\n", catalog) == applicant_file.parse(applicants, catalog).applicants
}

test "the scanner refuses just the damaged rows that the plain reader does" (seed: u32) {
  var rng = random.new(seed)
  (courses, applicants) = plain_admission.random_files(edit rng, 12, 3)
  catalog = course_file.parse(courses)
  for _ in 0..10 {
    var text = copy applicants.bytes
    for _ in 0..rng.between(1, 2) {
      at = rng.between(text.find_or_end('\n') + 1, text.size - 1)
      pieces = ["", ",", "\"", "\r", "\n", " ", "A1", "C1", " C1", "0", "9", "\u{feff}"]
      piece: List<u8> = if rng.below(4) == 0 {
        [u8(rng.below(256))]
      } else {
        pieces[rng.below(pieces.size)].bytes
      }

      text.replace_range(at, at + rng.below(2), piece)
    }

    text.push('\n')
    expect scanned(text, catalog) == parsed(text, catalog)
  }
}

const two_courses = "code,name,places,minimum_utme,utme_weight,requirements\nA,a,1,0,1,\nB,b,1,0,1,"

test "a row of spaces that aren't ASCII is blank" {
  row = each("\u{feff}", "\u{a0},,\u{3000},", ",\u{200b}", "\"\u{a0}\"")
  expect scanned("id,name,utme,choices\n{row}\n1,A,1,\n{row}\n", Catalog {})?.size == 1
}

test "any byte at any place in a row is read as the plain reader would" {
  catalog = course_file.parse(two_courses)
  header = "id,name,utme,choices,S,T,U\n"
  file = "{header}I1,A b,300,A B,A1,,f9\n"
  for at in header.size..file.size - 1 {
    for byte in 0..256 {
      var text = copy file.bytes
      text[at] = u8(byte)
      expect scanned(text, catalog) == parsed(text, catalog)
    }
  }
}

test "a label is bare just if the CSV writer would leave it alone" {
  catalog = course_file.parse(two_courses)
  layout = Layout(applicant_file.parse_header("id,name,utme,choices", catalog), catalog)
  signs = ["", "I", "D", "e", "1", " ", ".", "/", "-"]
  pairs = signs.flat_map(first => signs.map(second => "{first}{second}"))
  names = pairs.flat_map(first => pairs.map(second => "{first}{second}"))
  rows = names.map(name => "1,{name},1,\n").join("")
  var labels = Labels(true), found = List<Label>()
  scan(rows + " ".repeat(padding), 0, rows.size, layout, edit labels, batch => {
    found.extend(batch.labels[..batch.size])
  })

  for at, name in names {
    expect labels.is_bare(found[at]) == sheet.is_bare(name.trim())
  }
}
