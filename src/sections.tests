import random
import system { FakeDisk }
import tasks
import ./plain_admission

with Fs, Disk, FileInfo, FileControl = FakeDisk.new()

// Keeps a line about each applicant.
type Recorder { lines: List<Text> = [] }

Recorder is Collector {
  fn keeps_names() -> Bool { true }
  fn start(_checker: Checker) -> Recorder { Recorder {} }
  fn finish(take self, _checker: Checker) -> List<Text> { @lines }

  fn add(edit self, _checker: Checker, batch: Batch) {
    for lane in 0..batch.size {
      grades = batch.tile.grades.map(row => Int(row[lane]))
      @lines.push("{batch.tile.utme[lane]} {grades} {batch.choices.of(lane)}")
    }
  }
}

fn lines_of(roster: Roster<List<Text>>) -> List<Text> {
  var lines = List<Text>()
  for at, labels in roster.labels {
    var label: Size = 0
    for line in roster.sections[at] {
      lines.push("{labels.id(label).utf8_lossy()} {labels.name(label).utf8_lossy()} {line}")
      label = labels.after(label)
    }
  }

  lines
}

fn scanned(text: [u8], catalog: Catalog, section_size: Size) -> List<Text>? {
  io.save("a.csv", text)
  lines_of(try scan<Recorder>(io.open("a.csv"), catalog, section_size))
}

test "sections have the plain reader's applicants, wherever the file is cut" (seed: u32) {
  var rng = random.new(seed)
  (courses, text) = plain_admission.random_files(edit rng, 3, rng.between(1, 8))
  catalog = course_file.parse(courses)
  applications = applicant_file.parse(text, catalog)
  expect scanned(text, catalog, rng.between(10, 200))
    == lines_of(of_applications<Recorder>(applications, catalog))
}

fn count_of(rows: Str, section_size: Size) -> Int? {
  scanned("id,name,utme,choices\n{rows}", Catalog {}, section_size)?.size
}

test "each row is read once, even if a section starts or ends with it" {
  expect count_of("1,A,1,\r\n\n2,B,1,\n3,C,1,{each("", "\n", "\r\n")}", each(1..25)) == 3
}

test "a line inside a cell is never taken for a row" {
  expect count_of("1,\"A\n2,B,1,\n3,C\",1,\n", each(1..25)) is none
}

test "mistakes are left to the plain reader" {
  expect count_of(each("a,A,1,\nA,B,1,", "1,A,1,\r", "1,A,1,\n2,\"B"), each(1, 8, 100)) is none
}

test "a file that's edited during the scan is never read as part old and part new" {
  versions = [1, 2].map(utme => {
    "id,name,utme,choices\n" + List.filled_by(12, at => "{at},A,{utme},\n").join("")
  })

  whole = versions.map(text => scanned(text, Catalog {}, 8))
  file = io.open("a.csv")
  editor = io.open_to_write("a.csv")
  delay = 500us * each(0..8)
  _ = tasks.sleep(1s)  // So that the edit changes the time of the file.
  (found, _) = simulate(
    only: [],
    () => tasks.all(
      () => scan<Recorder>(file, Catalog {}, 8).map(roster => lines_of(roster)),
      () => {
        _ = tasks.sleep(delay)
        editor.write_at(0, versions[0])
      },
    ),
  )

  expect found is none or whole.has(found)
}
