// Shares the writing of the reports among the cores. Each builds a part at a time, and writes it at
// its place in the report's file.
import cores
import io
import ./admissions { Outcome }
import ./output { Output }
import ./reports { Report }

// A file is synced each time that it grows by this much, so that the disk works while the cores do.
const sync_size = 8 << 20

// More cores than this would only wait for the files.
const max_workers = 16

// `files` has an empty file for each report. They're all synced when this returns.
pub fn write_reports(outcome: Outcome, files: [io.File]) {
  tables = reports.Tables(outcome)
  with Work = Board(outcome) {
    cores.each(min(cores.count(), max_workers), _ => {
      var rows = Output(0)
      while Work.next_job() is some(Job { report, part }) {
        report.add_part(outcome, tables, part, edit rows)
        rows = write_part(files[Int(report)], report, part, rows)
      }
    })
  }
}

// If the part is early, it's left for whoever finishes the one before. Returns an empty buffer.
fn write_part(file: io.File, report: Report, part: Size, take rows: Output) -> Output {
  var spare = Output(0)
  for (offset, ready) in take Work.finish_part(report, part, rows) {
    file.write_at(offset, ready.bytes())
    has_grown = offset / sync_size != (offset + ready.bytes().size) / sync_size
    if Work.count_written(report) or has_grown { file.sync() }
    spare = ready
  }

  spare.clear()
  spare
}

type Job { report: Report, part: Size }

// One report's parts. They may be finished in any order, but a part's place is only known once
// those before it are.
type Progress {
  unwritten: Size,
  next_part: Size = 0,
  size: Size = 0,
  early: Map<Size, Output> = Map(),
}

// What's left to do. `progress` has an item for each report.
type Board { jobs: List<Job>, progress: List<Progress> }

locked port Work = Board { next_job, finish_part, count_written }

fn Board.new(outcome: Outcome) -> Board {
  var jobs: List<Job> = [Job { report: :summary, part: 0 }]

  // Writes to one file have to take turns, so the two largest files are written side by side.
  counts = [Report.waiting, :alternatives].map(report => (report, report.part_count(outcome)))
  for part in 0..max(counts[0].1, counts[1].1) {
    for (report, count) in counts {
      if part < count { jobs.push(Job { report, part }) }
    }
  }

  for part in 0..Report.offers.part_count(outcome) { jobs.push(Job { report: :offers, part }) }
  jobs.reverse()
  Board {
    jobs,
    progress: Report.all.map(report => Progress { unwritten: report.part_count(outcome) }),
  }
}

fn Board.next_job(edit self) -> Job? { @jobs.pop() }

// Returns the parts that can now be written, with their offsets.
fn Board.finish_part(
  edit self,
  report: Report,
  part: Size,
  take rows: Output,
) -> List<(Size, Output)> {
  edit own = @progress[Int(report)]
  own.early[part] = rows

  var ready = List<(Size, Output)>()
  while take own.early.swap_remove(own.next_part) is some(next) {
    offset = copy own.size
    own.size += next.bytes().size
    own.next_part += 1
    ready.push((offset, next))
  }

  ready
}

// Returns true if that was the report's last part.
fn Board.count_written(edit self, report: Report) -> Bool {
  @progress[Int(report)].unwritten -= 1
  @progress[Int(report)].unwritten == 0
}

test "parts get their places in order, however they're finished" {
  var board = Board { jobs: [], progress: [Progress { unwritten: 3 }] }, placed = List<Text>()
  for part in each([0, 1, 2], [2, 1, 0], [1, 0, 2], [0, 2, 1]) {
    var rows = Output(0)
    rows.add(["ab", "", "cde"][part])
    for (offset, ready) in board.finish_part(:offers, part, rows) {
      placed.push("{offset} {ready.bytes().utf8_lossy()} {board.count_written(:offers)}")
    }
  }

  expect placed == ["0 ab false", "2  false", "2 cde true"]
}
