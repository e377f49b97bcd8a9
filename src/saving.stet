// Saves the reports on all cores.
//
// Each is written to a hidden draft, and the old reports stay until every draft is synced. They go
// before any new one is named, so a run that's cut short can't leave new offers beside an old
// waiting list. The summary is the first to go and the last to come, so it marks a whole set.
import cores
import io
import ./admissions { Outcome }
import ./output { Output }
import ./reports { Report }

// A draft is synced each time that it grows by this much, so that the disk works while the cores
// do.
const sync_size = 8 << 20

// More cores than this would only wait for the files.
const max_workers = 16

type Job { report: Report, part: Size }

// One draft's parts. They may be finished in any order, but a part's place is only known once those
// before it are.
type Progress {
  unwritten: Size,
  next_part: Size = 0,
  size: Size = 0,
  early: Map<Size, Output> = Map(),
}

type Board { jobs: List<Job>, drafts: List<Progress> }

locked port Work = Board { next_job, finish_part, count_written }

fn Board.new(outcome: Outcome) -> Board {
  var jobs: List<Job> = [Job { report: :summary, part: 0 }]

  // Writes to one file have to take turns, so the two largest files are written side by side.
  counts = [Report.waiting, :alternatives].map(report => (report, report.part_count(outcome)))
  for part in 0..max(counts[0].1, counts[1].1) {
    for (report, count) in counts {
      if part < count { jobs.push(Job { report, part }) }
    }
  }

  for part in 0..Report.offers.part_count(outcome) { jobs.push(Job { report: :offers, part }) }
  jobs.reverse()
  Board {
    jobs,
    drafts: Report.all.map(report => Progress { unwritten: report.part_count(outcome) }),
  }
}

fn Board.next_job(edit self) -> Job? { @jobs.pop() }

// Returns the parts that can now be written, with their offsets.
fn Board.finish_part(
  edit self,
  report: Report,
  part: Size,
  take rows: Output,
) -> List<(Size, Output)> {
  edit draft = @drafts[Int(report)]
  draft.early[part] = rows

  var ready = List<(Size, Output)>()
  while take draft.early.swap_remove(draft.next_part) is some(next) {
    offset = copy draft.size
    draft.size += next.bytes().size
    draft.next_part += 1
    ready.push((offset, next))
  }

  ready
}

// Returns true if that was the draft's last part.
fn Board.count_written(edit self, report: Report) -> Bool {
  @drafts[Int(report)].unwritten -= 1
  @drafts[Int(report)].unwritten == 0
}

fn final_path(folder: Path, report: Report) -> Path { "{folder}/{report.file_name}" }

fn draft_path(folder: Path, report: Report) -> Path { "{folder}/.{report.file_name}.draft" }

pub fn save(outcome: Outcome, folder: Path) {
  io.make_folders(folder)
  _lock = io.lock("{folder}/")
  write_drafts(outcome, folder) catch e {
    remove_drafts(folder) catch _ {}  // The first failure is the one to report.
    fail e
  }

  remove_old_reports(folder)
  for report in Report.all {
    if report is :summary { io.sync(folder) }
    io.rename(draft_path(folder, report), final_path(folder, report), durable: false)
  }

  io.sync(folder)
}

// Says whether saving would remove or replace this file.
pub fn would_overwrite(input: Path, folder: Path) -> Bool {
  Report.all.any(report => {
    io.is_same_file(input, final_path(folder, report))
      or io.is_same_file(input, draft_path(folder, report))
  })
}

fn remove_drafts(folder: Path) {
  for report in Report.all { io.remove(draft_path(folder, report), durable: false) }
}

fn remove_old_reports(folder: Path) {
  io.remove(final_path(folder, :summary))

  // Freeing a large file takes a while, so each gets a core.
  rest = Report.all.filter(report => report is not :summary)
  _ = cores.map(rest, report => io.remove(final_path(folder, report), durable: false))
  io.sync(folder)
}

fn write_drafts(outcome: Outcome, folder: Path) {
  remove_drafts(folder)  // A run that was killed may have left some.
  files = Report.all.map(report => {
    io.create_new(draft_path(folder, report), replacing: final_path(folder, report))
  })

  tables = reports.Tables(outcome)
  with Work = Board(outcome) {
    cores.each(min(cores.count(), max_workers), _ => {
      var rows = Output(0)
      while Work.next_job() is some(Job { report, part }) {
        report.add_part(outcome, tables, part, edit rows)
        rows = write_part(files[Int(report)], report, part, rows)
      }
    })
  }

  io.sync(folder)
}

// If the part is early, it's left for whoever finishes the one before. Returns an empty buffer.
fn write_part(file: io.File, report: Report, part: Size, take rows: Output) -> Output {
  var spare = Output(0)
  for (offset, ready) in take Work.finish_part(report, part, rows) {
    file.write_at(offset, ready.bytes())
    has_grown = offset / sync_size != (offset + ready.bytes().size) / sync_size
    if Work.count_written(report) or has_grown { file.sync() }
    spare = ready
  }

  spare.clear()
  spare
}

test "parts get their places in order, however they're finished" {
  var board = Board { jobs: [], drafts: [Progress { unwritten: 3 }] }, placed = List<Text>()
  for part in each([0, 1, 2], [2, 1, 0], [1, 0, 2], [0, 2, 1]) {
    var rows = Output(0)
    rows.add(["ab", "", "cde"][part])
    for (offset, ready) in board.finish_part(:offers, part, rows) {
      placed.push("{offset} {ready.bytes().utf8_lossy()} {board.count_written(:offers)}")
    }
  }

  expect placed == ["0 ab false", "2  false", "2 cde true"]
}
