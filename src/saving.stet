// Replaces the reports in a folder.
//
// Each is written to a hidden draft, and the old reports stay until every draft is synced. They go
// before any new one is named, so a run that's cut short can't leave new offers beside an old
// waiting list. The summary is the first to go and the last to come, so it marks a whole set.
//
// While a report is missing, only its draft has its permissions. So a draft that's to replace a
// report is renamed once it's finished, and from then on stands in for it.
import cores
import file_details
import io
import ./admissions { Outcome }
import ./reports { Report }
import ./writing

fn final_path(folder: Path, report: Report) -> Path { "{folder}/{report.file_name}" }

fn new_draft_path(folder: Path, report: Report) -> Path { "{folder}/.{report.file_name}.new" }

fn stand_in_path(folder: Path, report: Report) -> Path { "{folder}/.{report.file_name}.draft" }

pub fn save(outcome: Outcome, folder: Path) {
  io.make_folders(folder)
  _lock = io.lock("{folder}/")
  drafts = prepare_drafts(outcome, folder) catch e {
    remove_leftovers(folder) catch _ {}  // The first failure is the one to report.
    fail e
  }

  remove_old_reports(folder)
  for report in Report.all {
    if report is :summary { io.sync(folder) }
    io.rename(drafts[Int(report)], final_path(folder, report), durable: false)
  }

  io.sync(folder)
}

// Says whether saving would remove or replace this file.
pub fn would_overwrite(input: Path, folder: Path) -> Bool {
  Report.all.any(report => {
    io.is_same_file(input, final_path(folder, report))
      or io.is_same_file(input, new_draft_path(folder, report))
      or io.is_same_file(input, stand_in_path(folder, report))
  })
}

// Says whether a run stopped after removing this report, and left just its stand-in.
fn needs_stand_in(folder: Path, report: Report) -> Bool {
  not io.exists(final_path(folder, report))
    and file_details.metadata(stand_in_path(folder, report), false)?.kind == :file
}

// Returns the file that has the permissions that this report last had, if it has ever had any.
fn predecessor(folder: Path, report: Report) -> Path? {
  if needs_stand_in(folder, report) { return stand_in_path(folder, report) }
  if io.exists(final_path(folder, report)) { final_path(folder, report) } else { none }
}

fn remove_leftovers(folder: Path) {
  for report in Report.all { io.remove(new_draft_path(folder, report), durable: false) }
  for report in Report.all {
    if io.exists(stand_in_path(folder, report)) and not needs_stand_in(folder, report) {
      io.sync(folder)  // Otherwise a power cut could take the report's name too.
      io.remove(stand_in_path(folder, report), durable: false)
    }
  }
}

fn remove_old_reports(folder: Path) {
  io.remove(final_path(folder, :summary))

  // Freeing a large file takes a while, so each gets a core.
  rest = Report.all.filter(report => report is not :summary)
  _ = cores.map(rest, report => io.remove(final_path(folder, report), durable: false))
  io.sync(folder)
}

// Returns where each report's draft is, once they're all durable.
fn prepare_drafts(outcome: Outcome, folder: Path) -> List<Path> {
  remove_leftovers(folder)  // A run that was killed may have left some.
  write_drafts(outcome, folder)
  drafts = Report.all.map(report => {
    draft = new_draft_path(folder, report)
    if predecessor(folder, report) is none { return draft }
    io.rename(draft, stand_in_path(folder, report), durable: false)
    stand_in_path(folder, report)
  })

  io.sync(folder)
  drafts
}

fn write_drafts(outcome: Outcome, folder: Path) {
  files = Report.all.map(report => {
    io.create_new(new_draft_path(folder, report), replacing: predecessor(folder, report))
  })

  writing.write_reports(outcome, files)

  for report in Report.all {
    if predecessor(folder, report) is some(earlier) { match_mode(files[Int(report)], earlier) }
  }
}

// A draft gets its permissions when it's created. But `create_new` carries on if the disk refuses
// them, and the report's may have changed since. A draft that couldn't have the same owner and
// group may be meant to allow less.
fn match_mode(draft: io.File, earlier: Path) {
  wanted = file_details.metadata(earlier, false) else return
  found = file_details.metadata_of(draft)
  if found.mode != wanted.mode and (found.user, found.group) == (wanted.user, wanted.group) {
    _ = file_details.copy_permissions(io.open(earlier), draft)
    draft.sync()
  }
}
