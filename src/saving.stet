// Replaces the reports in a folder, so that a run can stop at any moment and do no harm: the folder
// never mixes two runs' reports, and it only has summary.csv if it has all four.
//
// On its way to being offers.csv, a report has these hidden names:
// - It's written as a "new file", .offers.csv.new.
// - If it replaces an earlier report, it then waits as a "stand-in", .offers.csv.draft.
//   src/permissions.stet says why.
part permissions

import cores
import file_details
import io
import ./admissions { Outcome }
import ./reports { Report }
import ./writing

fn report_path(folder: Path, report: Report) -> Path { "{folder}/{report.file_name}" }

fn new_file_path(folder: Path, report: Report) -> Path { "{folder}/.{report.file_name}.new" }

fn stand_in_path(folder: Path, report: Report) -> Path { "{folder}/.{report.file_name}.draft" }

// Each step's comment says why it's safe to stop during it or after it.
pub fn save(outcome: Outcome, folder: Path) {
  io.make_folders(folder)
  _lock = io.lock("{folder}/")  // Two runs take turns.

  successors = {
    // 1. This only removes hidden files, and none that has a missing report's permissions.
    remove_leftovers(folder)

    // 2. The old reports aren't touched, and the next run's step 1 removes any new files.
    files = create_new_files(folder)
    writing.write_reports(outcome, files)

    // 3. The old reports still aren't touched. A file only becomes a stand-in once it's whole, and
    // has the right permissions.
    hand_over_permissions(files, folder)
  } catch e {
    remove_leftovers(folder) catch _ {}  // The first failure is the one to report.
    fail e
  }

  // 4. The summary goes first, so what's left isn't taken for a whole set. Each report that goes
  // has a stand-in, which is already durable.
  remove_old_reports(folder)

  // 5. No old report is left to mix with these, and the summary comes last.
  name_new_reports(successors, folder)
}

// Removes the hidden files of a run that stopped.
fn remove_leftovers(folder: Path) {
  for report in Report.all { io.remove(new_file_path(folder, report), durable: false) }
  for report in Report.all {
    if io.exists(stand_in_path(folder, report)) and not needs_stand_in(folder, report) {
      io.sync(folder)  // Otherwise a power cut could take the report's name too.
      io.remove(stand_in_path(folder, report), durable: false)
    }
  }
}

fn remove_old_reports(folder: Path) {
  io.remove(report_path(folder, :summary))

  // Freeing a large file takes a while, so each gets a core.
  rest = Report.all.filter(report => report is not :summary)
  _ = cores.map(rest, report => io.remove(report_path(folder, report), durable: false))
  io.sync(folder)
}

// `successors` has the hidden file that's to become each report.
fn name_new_reports(successors: [Path], folder: Path) {
  for report in Report.all {
    if report is :summary { io.sync(folder) }  // The other three have to outlast a power cut first.
    io.rename(successors[Int(report)], report_path(folder, report), durable: false)
  }

  io.sync(folder)
}

// Says whether saving would remove or replace this file.
pub fn would_overwrite(input: Path, folder: Path) -> Bool {
  Report.all.any(report => {
    io.is_same_file(input, report_path(folder, report))
      or io.is_same_file(input, new_file_path(folder, report))
      or io.is_same_file(input, stand_in_path(folder, report))
  })
}
