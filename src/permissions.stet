// Each report keeps the permissions that it last had, wherever a run stops (rule 11 of NOTES.md).
//
// A save removes every old report before it names a new one, so for a while only a hidden file has
// a report's permissions. A new file can't be trusted for those, since its run may have stopped
// before it got them. So it's renamed once it has them, and from then on stands in for the report.
// A report that has never been saved has no stand-in, and gets the usual permissions.
part of saving

// Says whether a run stopped after removing this report, and left just its stand-in.
fn needs_stand_in(folder: Path, report: Report) -> Bool {
  not io.exists(report_path(folder, report))
    and file_details.metadata(stand_in_path(folder, report), false)?.kind == :file
}

// Returns the file that has the permissions that this report last had, if it has ever had any.
fn predecessor(folder: Path, report: Report) -> Path? {
  if needs_stand_in(folder, report) { return stand_in_path(folder, report) }
  if io.exists(report_path(folder, report)) { report_path(folder, report) } else { none }
}

// Each starts with its predecessor's permissions, so that it's private while it's being written.
fn create_new_files(folder: Path) -> List<io.File> {
  Report.all.map(report => {
    io.create_new(new_file_path(folder, report), replacing: predecessor(folder, report))
  })
}

// Closes the new files, and makes a stand-in of each that has a predecessor. Returns where they all
// are then, once those names are durable.
fn hand_over_permissions(take files: List<io.File>, folder: Path) -> List<Path> {
  // These are looked up again, since a report may have changed while the files were being written.
  predecessors = Report.all.map(report => predecessor(folder, report))
  for at, file in take files {
    if predecessors[at] is some(earlier) { match_mode(file, earlier) }
  }

  successors = Report.all.map(report => {
    if predecessors[Int(report)] is none { return new_file_path(folder, report) }
    io.rename(new_file_path(folder, report), stand_in_path(folder, report), durable: false)
    stand_in_path(folder, report)
  })

  io.sync(folder)
  successors
}

// The modes differ if the report's has changed, or if the disk refused the new file's, which
// `create_new` lets pass. A file that couldn't have the same owner and group may be meant to allow
// less, so it's left alone.
fn match_mode(file: io.File, earlier: Path) {
  wanted = file_details.metadata(earlier, false) else return
  found = file_details.metadata_of(file)
  if found.mode != wanted.mode and (found.user, found.group) == (wanted.user, wanted.group) {
    _ = file_details.copy_permissions(io.open(earlier), file)
    file.sync()
  }
}
