import file_details
import system { FakeDisk }
import ./admissions { Bidder }
import ./applicant_file
import ./course_file
import ./sections

with Fs, Disk, FileInfo, FileControl = FakeDisk.new()

// Every report has the course's code in it.
fn save_round(code: Str, folder: Path) fails io.Error {
  courses = "code,name,places,minimum_utme,utme_weight,requirements\n{code},Art,1,0,1,\n"
  applicants = "id,name,utme,choices\n1,Ada,9,{code}\n2,Musa,8,{code}\n"
  catalog = course_file.parse(courses) catch e { panic("{e.message}") }
  applications = applicant_file.parse(applicants, catalog) catch e { panic("{e.message}") }
  save(admissions.decide(sections.of_applications<Bidder>(applications, catalog)), folder)
}

fn contents(path: Path) -> Text? {
  if io.exists(path) { io.read(path).utf8_lossy() } else { none }
}

fn reports_in(folder: Path) -> List<Text?> {
  Report.all.map(report => contents(final_path(folder, report)))
}

test "a disk that fills up leaves the earlier results as they were" {
  save_round("OLD", "out")
  before = reports_in("out")
  Fs.free_bytes = each(0, 1500, 3500)
  expect save_round("NEW".repeat(300), "out") fails io.Error { reason: :full, .. }
  expect reports_in("out") == before
  expect io.list_names("out").size == Report.all.size
}

test "wherever a save stops, one set of results is whole" {
  save_round("OLD", "out")
  start = copy Fs.changes_tried
  save_round("OLD", "out")
  step = each(0..Fs.changes_tried - start)
  save_round("NEW", "new")
  before = reports_in("out")

  loses_power = each(false, true)
  if loses_power { Disk.power_loss_after = step } else { Fs.failing_changes = [step] }
  save_round("NEW", "out") catch _ {}
  if loses_power { Disk.restart(each(0..4)) }

  latest = Report.all.map(report => {
    contents(draft_path("out", report)) else contents(final_path("out", report))
  })

  expect reports_in("out") == before or latest == reports_in("new")
}

test "a new report has the permissions of the one that it replaces" {
  path = final_path("out", each(Report.all))
  mode = each(0o600, 0o640, 0o400, 0o664)
  save_round("OLD", "out")
  file_details.chmod(path, mode)
  save_round("NEW", "out")
  expect io.read(path).contains("NEW")
  expect file_details.metadata(path, false)?.mode == mode
}

fn mode_of(path: Path) -> Int? { file_details.metadata(path, false)?.mode }

fn modes_in(folder: Path) -> List<Int?> {
  Report.all.map(report => mode_of(final_path(folder, report)))
}

test "private reports stay private after a run that couldn't name its drafts" {
  save_round("OLD", "out")
  for report in Report.all { file_details.chmod(final_path("out", report), 0o600) }

  // The last change is a sync, and the one before it names the summary.
  start = copy Fs.changes_tried
  save_round("OLD", "out")
  Fs.failing_changes = [Fs.changes_tried - start - 2]
  expect save_round("NEW", "out") fails io.Error { .. }
  expect not io.exists(final_path("out", :summary))

  save_round("NEW", "out")
  expect modes_in("out").all(mode => mode == 0o600)
}

test "drafts that were about to be named pass their permissions on" {
  save_round("OLD", "out")
  for report in Report.all {
    file_details.chmod(final_path("out", report), 0o600)
    io.rename(final_path("out", report), draft_path("out", report))
  }

  save_round("NEW", "out")
  expect modes_in("out").all(mode => mode == 0o600)
}
