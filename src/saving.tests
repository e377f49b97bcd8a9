import file_details
import random
import system { FakeDisk }
import tasks
import ./admissions { Bidder }
import ./applicant_file
import ./course_file
import ./sections

with Fs, Disk, FileInfo, FileControl = FakeDisk.new()

// Every report has the course's code in it.
fn save_results(code: Str, folder: Path) fails io.Error {
  courses = "code,name,places,minimum_utme,utme_weight,requirements\n{code},Art,1,0,1,\n"
  applicants = "id,name,utme,choices\n1,Ada,9,{code}\n2,Musa,8,{code}\n"
  catalog = course_file.parse(courses) catch e { panic("{e.message}") }
  applications = applicant_file.parse(applicants, catalog) catch e { panic("{e.message}") }
  save(admissions.decide(sections.of_applications<Bidder>(applications, catalog)), folder)
}

// Returns how many changes it takes to replace the reports in "out".
fn save_and_count(code: Str) -> Size {
  start = copy Fs.changes_tried
  save_results(code, "out")
  Fs.changes_tried - start
}

type Stop = failure | kill | power_cut

// Stops the run after `step` changes to the disk, unless it has fewer. Returns whether it failed.
fn save_until(stop: Stop, step: Size, code: Str, power_seed: Int = 0) -> Bool {
  match stop {
    :failure => Fs.failing_changes = [step]
    :kill => Fs.failing_changes = [step] + List.filled(100, 0)  // So it can't clean up.
    :power_cut => Disk.power_loss_after = step
  }

  var has_failed = false
  save_results(code, "out") catch _ { has_failed = true }
  Fs.failing_changes = []
  if stop is :power_cut { Disk.restart(power_seed) }
  has_failed
}

fn contents(path: Path) -> Text? {
  if io.exists(path) { io.read(path).utf8_lossy() } else { none }
}

fn reports_in(folder: Path) -> List<Text?> {
  Report.all.map(report => contents(report_path(folder, report)))
}

fn mode_of(path: Path) -> Int? { file_details.metadata(path, false)?.mode }

fn modes_in(folder: Path) -> List<Int?> {
  Report.all.map(report => mode_of(report_path(folder, report)))
}

test "a disk that fills up leaves the earlier results as they were" {
  save_results("OLD", "out")
  before = reports_in("out")
  Fs.free_bytes = each(0, 1500, 3500)
  expect save_results("NEW".repeat(300), "out") fails io.Error { reason: :full, .. }
  expect reports_in("out") == before
  expect io.list_names("out").size == Report.all.size
}

test "wherever a save stops, one set of results is whole" {
  save_results("OLD", "out")
  step = each(0..save_and_count("OLD"))
  save_results("NEW", "new")
  before = reports_in("out")

  _ = save_until(each(Stop.all), step, "NEW", each(0..4))
  latest = Report.all.map(report => {
    contents(stand_in_path("out", report)) else contents(report_path("out", report))
  })

  expect reports_in("out") == before or latest == reports_in("new")
}

test "a new report has the permissions of the one that it replaces" {
  path = report_path("out", each(Report.all))
  mode = each(0o600, 0o640, 0o400, 0o664)
  save_results("OLD", "out")
  file_details.chmod(path, mode)
  save_results("NEW", "out")
  expect io.read(path).contains("NEW")
  expect file_details.metadata(path, false)?.mode == mode
}

test "private reports stay private after a run that couldn't name its stand-ins" {
  save_results("OLD", "out")
  for report in Report.all { file_details.chmod(report_path("out", report), 0o600) }

  // The last change is a sync, and the one before it names the summary.
  expect save_until(:failure, save_and_count("OLD") - 2, "NEW")
  expect not io.exists(report_path("out", :summary))

  save_results("NEW", "out")
  expect modes_in("out").all(mode => mode == 0o600)
}

test "stand-ins that were about to be named pass their permissions on" {
  save_results("OLD", "out")
  for report in Report.all {
    file_details.chmod(report_path("out", report), 0o600)
    io.rename(report_path("out", report), stand_in_path("out", report))
  }

  save_results("NEW", "out")
  expect modes_in("out").all(mode => mode == 0o600)
}

test "however many runs stop, each report keeps the permissions that it last had" (seed: u32) {
  var rng = random.new(seed), modes = List.filled(Report.all.size, 0o644)
  save_results("FIRST", "out")
  step_count = save_and_count("FIRST") + 2 * Report.all.size  // Leftovers take a few more.
  for run in 0..rng.between(1, 8) {
    for at, report in Report.all {
      path = report_path("out", report)
      if not io.exists(path) or rng.below(2) == 0 { continue }
      modes[at] = [0o600, 0o640, 0o400, 0o664][rng.below(4)]
      file_details.chmod(path, modes[at])
      io.sync(path)
    }

    _ = save_until(Stop.all[rng.below(3)], rng.below(step_count + 1), "RUN{run}", rng.below(9))
    for at, mode in modes_in("out") { expect mode is none or mode == modes[at] }

    found = reports_in("out").filter_map(text => text)
    codes = ["FIRST"] + List.filled_by(run + 1, each => "RUN{each}")
    expect codes.any(code => found.all(text => text.contains(code)))
    expect found.size == Report.all.size or not io.exists(report_path("out", :summary))
  }

  save_results("LAST", "out")
  for at, mode in modes_in("out") { expect mode == modes[at] }
  expect io.list_names("out").size == Report.all.size
}

test "wherever two runs in a row stop, nothing in a private set's folder is open to others" {
  set_time_limit(120s)
  save_results("OLD", "out")
  for report in Report.all { file_details.chmod(report_path("out", report), 0o600) }
  step_count = save_and_count("OLD")
  stop = each(Stop.all)
  for code in ["ONE", "TWO"] {
    _ = save_until(stop, each(0..step_count), code, 1)
    expect io.list_names("out").all(name => mode_of("out/{name}") == 0o600)
  }

  save_results("NEW", "out")
  expect modes_in("out").all(mode => mode == 0o600)
}

test "a report that has never been saved gets the usual permissions, whatever a run left" {
  (earlier_umask, umask) = each((0o022, 0o077), (0o077, 0o022))
  Fs.default_umask = earlier_umask
  step_count = save_and_count("OLD")
  io.remove_tree("out")
  _ = save_until(each(Stop.all), each(0..step_count), "OLD", 1)
  before = modes_in("out")

  Fs.default_umask = umask
  save_results("NEW", "out")
  for at, mode in modes_in("out") { expect mode == (before[at] else (0o666 & ~umask)) }
}

test "a change that the disk refuses doesn't take permissions away" {
  save_results("OLD", "out")
  _ = save_until(:failure, each(0..save_and_count("OLD")), "NEW")
  save_results("NEW", "out")
  expect modes_in("out").all(mode => mode == 0o644)
}

test "a report that's made private while its new file is being written stays private" {
  save_results("OLD", "out")
  _ = tasks.all(
    () => save_results("NEW", "out"),
    () => {
      while not io.exists(new_file_path("out", :summary)) { _ = tasks.sleep(100us) }
      file_details.chmod(report_path("out", :offers), 0o600)
    },
  )

  expect mode_of(report_path("out", :offers)) == 0o600
}
