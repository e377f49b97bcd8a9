// What `place` does to the folder of results. src/saving.tests stops a save at each of its steps.
import server/scenarios { CommandResult, check_concurrent, read_file, run_command, write_file }
import ../main {
  art_course, awkwardly_named_applicants, four_applicants, overlapping_courses, reply_header,
  sample_applicants, with_files, with_five_applicants, with_sample,
}
import ../reports { Report }

test "the results never overwrite an input" with scenarios {
  with_sample(() => {
    write_file("waiting.csv", sample_applicants)
    expect run_command("place c.csv waiting.csv -o .")
      == CommandResult { exit_code: 1, stderr: "admit: the results would overwrite waiting.csv\n" }
    expect read_file("waiting.csv") == sample_applicants.utf8()
  })
}

test "an input isn't overwritten when the folder is given by name" with scenarios {
  with_files(overlapping_courses, four_applicants, () => {
    write_file("results/offers.csv", four_applicants)
    expect run_command("place c.csv results/offers.csv --out results") == CommandResult {
      exit_code: 1,
      stderr: "admit: the results would overwrite results/offers.csv\n",
    }
  })
}

test "the results never overwrite the replies" with scenarios {
  with_five_applicants(() => {
    write_file("offers.csv", reply_header)
    expect run_command("place c.csv a.csv -o . --replies offers.csv")
      == CommandResult { exit_code: 1, stderr: "admit: the results would overwrite offers.csv\n" }
    expect read_file("offers.csv") == reply_header
  })
}

test "a hidden file that was left behind is removed, unless it's an input" with scenarios {
  ending = each("new", "draft")
  with_sample(() => {
    write_file(".offers.csv.{ending}", sample_applicants)
    expect run_command("place c.csv .offers.csv.{ending} -o .").exit_code == 1
    expect read_file(".offers.csv.{ending}") == sample_applicants.utf8()
    expect run_command("place c.csv a.csv -o .").exit_code == 0
    expect Report.all.all(report => read_file(".{report.file_name}.{ending}") is none)
  })
}

// These give other results than the sample does.
fn write_art_files() {
  write_file("art.csv", art_course)
  write_file("artists.csv", awkwardly_named_applicants)
}

test "two runs at once leave one run's results" with scenarios {
  with_sample(() => {
    write_art_files()
    check_concurrent("place c.csv a.csv -o out", "place art.csv artists.csv -o out")
  })
}

test "whatever fails, the folder never mixes two runs, and a summary means that it's whole"
    with scenarios {
  with_sample(() => {
    write_art_files()
    _ = run_command("place art.csv artists.csv -o new")
    _ = run_command("place c.csv a.csv -o old")
    _ = run_command("place c.csv a.csv -o out")
    result = simulate(() => run_command("place art.csv artists.csv -o out"))

    found = Report.all.filter(report => read_file("out/{report.file_name}") is not none)
    runs = ["old", "new"].filter(run => {
      found.all(
        report => read_file("out/{report.file_name}") == read_file("{run}/{report.file_name}")
      )
    })

    expect not runs.is_empty()
    expect found == Report.all or not found.has(:summary)
    if result.exit_code == 0 { expect found == Report.all and runs == ["new"] }
  })
}
