// Options, files that can't be read, and the commands that invent files.
import server/scenarios { CommandResult, run_command, write_file }
import ../main {
  on_empty_machine, place_command, reply_header, saved_reports, with_five_applicants, with_sample,
}

test "a file that can't be read" with scenarios {
  with_sample(() => {
    expect run_command("scores x a.csv")
      == CommandResult { exit_code: 2, stderr: "admit: \"x\": no such file or folder\n" }
  })
}

test "changes needs a replies file that can be read" with scenarios {
  with_five_applicants(() => {
    expect run_command("changes c.csv a.csv").exit_code == 2
    expect run_command("changes c.csv a.csv --replies x")
      == CommandResult { exit_code: 2, stderr: "admit: \"x\": no such file or folder\n" }
  })
}

test "a second replies file doesn't replace the first" with scenarios {
  with_five_applicants(() => {
    write_file("first.csv", "{reply_header}1,U1,decline,MED\n")
    write_file("second.csv", "{reply_header}2,U5,accept,AGR\n")
    result = run_command("{place_command} --replies first.csv --replies second.csv")
    expect result.exit_code == 2 and result.stdout == ""
    expect result.stderr.contains("--replies was given twice")
    expect saved_reports().all(text => text is none)
  })
}

test "no command takes an option twice, however it's written" with scenarios {
  (command, option) = each(
    ("place c.csv a.csv --out other --out out", "--out"),
    ("place -o out c.csv a.csv --out=out", "--out"),
    ("place c.csv a.csv --out out -oout", "--out"),
    ("place --replies r.csv c.csv a.csv -o out --replies=r.csv", "--replies"),
    ("explain c.csv a.csv U1 --replies r.csv --replies r.csv", "--replies"),
    ("changes c.csv a.csv --replies r.csv --replies r.csv", "--replies"),
    ("invent-courses --count 1 --count 2", "--count"),
    ("invent-courses --seed 1 --count 1 --seed 1", "--seed"),
    ("invent-applicants c.csv --count 1 --count 2", "--count"),
    ("invent-applicants c.csv --seed 1 --count 1 --seed 2", "--seed"),
  )
  with_five_applicants(() => {
    result = run_command(command)
    expect result.exit_code == 2 and result.stdout == ""
    expect result.stderr.contains("{option} was given twice")
    expect saved_reports().all(text => text is none)
  })
}

test "invented applicants qualify for invented courses" with scenarios {
  on_empty_machine(() => {
    write_file("c.csv", run_command("invent-courses --count 3").stdout)
    write_file("a.csv", run_command("invent-applicants c.csv --count 9 --seed 5").stdout)
    expect run_command("scores c.csv a.csv").stdout.contains("\nU00000")

    write_file("c.csv", run_command("invent-courses --count 0").stdout)
    expect run_command("invent-applicants c.csv")
      == CommandResult { exit_code: 1, stderr: "admit: c.csv has no courses to choose\n" }
  })
}
