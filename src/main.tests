// These tests run the real main on a simulated machine.
import server/scenarios { CommandResult, run_command, write_file }

const sample_courses: [u8] = embed "../sample/courses.csv"
const sample_applicants: [u8] = embed "../sample/applicants.csv"

// Runs a test's commands on a machine that has the sample files.
fn with_sample(scene: fn()) {
  scenarios.run(main, autostart: false, () => {
    write_file("courses.csv", sample_courses)
    write_file("applicants.csv", sample_applicants)
    scene()
  })
}

// Ekaette isn't here, since Agriculture is her only subject for two of AGR's requirements.
test "scores lists everyone who qualifies for each course" with scenarios {
  with_sample(() => {
    expect run_command("scores courses.csv applicants.csv") == CommandResult {
      stdout: """
        id,course,score
        1001,MED,383
        1001,CSC,367
        1001,AGR,359
        1001,ECO,362
        1002,MED,364
        1002,CSC,350
        1002,AGR,341
        1003,CSC,327
        1003,AGR,306
        1003,ECO,324
        1004,CSC,287
        1004,AGR,282
        1004,ECO,284
        1005,LAW,324
        1005,ECO,308
        1006,LAW,293
        1006,ECO,285

        """,
    }
  })
}

test "a mistake in a file gives its name and line" with scenarios {
  with_sample(() => {
    write_file("bad.csv", "id,name,utme,choices,English\n")
    expect run_command("scores courses.csv bad.csv") == CommandResult {
      exit_code: 1,
      stderr: "admit: bad.csv, line 1: there's no column called \"Mathematics\"\n",
    }
  })
}

test "a file that can't be read" with scenarios {
  with_sample(() => {
    expect run_command("scores x applicants.csv")
      == CommandResult { exit_code: 2, stderr: "admit: \"x\": no such file or folder\n" }
  })
}

test "invented applicants qualify for invented courses" with scenarios {
  with_sample(() => {
    write_file("c.csv", run_command("invent-courses --count 3").stdout)
    write_file("a.csv", run_command("invent-applicants c.csv --count 9 --seed 5").stdout)
    expect run_command("scores c.csv a.csv").stdout.contains("\nU00000")

    write_file("c.csv", run_command("invent-courses --count 0").stdout)
    expect run_command("invent-applicants c.csv")
      == CommandResult { exit_code: 1, stderr: "admit: c.csv has no courses to choose\n" }
  })
}
