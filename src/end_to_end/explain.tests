// What `explain` prints, before any replies and after them.
import server/scenarios { CommandResult, run_command, write_file }
import ../main {
  art_course, four_applicants, gradeless_header, overlapping_courses, rows_by, run_with_replies,
  sample_applicants, with_files, with_five_applicants, with_sample,
}

// Returns the lines that `explain` prints, which has to succeed.
fn explained(id: Str, replies: Str? = none) -> List<Text> {
  command = "explain c.csv a.csv {id}"
  result = if replies is some(rows) {
    run_with_replies(command, rows)
  } else {
    run_command(command)
  }

  lines = result.stdout.lines().map(line => "{line}")
  expect result == CommandResult { stdout: "{lines.join("\n")}\n" }
  lines
}

test "explain shows each choice, and what's open to someone with no offer" with scenarios {
  with_sample(() => {
    expect explained("1003") == [
      "1003 Folake Adeyemi, UTME 265",
      "1. CSC Computer Science: offered a place",
      "   score 327 = UTME 265 + English 6 + Mathematics 9x3 + Physics 8x2 + Chemistry 6 + Economics 7",
      "2. AGR Agriculture: qualified, but offered a higher choice",
      "   score 306 = UTME 265 + English 6 + Chemistry 6x2 + Biology 5x3 + Physics 8",
    ]
    expect explained("1004") == [
      "1004 Emeka Nwosu, UTME 240",
      "1. CSC Computer Science: number 1 on the waiting list",
      "   score 287 = UTME 240 + English 5 + Mathematics 7x3 + Physics 6x2 + Biology 4 + Chemistry 5",
      "No offer. Still open:",
      "   AGR Agriculture, 3 vacancies",
      "   ECO Economics, 1 vacancy",
    ]
    expect run_command("explain c.csv a.csv 9")
      == CommandResult { exit_code: 1, stderr: "admit: a.csv has no applicant 9\n" }
  })
}

test "explain says why someone doesn't qualify" with scenarios {
  with_sample(() => {
    write_file("a.csv", sample_applicants.replace("205,AGR", "205,AGR MED ECO"))
    expect explained("1007") == [
      "1007 Ekaette Udo, UTME 205",
      "1. AGR Agriculture: not qualified",
      "   meets each requirement alone, but one subject can't fill two",
      "2. MED Medicine and Surgery: not qualified",
      "   needs a UTME score of 250",
      "3. ECO Economics: not qualified",
      "   needs Mathematics C6",
      "No offer, and qualifies for no course with a vacancy.",
    ]
  })
}

test "someone who qualifies for none of their choices is still shown what's open" with scenarios {
  courses = "{overlapping_courses}BIO,Biology,1,0,1,Biology C6 x2\nART,Art,2,0,1,\n"
  with_files(courses, four_applicants.replace("199,AGR", "199,AGR ECO BIO"), () => {
    expect explained("U2") == [
      "U2 Musa, UTME 199",
      "1. AGR Agriculture: not qualified",
      "   meets each requirement alone, but one subject can't fill two",
      "2. ECO Economics: not qualified",
      "   needs a UTME score of 200",
      "3. BIO Biology: not qualified",
      "   needs Biology C6",
      "No offer. Still open:",
      "   ART Art, 2 vacancies",
    ]
  })
}

test "explain finds an applicant on either side of a section's end" with scenarios {
  set_time_limit(120s)
  courses = "{art_course}B,Botany,1,1,1,\n"
  applicants = rows_by(2049, at => "{at},Ada,{Int(at == 2048)},A")
  with_files(courses, "{gradeless_header}{applicants}2049,Ada,1,A\n", () => {
    expect explained("2047")[1] == "1. A Art: number 2049 on the waiting list"
    expect explained("2048")[1] == "1. A Art: offered a place"
    expect explained("2049")[1..] == [
      "1. A Art: number 1 on the waiting list",
      "   score 1 = UTME 1",
      "No offer. Still open:",
      "   B Botany, 1 vacancy",
    ]
  })
}

test "explain shows a request after the original choices" with scenarios {
  with_five_applicants(() => {
    expect explained("U4", "1,U4,request,AGR\n1,U3,request,AGR\n") == [
      "U4 Ngozi, UTME 240",
      "1. CSC Computing: number 2 on the waiting list",
      "   score 246 = UTME 240 + English 6",
      "2. AGR Agriculture (requested in round 1): number 1 on the waiting list",
      "   score 246 = UTME 240 + Biology 6",
      "No offer, and qualifies for no course with a vacancy.",
    ]
  })
}

test "explain shows what was given up and what was accepted" with scenarios {
  with_five_applicants(() => {
    expect explained("U1", "1,U1,decline,MED\n2,U1,request,AGR\n5,U1,accept,AGR\n") == [
      "U1 Ada, UTME 300",
      "1. MED Medicine: given up",
      "2. CSC Computing: given up",
      "3. AGR Agriculture (requested in round 2): accepted a place",
      "   score 309 = UTME 300 + Biology 9",
    ]
  })
}

test "a course that was accepted and then declined can be requested again" with scenarios {
  with_five_applicants(() => {
    expect explained("u5", "1,U5,accept,AGR\n2,U5,decline,AGR\n3,U5,request,AGR\n") == [
      "U5 Udo, UTME 170",
      "1. AGR Agriculture: given up",
      "2. AGR Agriculture (requested in round 3): offered a place",
      "   score 174 = UTME 170 + Biology 4",
    ]
  })
}

test "explain shows the withdrawn no alternatives" with scenarios {
  with_five_applicants(() => {
    expect explained("U4", "1,U4,withdraw,\n")
      == ["U4 Ngozi, UTME 240", "1. CSC Computing: given up", "Withdrew."]
  })
}

test "explain counts vacancies by the number in force" with scenarios {
  with_five_applicants(() => {
    expect explained("U4", "1,,places,AGR 7\n2,U5,accept,AGR\n") == [
      "U4 Ngozi, UTME 240",
      "1. CSC Computing: number 2 on the waiting list",
      "   score 246 = UTME 240 + English 6",
      "No offer. Still open:",
      "   AGR Agriculture, 6 vacancies",
    ]
  })
}
