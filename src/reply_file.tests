fn read(text: Str) -> List<RoundRows> {
  catalog = course_file.parse(
    "code,name,places,minimum_utme,utme_weight,requirements\nA,Art,1,0,1,\nB,Botany,1,0,1,\n"
  )
  parse(text, catalog, [Applicant { id: "U1", grades: [] }, Applicant { id: "u2", grades: [] }])
}

const header = "round,id,reply,courses\n"

test "replies are put in order of round, and ids and words ignore capitals" {
  expect read("{header}99,u1,WITHDRAW,\n10,U2,Decline,B\n9,u2,accept,B\n9,U1,request,B A\n") == [
    RoundRows {
      round: 9,
      replies: [
        Reply { line: 4, applicant: 1, answer: :accept(1) },
        Reply { line: 5, applicant: 0, answer: :request([1, 0]) },
      ],
    },
    RoundRows { round: 10, replies: [Reply { line: 3, applicant: 1, answer: :decline(1) }] },
    RoundRows { round: 99, replies: [Reply { line: 2, applicant: 0, answer: :withdraw }] },
  ]
  expect read(header).is_empty()
}

test "the file may be as untidy as the courses file" {
  untidy =
    "\u{feff},,\r\ncourses,note, reply ,,id,round\r\n\r\n\" A\u{a0} B \",x, request,,U1\u{200b}, 01"
  reply = Reply { line: 4, applicant: 0, answer: :request([0, 1]) }
  expect read(untidy) == [RoundRows { round: 1, replies: [reply] }]
}

test "a round may revise several courses, with or without replies" {
  rows = "7,,places,A 2147483647\n2, ,PLACES, B\u{a0} 007\n2,U1,withdraw,\n2,, Places ,A 0\n"
  expect read(header + rows) == [
    RoundRows {
      round: 2,
      replies: [Reply { line: 4, applicant: 0, answer: :withdraw }],
      revisions: [
        Revision { line: 3, course: 1, places: 7 },
        Revision { line: 5, course: 0, places: 0 },
      ],
    },
    RoundRows { round: 7, revisions: [Revision { line: 2, course: 0, places: 2_147_483_647 }] },
  ]
}

test "every column is needed" {
  column = each("round", "id", "reply", "courses")
  mistake = Mistake { line: 1, message: "there's no column called \"{column}\"" }
  expect mistake_in(header.replace(column, "other")) == mistake
}

fn mistake_in(text: Str) -> Mistake? {
  _ = read(text) catch e { return e }
  none
}

// Returns what's wrong with a row that comes after a valid one.
fn problem_after(first: Str, row: Str) -> Text {
  mistake = mistake_in("{header}{first}\n{row}\n") else return "nothing"
  expect mistake.line == 3
  mistake.message
}

const a_reply = "1,u2,accept,A"
const a_revision = "1,,places,B 2"

test problem_after {
  a_reply, "0,U1,withdraw,"     => `round has to be a whole number from 1 to 99, not "0"`
  a_reply, "100,U1,withdraw,"   => `round has to be a whole number from 1 to 99, not "100"`
  a_reply, ",U1,withdraw,"      => `round has to be a whole number from 1 to 99, not ""`
  a_reply, "1,U3,withdraw,"     => `there's no applicant "U3"`
  a_reply, "1,U1,leave,"        => `"leave" isn't accept, decline, withdraw or request`
  a_reply, "1,U1,accept,"       => "accept has to name just the offered course"
  a_reply, "1,U1,decline,A B"   => "decline has to name just the offered course"
  a_reply, "1,U1,withdraw,A"    => "withdraw can't name a course"
  a_reply, "1,U1,request,"      => "request has to name a course"
  a_reply, "1,U1,request,A B A" => "A is chosen twice"
  a_reply, "1,U1,accept,a"      => "there's no course a"
  a_reply, "1,U1,withdraw"      => "the row has 3 cells, and the header has 4"
  a_reply, "1,U2,accept,A"      => "u2 already replied in round 1, on line 2"
  a_reply, "2,U2,accept,A"      => "nothing"
}

test problem_after {
  a_revision, "0,,places,A 1"     => `round has to be a whole number from 1 to 99, not "0"`
  a_revision, "1,U1,places,A 1"   => "places can't have an id"
  a_revision, "1,U3,places,A 1"   => "places can't have an id"
  a_revision, "1,,place,A 1"      => `there's no applicant ""`
  a_revision, "1,,places,a 1"     => "there's no course a"
  a_revision, "1,,places,1 A"     => "there's no course 1"
  a_revision, "1,,places,"        => `places needs just a course and a number, not ""`
  a_revision, "1,,places,A"       => `places needs just a course and a number, not "A"`
  a_revision, "1,,places,A 1 B 2" => `places needs just a course and a number, not "A 1 B 2"`
  a_revision, "1,,places,B 2"     => "B's places were already revised in round 1, on line 2"
  a_revision, "2,,places,B 2"     => "nothing"
  a_revision, "1,,places,A 2"     => "nothing"
  a_revision, "1,u2,accept,B"     => "nothing"
}

test "a revision's number has to be one that the courses file allows" {
  number = each("-1", "+1", "1.5", "B", "2147483648", "99999999999999999999")
  expect problem_after(a_revision, "1,,places,A {number}")
    == "places has to be a whole number from 0 to 2,147,483,647, not \"{number}\""
}
