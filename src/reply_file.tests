fn read(text: Str) -> List<RoundRows> {
  catalog = course_file.parse(
    "code,name,places,minimum_utme,utme_weight,requirements\nA,Art,1,0,1,\nB,Botany,1,0,1,\n"
  )
  parse(text, catalog, [Applicant { id: "U1", grades: [] }, Applicant { id: "u2", grades: [] }])
}

const header = "round,id,reply,courses\n"

test "replies are put in order of round, and ids and words ignore capitals" {
  expect read("{header}99,u1,WITHDRAW,\n10,U2,Decline,B\n9,u2,accept,B\n9,U1,request,B A\n") == [
    RoundRows {
      round: 9,
      replies: [
        Reply { line: 4, applicant: 1, answer: :accept(1) },
        Reply { line: 5, applicant: 0, answer: :request([1, 0]) },
      ],
    },
    RoundRows { round: 10, replies: [Reply { line: 3, applicant: 1, answer: :decline(1) }] },
    RoundRows { round: 99, replies: [Reply { line: 2, applicant: 0, answer: :withdraw }] },
  ]
  expect read(header).is_empty()
}

test "the file may be as untidy as the courses file" {
  untidy =
    "\u{feff},,\r\ncourses,note, reply ,,id,round\r\n\r\n\" A\u{a0} B \",x, request,,U1\u{200b}, 01"
  reply = Reply { line: 4, applicant: 0, answer: :request([0, 1]) }
  expect read(untidy) == [RoundRows { round: 1, replies: [reply] }]
}

test "a round may revise several courses, with or without replies" {
  rows = "7,,places,A 2147483647\n2, ,PLACES, B\u{a0} 007\n2,U1,withdraw,\n2,, Places ,A 0\n"
  expect read(header + rows) == [
    RoundRows {
      round: 2,
      replies: [Reply { line: 4, applicant: 0, answer: :withdraw }],
      revisions: [
        Revision { line: 3, course: 1, places: 7 },
        Revision { line: 5, course: 0, places: 0 },
      ],
    },
    RoundRows { round: 7, revisions: [Revision { line: 2, course: 0, places: 2_147_483_647 }] },
  ]
}

test "every column is needed" {
  column = each("round", "id", "reply", "courses")
  mistake = Mistake { line: 1, message: "there's no column called \"{column}\"" }
  expect mistake_in(header.replace(column, "other")) == mistake
}

fn mistake_in(text: Str) -> Mistake? {
  _ = read(text) catch e { return e }
  none
}

fn problem_with(row: Str) -> Text {
  mistake = mistake_in("{header}1,u2,accept,A\n{row}\n") else return "nothing"
  expect mistake.line == 3
  mistake.message
}

test problem_with {
  "0,U1,withdraw,"     => `round has to be a whole number from 1 to 99, not "0"`
  "100,U1,withdraw,"   => `round has to be a whole number from 1 to 99, not "100"`
  ",U1,withdraw,"      => `round has to be a whole number from 1 to 99, not ""`
  "1,U3,withdraw,"     => `there's no applicant "U3"`
  "1,U1,leave,"        => `"leave" isn't accept, decline, withdraw or request`
  "1,U1,accept,"       => "accept has to name just the offered course"
  "1,U1,decline,A B"   => "decline has to name just the offered course"
  "1,U1,withdraw,A"    => "withdraw can't name a course"
  "1,U1,request,"      => "request has to name a course"
  "1,U1,request,A B A" => "A is chosen twice"
  "1,U1,accept,a"      => "there's no course a"
  "1,U1,withdraw"      => "the row has 3 cells, and the header has 4"
  "1,U2,accept,A"      => "u2 already replied in round 1, on line 2"
  "2,U2,accept,A"      => "nothing"
}

fn problem_with_revision(row: Str) -> Text {
  mistake = mistake_in("{header}1,,places,B 2\n{row}\n") else return "nothing"
  expect mistake.line == 3
  mistake.message
}

test problem_with_revision {
  "0,,places,A 1"     => `round has to be a whole number from 1 to 99, not "0"`
  "1,U1,places,A 1"   => "places can't have an id"
  "1,U3,places,A 1"   => "places can't have an id"
  "1,,place,A 1"      => `there's no applicant ""`
  "1,,places,a 1"     => "there's no course a"
  "1,,places,1 A"     => "there's no course 1"
  "1,,places,"        => `places needs just a course and a number, not ""`
  "1,,places,A"       => `places needs just a course and a number, not "A"`
  "1,,places,A 1 B 2" => `places needs just a course and a number, not "A 1 B 2"`
  "1,,places,B 2"     => "B's places were already revised in round 1, on line 2"
  "2,,places,B 2"     => "nothing"
  "1,,places,A 2"     => "nothing"
  "1,u2,accept,B"     => "nothing"
}

test "a revision's number has to be one that the courses file allows" {
  number = each("-1", "+1", "1.5", "B", "2147483648", "99999999999999999999")
  expect problem_with_revision("1,,places,A {number}")
    == "places has to be a whole number from 0 to 2,147,483,647, not \"{number}\""
}
