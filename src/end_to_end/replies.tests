// What applicants' replies do to the offers and the reports, and which replies are refused.
import server/scenarios { CommandResult }
import ../main {
  art_course, course_header, expect_changes, expect_refused, gradeless_header, place_command,
  rows_by, rows_of, run_with_replies, with_files, with_five_applicants, write_replies,
}
import ../reports { Report }

test "a declined place is passed down the line" with scenarios {
  with_five_applicants(() => {
    expect_changes("1,U1,decline,MED\n", "U1,Ada,MED,\nU2,Musa,CSC,MED\nU3,Femi,,CSC\n")
  })
}

test "someone who accepts doesn't move up, and someone who declines still can" with scenarios {
  with_five_applicants(() => {
    expect_changes("1,U1,withdraw,\n1,U2,accept,CSC\n", "U1,Ada,MED,\nU3,Femi,,MED\n")
    expect_changes("2,U1,withdraw,\n1,U2,decline,CSC\n", "U1,Ada,MED,\nU2,Musa,,MED\n")
  })
}

test "changes are those of the highest round alone" with scenarios {
  with_five_applicants(() => {
    expect_changes(
      "2,u1,Withdraw,\n1,U4,request,AGR\n1,U3,request,AGR\n",
      "U1,Ada,MED,\nU2,Musa,CSC,MED\nU3,Femi,AGR,CSC\nU4,Ngozi,,AGR\n",
    )
    expect_changes("1,U1,decline,MED\n2,U2,accept,MED\n99,U2,accept,MED\n", "")
    expect_changes("", "")
  })
}

test "places are filled afresh, so two can swap when someone with no offer leaves" with scenarios {
  courses = "{course_header}ENG,English,1,0,0,English C6\nBIO,Biology,1,0,0,Biology C6\n"
  applicants = """
    id,name,utme,choices,English,Biology
    U1,Ada,200,ENG BIO,C6,A1
    U2,Musa,200,BIO ENG,A1,C6
    U3,Femi,200,ENG,B3,B3
    """
  with_files(courses, applicants, () => {
    expect_changes("1,U3,withdraw,\n", "U1,Ada,BIO,ENG\nU2,Musa,ENG,BIO\n")
  })
}

test "the withdrawn are counted by themselves, and are in no list" with scenarios {
  with_five_applicants(() => {
    expect run_with_replies(place_command, "1,U1,decline,MED\n1,U5,withdraw,\n1,U4,request,AGR\n")
      == CommandResult {
        stdout: "applicants: 5\noffers: 3\nunplaced: 1\nvacancies: 1\nwithdrawn: 1\n",
      }

    expect rows_of("alternatives.csv")[1..] == ["U1,Ada,,AGR"]
    expect Report.all.all(report => not rows_of(report.file_name).join("").contains("U5"))
  })
}

test "a request ranks below lower scores that came earlier, and keeps its number" with scenarios {
  with_five_applicants(() => {
    replies = "1,U1,decline,MED\n1,U2,accept,CSC\n3,U4,request,AGR\n3,U1,request,AGR\n"
    expect run_with_replies(place_command, replies).exit_code == 0
    expect rows_of("offers.csv") == [
      "course,rank,id,name,score,choice,accepted",
      "MED,1,U3,Femi,267,1,",
      "CSC,1,U2,Musa,288,2,yes",
      "AGR,1,U5,Udo,174,1,",
      "AGR,2,U1,Ada,309,3,",
    ]
    expect rows_of("waiting.csv")[1..] == ["CSC,1,U4,Ngozi,246,1,", "AGR,1,U4,Ngozi,246,2,"]
    expect rows_of("alternatives.csv")[1..] == ["U4,Ngozi,CSC AGR,"]
    expect rows_of("summary.csv")[3] == "AGR,Agriculture,2,5,2,0,1,174"
  })
}

test "a file with no replies still adds the column and the line" with scenarios {
  with_five_applicants(() => {
    expect run_with_replies(place_command, "").stdout.ends_with("vacancies: 1\nwithdrawn: 0\n")
    expect rows_of("offers.csv")[..2]
      == ["course,rank,id,name,score,choice,accepted", "MED,1,U1,Ada,309,1,"]
  })
}

test "a reply is judged against the results before its round" with scenarios {
  (replies, message) = each(
    ("1,U1,decline,MED\n1,U2,accept,MED", "1, U2 had an offer for another course, CSC"),
    ("1,U1,decline,MED\n2,U2,decline,CSC", "2, U2 had an offer for another course, MED"),
    ("1,U1,decline,MED\n2,U1,accept,MED", "2, U1 had no offer"),
    ("2,U3,accept,MED\n1,U4,decline,CSC", "1, U4 had no offer"),
    ("1,U1,withdraw,\n2,U1,withdraw,", "2, U1 had withdrawn"),
    ("1,U1,withdraw,\n7,U1,request,AGR", "7, U1 had withdrawn"),
    ("1,U1,accept,MED\n2,U1,request,AGR", "2, U1 had an offer, and so can't make a request"),
    ("1,U4,request,AGR\n2,U3,request,AGR", "2, U3 didn't have AGR as an open course"),
    ("1,U1,withdraw,\n1,U4,request,AGR CSC", "1, U4 didn't have CSC as an open course"),
  )
  with_five_applicants(() => {
    write_replies(replies)
    expect_refused("r.csv", 3, "before round {message}")
  })
}

test "a refused reply leaves the earlier results as they were" with scenarios {
  (id, message) =
    each(("U1", "before round 2, U1 had withdrawn"), ("U9", `there's no applicant "U9"`))
  with_five_applicants(() => {
    write_replies("1,U1,withdraw,\n2,{id},withdraw,\n")
    expect_refused("r.csv", 3, message)
  })
}

test "the first reply that doesn't fit is the one reported, whichever core judges it"
    with scenarios {
  applicants = gradeless_header + rows_by(500, at => "{at},Ada,1,A")
  with_files(art_course, applicants, () => {
    expect run_with_replies("changes c.csv a.csv", rows_by(500, at => "1,{at},accept,A")).stderr
      == "admit: r.csv, line 3: before round 1, 1 had no offer\n"
  })
}
