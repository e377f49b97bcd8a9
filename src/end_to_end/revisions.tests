// What revising a course's places does, and which revisions are refused.
import server/scenarios { CommandResult }
import ../main {
  expect_changes, expect_refused, four_applicants, overlapping_courses, place_command, rows_of,
  run_with_replies, with_files, with_five_applicants, write_replies,
}

test "a new place is passed down the line, but not to someone who accepts" with scenarios {
  with_five_applicants(() => {
    expect_changes("1,,places,MED 2\n", "U2,Musa,CSC,MED\nU3,Femi,,CSC\n")
    expect_changes("1,,Places,MED 2\n1,U2,accept,CSC\n", "U3,Femi,,MED\n")
  })
}

test "a round of revisions alone has its own changes" with scenarios {
  with_five_applicants(() => {
    expect_changes(
      "4,,places,CSC 2\n1,U3,request,AGR\n1,U4,request,AGR\n2,U5,accept,AGR\n",
      "U3,Femi,AGR,CSC\nU4,Ngozi,,AGR\n",
    )
    expect_changes("1,U1,decline,MED\n2,,places,MED 1\n", "")
  })
}

test "a course that's cut to its offers is no longer open" with scenarios {
  with_five_applicants(() => {
    expect run_with_replies(place_command, "1,,places,AGR 1\n") == CommandResult {
      stdout: "applicants: 5\noffers: 3\nunplaced: 2\nvacancies: 0\nwithdrawn: 0\n",
    }

    expect rows_of("alternatives.csv")[1..] == ["U3,Femi,MED CSC,", "U4,Ngozi,CSC,"]
  })
}

test "a number of places lasts until a later round revises it" with scenarios {
  with_five_applicants(() => {
    expect run_with_replies(place_command, "3,,places,MED 4\n1,,places,MED 9\n1,,places,CSC 3\n")
      == CommandResult {
        stdout: "applicants: 5\noffers: 5\nunplaced: 0\nvacancies: 4\nwithdrawn: 0\n",
      }

    expect rows_of("summary.csv")[1..] == [
      "MED,Medicine,4,3,3,1,0,267",
      "CSC,Computing,3,4,1,2,0,246",
      "AGR,Agriculture,2,5,1,1,0,174",
    ]
  })
}

test "a course is revised once in a round" with scenarios {
  with_five_applicants(() => {
    write_replies("2,,places,MED 2\n2,,places,MED 3\n")
    expect_refused("r.csv", 3, "MED's places were already revised in round 2, on line 2")
  })
}

test "a revision doesn't change which replies fit, in its own round or before" with scenarios {
  with_five_applicants(() => {
    for round in [1, 2] {
      write_replies("{round},,places,MED 2\n1,U2,accept,MED\n")
      expect_refused("r.csv", 3, "before round 1, U2 had an offer for another course, CSC")
      write_replies("{round},,places,CSC 9\n1,U4,request,CSC\n")
      expect_refused("r.csv", 3, "before round 1, U4 didn't have CSC as an open course")
    }

    expect_changes("1,,places,AGR 1\n1,U4,request,AGR\n", "")
  })
}

test "a cut that would take away an offer is refused" with scenarios {
  (rows, round, cut, loser) = each(
    ("1,U5,accept,AGR\n1,,places,AGR 0", 1, "AGR to 0 places", "U5"),
    ("1,U5,accept,AGR\n2,,places,AGR 0", 2, "AGR to 0 places", "U5"),
    ("1,U3,request,AGR\n2,,places,AGR 1", 2, "AGR to 1 place", "U3"),
    ("1,,places,MED 3\n2,,places,MED 1", 2, "MED to 1 place", "U2"),
    // A later round can't make up for it.
    ("2,,places,CSC 1\n1,,places,CSC 0", 1, "CSC to 0 places", "U2"),
    // Ada would only move down.
    ("1,,places,CSC 9\n1,,places,MED 0", 1, "MED to 0 places", "U1"),
    // She would push Musa out of CSC, whose own revision is harmless.
    ("1,,places,CSC 1\n1,,places,MED 0", 1, "MED to 0 places", "U1"),
  )
  with_five_applicants(() => {
    write_replies(rows)
    expect_refused("r.csv", 3, "in round {round}, cutting {cut} would take away {loser}'s offer")
  })
}

test "a course can be cut below its offers if their holders leave or move up" with scenarios {
  with_five_applicants(() => {
    expect_changes("1,,places,MED 0\n1,U1,decline,MED\n", "U1,Ada,MED,\n")
    expect_changes("1,,places,AGR 0\n1,U5,withdraw,\n", "U5,Udo,AGR,\n")
    expect_changes("1,,places,CSC 0\n1,,places,MED 2\n", "U2,Musa,CSC,MED\n")
    expect_changes("1,,places,CSC 0\n1,U1,withdraw,\n", "U1,Ada,MED,\nU2,Musa,CSC,MED\n")
  })
}

test "a course can be closed only if its holder has somewhere better to go" with scenarios {
  with_files(overlapping_courses, four_applicants, () => {
    write_replies("1,,places,ECO 0\n")
    expect_refused("r.csv", 2, "in round 1, cutting ECO to 0 places would take away U4's offer")
    expect_changes("1,,places,AGR 0\n1,,places,ECO 2\n", "U1,Ada,AGR,ECO\n")
  })
}
