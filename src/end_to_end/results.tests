// What `scores` prints and `place` saves before any replies, written out in full.
import server/scenarios { CommandResult, run_command }
import ../main {
  art_course, awkwardly_named_applicants, course_header, four_applicants, gradeless_header,
  overlapping_courses, place_command, rows_by, rows_of, with_files, with_sample,
}

// Ekaette isn't here, since Agriculture is her only subject for two of AGR's requirements.
test "scores lists everyone who qualifies for each course" with scenarios {
  with_sample(() => {
    expect run_command("scores c.csv a.csv") == CommandResult {
      stdout: """
        id,course,score
        1001,MED,383
        1001,CSC,367
        1001,AGR,359
        1001,ECO,362
        1002,MED,364
        1002,CSC,350
        1002,AGR,341
        1003,CSC,327
        1003,AGR,306
        1003,ECO,324
        1004,CSC,287
        1004,AGR,282
        1004,ECO,284
        1005,LAW,324
        1005,ECO,308
        1006,LAW,293
        1006,ECO,285

        """,
    }
  })
}

test "a subject that could fill two requirements fills just one" with scenarios {
  with_files(overlapping_courses, four_applicants, () => {
    expect run_command("scores c.csv a.csv") == CommandResult {
      stdout: "id,course,score\nU1,AGR,224\nU1,ECO,418\nU3,AGR,188\nU4,ECO,521\n",
    }
  })
}

// An id is copied in blocks of 32 bytes, and a label holds at most 255.
test "scores prints ids of any length" with scenarios {
  ids = [("A", 31), ("B", 32), ("C", 33), ("D", 255), ("E", 256)].map(
    ((letter, size)) => letter.repeat(size)
  )
  applicants = rows_by(ids.size, at => "{ids[at]},Ada,{98 + at},ART")
  scores = rows_by(ids.size, at => "{ids[at]},ART,{98 + at}\n{ids[at]},LAW,{980 + 10 * at}")
  courses = "{course_header}ART,Art,1,0,1,\nLAW,Law,1,0,10,\n"
  with_files(courses, gradeless_header + applicants, () => {
    expect run_command("scores c.csv a.csv")
      == CommandResult { stdout: "id,course,score\n{scores}" }
  })
}

test "place saves the offers, waiting lists and alternatives" with scenarios {
  with_sample(() => {
    expect run_command(place_command)
      == CommandResult { stdout: "applicants: 7\noffers: 5\nunplaced: 2\nvacancies: 4\n" }
    expect rows_of("offers.csv") == [
      "course,rank,id,name,score,choice",
      "MED,1,1001,Adaeze Okafor,383,1",
      "CSC,1,1002,Musa Bello,350,2",
      "CSC,2,1003,Folake Adeyemi,327,1",
      "LAW,1,1005,Hauwa Garba,324,1",
      "ECO,1,1006,Tamuno Briggs,285,2",
    ]
    expect rows_of("waiting.csv") == [
      "course,rank,id,name,score,choice,offer",
      "MED,1,1002,Musa Bello,364,1,CSC",
      "CSC,1,1004,Emeka Nwosu,287,1,",
      "LAW,1,1006,Tamuno Briggs,293,1,ECO",
    ]
    expect rows_of("alternatives.csv")
      == ["id,name,waiting_for,open_courses", "1004,Emeka Nwosu,CSC,AGR ECO", "1007,Ekaette Udo,,"]
    expect rows_of("summary.csv") == [
      "course,name,places,qualified,offers,vacancies,waiting,cut_off",
      "MED,Medicine and Surgery,1,2,1,0,1,383",
      "CSC,Computer Science,2,4,2,0,1,327",
      "LAW,Law,1,2,1,0,1,324",
      "AGR,Agriculture,3,4,0,3,0,",
      "ECO,Economics,2,5,1,1,0,285",
    ]
  })
}

test "the places of a course that nobody chose are vacancies" with scenarios {
  with_files("{overlapping_courses}ART,Art,3,0,1,\n", four_applicants, () => {
    expect run_command(place_command)
      == CommandResult { stdout: "applicants: 4\noffers: 2\nunplaced: 2\nvacancies: 3\n" }
  })
}

test "a name can't break a row or run as a formula" with scenarios {
  with_files(art_course, awkwardly_named_applicants, () => {
    expect run_command(place_command).exit_code == 0
    expect rows_of("offers.csv")[1].contains("'=1+1")
    expect rows_of("waiting.csv")[1] == `A,1,2,"Obi, Ada",8,1,`
  })
}
