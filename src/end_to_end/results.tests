// What `scores` prints and `place` saves before any replies, written out in full.
import server/scenarios { CommandResult, run_command }
import ../main {
  art_course, awkwardly_named_applicants, place_command, rows_of, with_files, with_sample,
}

// Ekaette isn't here, since Agriculture is her only subject for two of AGR's requirements.
test "scores lists everyone who qualifies for each course" with scenarios {
  with_sample(() => {
    expect run_command("scores c.csv a.csv") == CommandResult {
      stdout: """
        id,course,score
        1001,MED,383
        1001,CSC,367
        1001,AGR,359
        1001,ECO,362
        1002,MED,364
        1002,CSC,350
        1002,AGR,341
        1003,CSC,327
        1003,AGR,306
        1003,ECO,324
        1004,CSC,287
        1004,AGR,282
        1004,ECO,284
        1005,LAW,324
        1005,ECO,308
        1006,LAW,293
        1006,ECO,285

        """,
    }
  })
}

test "place saves the offers, waiting lists and alternatives" with scenarios {
  with_sample(() => {
    expect run_command(place_command)
      == CommandResult { stdout: "applicants: 7\noffers: 5\nunplaced: 2\nvacancies: 4\n" }
    expect rows_of("offers.csv") == [
      "course,rank,id,name,score,choice",
      "MED,1,1001,Adaeze Okafor,383,1",
      "CSC,1,1002,Musa Bello,350,2",
      "CSC,2,1003,Folake Adeyemi,327,1",
      "LAW,1,1005,Hauwa Garba,324,1",
      "ECO,1,1006,Tamuno Briggs,285,2",
    ]
    expect rows_of("waiting.csv") == [
      "course,rank,id,name,score,choice,offer",
      "MED,1,1002,Musa Bello,364,1,CSC",
      "CSC,1,1004,Emeka Nwosu,287,1,",
      "LAW,1,1006,Tamuno Briggs,293,1,ECO",
    ]
    expect rows_of("alternatives.csv")
      == ["id,name,waiting_for,open_courses", "1004,Emeka Nwosu,CSC,AGR ECO", "1007,Ekaette Udo,,"]
    expect rows_of("summary.csv") == [
      "course,name,places,qualified,offers,vacancies,waiting,cut_off",
      "MED,Medicine and Surgery,1,2,1,0,1,383",
      "CSC,Computer Science,2,4,2,0,1,327",
      "LAW,Law,1,2,1,0,1,324",
      "AGR,Agriculture,3,4,0,3,0,",
      "ECO,Economics,2,5,1,1,0,285",
    ]
  })
}

test "a name can't break a row or run as a formula" with scenarios {
  with_files(art_course, awkwardly_named_applicants, () => {
    expect run_command(place_command).exit_code == 0
    expect rows_of("offers.csv")[1].contains("'=1+1")
    expect rows_of("waiting.csv")[1] == `A,1,2,"Obi, Ada",8,1,`
  })
}
