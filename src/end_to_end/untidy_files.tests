// What the files may have without changing the results.
import random
import server/scenarios { CommandResult, run_command, write_file }
import ../main {
  art_course, awkwardly_named_applicants, expect_results, pad_with_blanks, sample_applicants,
  sample_courses, with_files,
}
import ../plain_admission

// Each ~ in these files is a place where it can go.
test "nothing invisible around a cell, a code or a subject changes the results" with scenarios {
  set_time_limit(120s)
  files = """
    ~code~,name,places,minimum_utme,utme_weight,requirements~
    ~A~,~Art~,~1~,~5~,~1~,~S~/~T~ C6~ x2~;~2~ of ~any C6~;~
    B,Botany,1,0,1,~
    ~,,,,,
    |~id~,name,utme,choices,~S~,T,U,V,~
    ~1~,~Ada~,~9~,~A~ ~B~,~A1~,~,B2,B3,
    2,Musa,8,~,A1,A1,A1,,
    ~,,,,,,,,
    """
  (courses, some(applicants)) = files.replace("~", "").cut('|') else panic("there are two files")
  expected = plain_admission.results(courses, applicants)

  unseen = each(" ", "\u{a0}", "\u{3000}\t", "\u{200b}", "\u{200e}", "\u{feff}")
  var pieces = files.split('~').map(piece => "{piece}")
  pieces[each(0..pieces.size - 1)].add(unseen)
  padded = pieces.join("")
  (padded_courses, some(padded_applicants)) = padded.cut('|') else panic("there are two files")
  expect_results(padded_courses, padded_applicants, expected)
}

test "a sheet may start with a row of empty cells" with scenarios {
  expected = plain_admission.results(art_course, awkwardly_named_applicants)
  expect_results(art_course, ",,,\n{awkwardly_named_applicants}", expected)
}

test "blank rows and columns change nothing, wherever they are" (seed: u32) with scenarios {
  var rng = random.new(seed)
  (courses, applicants) = (sample_courses.utf8_lossy(), sample_applicants.utf8_lossy())
  expected = plain_admission.results(courses, applicants)
  expect_results(
    pad_with_blanks(edit rng, courses),
    pad_with_blanks(edit rng, applicants),
    expected,
  )
}

test "quoted commas, doubled quotes, and extra columns that are named or empty are accepted"
    with scenarios {
  courses = "code,name,places,minimum_utme,utme_weight,requirements,faculty,\r\n"
    + "MED,\"Medicine, Surgery\",1,250,1,Biology B3,Health,\r\n"
    + "CSC,Computing,1,200,1,English C6,Science, \r\n"
  applicants = "id,name,utme,choices,,English,Biology\r\n"
    + "U1,Ada,300,MED CSC,,A1,A1\r\n"
    + "U2,Musa,280,MED CSC,\u{200b},B2,B2\r\n"
    + "U3,Femi,260,MED CSC,\"\",B3,B3\r\n"
    + "U4,\"Obi, Ngozi \"\"Ngo\"\"\",240,CSC, ,C4,C4\r\n"
  with_files(courses, applicants, () => {
    write_file(
      "r.csv",
      "round,id,reply,courses,note,\r\n1,U1,decline,MED,\"said \"\"no\"\", by phone\",\r\n",
    )
    expect run_command("changes c.csv a.csv --replies r.csv")
      == CommandResult { stdout: "id,name,was,now\nU1,Ada,MED,\nU2,Musa,CSC,MED\nU3,Femi,,CSC\n" }
  })
}
