// Compares whole runs with the plain versions, on random files and at the tuned code's edges.
import random
import server/scenarios { CommandResult }
import ../main {
  art_course, course_header, expect_results, gradeless_header, place_command, rows_by,
  run_with_replies, sample_applicants, sample_courses, saved_reports, with_files,
}
import ../plain_replies
import ../plain_admission

fn expect_plain_results(courses: Str, applicants: Str) {
  expect_results(courses, applicants, plain_admission.results(courses, applicants))
}

test "the sample's results are the plain version's" with scenarios {
  expect_plain_results(sample_courses.utf8_lossy(), sample_applicants.utf8_lossy())
}

test "random files' results are the plain version's" (seed: u32) with scenarios {
  var rng = random.new(seed)
  (courses, applicants) = plain_admission.random_files(edit rng, rng.below(11), rng.below(15))
  expect_plain_results(courses, applicants)
}

test "results are the plain version's over several tiles and groups of courses" with scenarios {
  set_time_limit(120s)
  var rng = random.new(each(1..=6))
  (courses, applicants) = plain_admission.random_files(edit rng, 20, 300)
  expect_plain_results(courses, applicants)
}

test "results are the plain version's when cores print and save several parts" with scenarios {
  set_time_limit(120s)
  rows = List.filled_by(4200, at => "{at},Ada Obi,{at % 400},A\n").join("")
  expect_plain_results(art_course, gradeless_header + rows)
}

test "scores are printed when no course's points fit in a byte" with scenarios {
  expect_plain_results(
    art_course.replace(",1,\n", ",1,S F9 x99\n"),
    "id,name,utme,choices,S\n1,A,1,A,F9\n",
  )
}

// Only the last course has a place. It's everyone's 32nd, 33rd or 34th choice, and their scores are
// 130,560, 131,072 and 131,584. Those whom it refuses have long lists of courses to wait for.
test "results are the plain version's where bids stop fitting in a word" with scenarios {
  set_time_limit(120s)
  count = each(1023, 1024, 1025)
  courses = rows_by(count, at => "C{at},A course,{Int(at == count - 1)},0,512,")
  applicants = rows_by(3, at => {
    choices = List.filled_by(32 + at, choice => "C{count - 32 - at + choice}")
    "{at},Ada Obi,{255 + at},{choices.join(" ")}"
  })

  expect_plain_results(course_header + courses, gradeless_header + applicants)
}

// A code of 15 bytes is the longest that's copied as a block.
test "neighbors' alternatives don't run together when every course is open" with scenarios {
  size = each(1, 7, 15, 16)
  courses = rows_by(each(4, 8, 9, 33), at => "{at.zero_pad(size)},A course,1,{at % 2},1,")
  applicants = rows_by(3, at => "{at},Ada Obi,{at},")
  expect_plain_results(course_header + courses, gradeless_header + applicants)
}

test "blank rows may follow a full tile" with scenarios {
  applicants = rows_by(each(0, 127, 128), at => "{at},Ada Obi,{at},A")
  expect_plain_results(art_course, "{gradeless_header}{applicants}\n,,,\n")
}

test "results are the plain version's for a course that has no plan" with scenarios {
  rules = List.filled_by(9, at => "S{at}/S{(at + 1) % 9}/S{(at + 3) % 9} C6 x{at}").join("; ")
  subjects = List.filled_by(9, at => "S{at}").join(",")
  applicants = rows_by(12, at => {
    grades = List.filled_by(9, subject => {
      if subject == 2 * at { "D7" } else { ["A1", "B3", "C6"][(at + subject * subject) % 3] }
    })

    "{at},Ada Obi,{200 + at % 3},T A,{grades.join(",")}"
  })

  expect_plain_results(
    "{art_course}T,Tangled,2,0,1,{rules}\n",
    "id,name,utme,choices,{subjects}\n{applicants}",
  )
}

// The file is cut into three sections, and some names need quotes.
test "ties and unusual names are handled alike in every section" with scenarios {
  set_time_limit(120s)
  applicants = rows_by(2400, at => {
    name = if at % 50 == 0 { `"Obi, Ada"` } else { "Ada".repeat(16) }
    "{2400 - at},{name},{at % 4},{["A B", "B A", "B"][at % 3]}"
  })

  expect_plain_results(
    "{course_header}A,Art,400,0,1,\nB,Botany,500,0,0,\nC,Chemistry,1,1,1,\n",
    gradeless_header + applicants,
  )
}

fn expect_plain_story(edit rng: random.Rng, courses: Str, applicants: Str, round_count: Size) {
  story = plain_replies.random_story(edit rng, courses, applicants, round_count)
  replies = plain_replies.text_of(story.rows)
  misfits = rng.sample(story.misfits, min(story.misfits.size, 2))
  bad_cuts = rng.sample(story.bad_cuts, min(story.bad_cuts.size, 2))
  with_files(courses, applicants, () => {
    expect run_with_replies("changes c.csv a.csv", replies)
      == CommandResult { stdout: story.changes }
    expect run_with_replies(place_command, replies) == CommandResult { stdout: story.totals }
    for at, text in saved_reports() { expect text == story.reports[at] }

    for misfit in misfits {
      result = run_with_replies("changes c.csv a.csv", plain_replies.text_of([misfit]) + replies)
      expect result.exit_code == 1 and result.stderr.starts_with("admit: r.csv, line 2: ")
    }

    for cut in bad_cuts {
      result = run_with_replies("changes c.csv a.csv", plain_replies.text_of(cut.rows))
      expect result.exit_code == 1
      expect cut.errors.any(error => result.stderr == "admit: r.csv, {error}\n")
    }
  })
}

test "random replies' results are the plain version's" (seed: u32) with scenarios {
  var rng = random.new(seed)
  (courses, applicants) = plain_admission.random_files(edit rng, rng.below(8), rng.below(25))
  expect_plain_story(edit rng, courses, applicants, rng.below(7))
}

// Everyone qualifies and each course ranks them differently, so a revision moves many of them.
test "crowded courses' revisions give the plain version's results" (seed: u32) with scenarios {
  var rng = random.new(seed)
  courses = rows_by(4, at => "C{at},A course,{rng.below(4)},0,0,S{at} F9")
  applicants = rows_by(rng.below(14), at => {
    choices = rng.sample([0, 1, 2, 3], rng.between(2, 4)).map(course => "C{course}")
    grades = List.filled_by(4, _ => ["A1", "B3", "C6", "F9"][rng.below(4)])
    "U{at},Ada,1,{choices.join(" ")},{grades.join(",")}"
  })

  header = "id,name,utme,choices,S0,S1,S2,S3\n"
  expect_plain_story(edit rng, course_header + courses, header + applicants, rng.below(5))
}

test "replies' results are the plain version's over several tiles and sections" with scenarios {
  set_time_limit(120s)
  var rng = random.new(1)
  courses = "{course_header}A,Art,400,0,1,\nB,Botany,900,0,0,\nC,Chemistry,300,1,1,\n"
  applicants = rows_by(2300, at => "U{at},Ada,{at % 9},{["A B", "B A", "A", ""][at % 4]}")
  expect_plain_story(edit rng, courses, gradeless_header + applicants, 3)
}
