# admit

`admit` is a command for a Nigerian university's admissions office. It checks every applicant against
every course's subject requirements, fills the places by preference, and shows unplaced applicants
what remains open to them.

Applicants are judged by their school grades and their UTME score. UTME is the Unified Tertiary
Matriculation Examination, Nigeria's national entrance exam, which is marked out of 400.

## An example

The folder sample/ has five courses and seven applicants. This is one of the courses, from
sample/courses.csv:

    code,name,places,minimum_utme,utme_weight,requirements
    CSC,Computer Science,2,200,1,English C6; Mathematics C4 x3; Physics C6 x2; 2 of Chemistry/Biology/Economics C6

These are two of the applicants, from sample/applicants.csv:

    id,name,utme,choices,English,Mathematics,Biology,Chemistry,Physics,Agriculture,Economics,Government,Literature
    1002,Musa Bello,288,MED CSC,B3,B2,B2,B3,B2,C4,,,
    1004,Emeka Nwosu,240,CSC,C5,B3,C6,C5,C4,B3,C6,,

From the top of the project, build the program and fill the places:

    stet build -o tmp/admit
    tmp/admit place sample/courses.csv sample/applicants.csv --out tmp/results

The second command prints the totals:

    applicants: 7
    offers: 5
    unplaced: 2
    vacancies: 4

It also saves four reports in tmp/results. The offers are in offers.csv:

    course,rank,id,name,score,choice
    MED,1,1001,Adaeze Okafor,383,1
    CSC,1,1002,Musa Bello,350,2
    CSC,2,1003,Folake Adeyemi,327,1
    LAW,1,1005,Hauwa Garba,324,1
    ECO,1,1006,Tamuno Briggs,285,2

Applicants try their choices in order, and each course holds the best who have tried it. Medicine's
one place went to Adaeze, so Musa got his second choice, and that left no room for Emeka. In
alternatives.csv you can see that two other courses are still open to Emeka:

    id,name,waiting_for,open_courses
    1004,Emeka Nwosu,CSC,AGR ECO
    1007,Ekaette Udo,,

To see how one applicant's result came about, give `explain` their id:

    tmp/admit explain sample/courses.csv sample/applicants.csv 1004

It prints what became of each choice, how each score adds up, and what's still open:

    1004 Emeka Nwosu, UTME 240
    1. CSC Computer Science: number 1 on the waiting list
       score 287 = UTME 240 + English 5 + Mathematics 7x3 + Physics 6x2 + Biology 4 + Chemistry 5
    No offer. Still open:
       AGR Agriculture, 3 vacancies
       ECO Economics, 1 vacancy

## What you can rely on

The main rules are proved, which means that the compiler has checked that they hold for every
possible set of courses and applicants, and not just for some examples.
- Who qualifies for a course, and with what score, follows from its requirements exactly. One subject
  never fills two requirements.
- No course makes more offers than it has places, and nobody gets two offers.
- Nobody is refused a course that they qualify for and prefer while it admits someone it ranks lower,
  or has an empty place.
- Once replies come in, whoever doesn't decline or withdraw keeps their offer or moves to a higher
  choice. If a course is cut below the offers that it had made, this is checked on every run.

The work on either side of those rules is only tested, on examples and on random files. That
includes reading your files, telling when two ids are one person or two columns are one subject,
recording what each reply gives up, and writing and saving the reports. Nothing can check that the
grades you supply are right. [What's proved, and what's tested](#whats-proved-and-whats-tested)
gives the exact account, and [Known limits](#known-limits) lists some mistakes that get through.

## The commands

| Command | What it does |
|-|-|
| `place COURSES APPLICANTS --out FOLDER` | It fills the places, and saves the four reports. |
| `explain COURSES APPLICANTS ID` | It prints one applicant's results, with the reasons. |
| `scores COURSES APPLICANTS` | It prints a row for each applicant and each course that they qualify for. |
| `changes COURSES APPLICANTS --replies FILE` | It prints whose offer changed in the last round of [replies](#replies). |
| `invent-courses` | It prints 200 made-up courses. |
| `invent-applicants COURSES` | It prints 60,000 made-up applicants for those courses. |

The last two take `--count` and `--seed`. Use them to try the program at full size:

    tmp/admit invent-courses > tmp/courses.csv
    tmp/admit invent-applicants tmp/courses.csv > tmp/applicants.csv
    tmp/admit place tmp/courses.csv tmp/applicants.csv --out tmp/results

The exit code is 1 for a mistake in the input, 2 for a wrong or repeated option or a file that can't
be read, and 3 if the results can't be written.

## The input files

The courses and applicants files are CSV in UTF-8, laid out as in the example, and their columns can
be in any order.

An applicant has a UTME score from 0 to 400, and a list of course codes with their favorite first.
Each subject has a column, which holds a grade or is blank. From best to worst, the grades are A1,
B2, B3, C4, C5, C6, D7, E8 and F9. Every subject that a course names needs a column.

To qualify for a course, an applicant needs its `minimum_utme` and all of its requirements. Those go
in one cell, with semicolons between them.

| Requirement | Meaning |
|-|-|
| `English C6` | English, at C6 or better |
| `Biology/Agriculture C6` | Either subject |
| `Biology C6/Agriculture B3` | Either, each with its own minimum |
| `2 of Physics/Chemistry/Geography C6` | Two of these |
| `2 of any C6` | Two subjects that fill no other requirement |
| `Mathematics C4 x3` | The grade counts three times in the score |

A score is the UTME score times `utme_weight`, plus the weighted points of the subjects that fill the
requirements, from 9 for A1 down to 1 for F9. Each subject fills at most one, and they're arranged to
give the highest score. Weights that could take a score past 2,147,483,647 are refused. A course
ranks applicants by score, and a tie goes to whoever is earlier in the applicants file.

These rules keep a slip from changing the results unnoticed. A file that breaks one is refused.
- **No cell may hold a line break,** in these files or the replies, even in a heading or a column
  that's ignored. Otherwise two stray quotes, such as ditto marks, would swallow the rows between
  them. A quoted cell may still have commas and doubled quotes.
- **A column with a blank heading has to be empty,** in all three files. Spaces and invisible
  characters count as empty. To keep notes in the courses or replies file, give their column a name.
- **A subject has just one column.** Two headings are the same subject if they differ only in
  capitals, how an accent was typed, or spaces and invisible characters, wherever those stand. So
  `Further Maths` and `furthermaths` can't both be there, but `Further-Maths` is another subject. A
  requirement still has to match its heading exactly.

## The reports

`place` saves these four files in the folder that `--out` names.

| File | What it lists |
|-|-|
| offers.csv | Each course's offers, best first, with the score and which choice it was |
| waiting.csv | Each course's waiting list: who qualifies and prefers it to the offer they hold, if any |
| alternatives.csv | Each unplaced applicant, with the courses they qualify for that have vacancies |
| summary.csv | Each course's places, offers, vacancies and lowest admitted score, and how many qualify |

Earlier results stay until all four new files are safely written, so the disk needs room for both
sets. A run that's cut short never leaves a mix of old and new files, and summary.csv is there only
if the set is whole. It may leave hidden files, such as .offers.csv.new and .offers.csv.draft. Leave
those for the next run to remove, since a report that's missing gets its permissions from them.

Each report keeps the permissions that it last had, however many runs were cut short in between. One
that has never been saved gets the usual ones.

## Replies

Once offers have gone out, keep every reply in one file, and give it to `place` or `explain` as
`--replies FILE`. Each run starts from the first results and goes through the rounds in order.

**The courses and applicants files must stay the same throughout,** and so must the rows of a round
whose results have gone out. Put a late reply, or a change in a course's places, in a new round. The
program can't tell if these change, and an edit can take away an offer that was sent.

The file is CSV like the others, and its rows can be in any order. A round is from 1 to 99, gaps are
allowed, and an applicant can reply once in each. Ids and reply words ignore capitals.

    round,id,reply,courses
    1,1005,accept,LAW
    1,1004,request,AGR ECO

| Reply | `courses` | What it does |
|-|-|-|
| `accept` | The offered course | Keeps it, and gives up every other choice |
| `decline` | The offered course, accepted or not | Gives up it and every lower choice |
| `withdraw` | Nothing | Gives up everything, for good |
| `request` | Open courses, from someone with no offer | Adds them as further choices, even one that was given up |

Silence keeps an applicant's choices as they stand. Each reply is judged against the results before
its round, and one that doesn't fit gets the run refused. After each round, the places are filled
afresh from the choices that stand. A course ranks original choices first, and then each round's
requests, earliest round first. Within each group it goes by score, and then by the applicants file.

The reports and `explain` then show the position after the last round, and choices keep their
numbers. offers.csv gains an `accepted` column. The withdrawn are in no list, and `place` counts them
apart from the unplaced, but the summary's `qualified` still counts everyone.

`changes` says whom to write to. It prints `id,name,was,now` for everyone whose offered course
changed in the file's highest round, with a blank for no offer.

    tmp/admit changes sample/courses.csv sample/applicants.csv --replies sample/replies.csv

In the sample's last round Adaeze declines Medicine, so two others move up:

    id,name,was,now
    1001,Adaeze Okafor,MED,
    1002,Musa Bello,CSC,MED
    1004,Emeka Nwosu,AGR,CSC

### Revising a course's places

To change a course's places, add a row with a blank id, the word `places`, and the course's code and
new number. That can be any number that the courses file allows.

    round,id,reply,courses
    2,,places,MED 130

The number applies when the places are filled after that round's replies, and lasts until a later
round revises it. The summary's `places`, and all vacancies and open courses, go by the number in
force after the last round. A round may revise several courses, each once, and needn't have any
replies. Replies are still judged against the results before their round, so a course that a
revision opens can be requested from the next round on.

**A cut never takes away an offer.** If it would leave anyone who hasn't declined or withdrawn with
a lower choice or with none, the run is refused, as for a bad reply. So a course can only go below
the offers that it has made if enough of their holders decline, withdraw or move up in that round.

    admit: replies.csv, line 2: in round 2, cutting MED to 0 places would take away 1001's offer

## Known limits

The program takes these without a warning, so check for them before you send offers.
- An invisible character inside an id makes another applicant, who can get an offer of their own.
- A file that's cut off after a row, or inside its last cell, is taken as it is. A UTME score of 288
  at the very end could be read as 28.
- Any column of grades can fill a requirement for `any`, even one that isn't a subject, such as a
  `Hall` column that holds `A1`.

These can get in your way.
- A file that isn't UTF-8 is refused with exit code 2, and the message gives no line.
- An `--out` path that ends in `/.` is refused with exit code 3. Leave off the dot.
- Ids that are all digits aren't marked as text in the reports, so a spreadsheet may change them, as
  from `007` to `7`.
- `changes` prints a name's control characters as they are, and a terminal may act on them.
- `invent-applicants` invents only the subjects that the courses name, so its applicants may have too
  few subjects to meet a requirement for `any`.

## Speed

This section and the next are mainly for programmers. In them, a "plain" reader, check or version is
the simple one that the tuned code is compared with.

These are whole runs on four cores of an AMD EPYC, with 200 invented courses, reading and saving
included.

| Applicants | `place` | `scores`, to a file |
|-|-|-|
| 60,000 | 9 ms, 11 MB | 8 ms, 8 MB |
| 2,000,000 | 0.17 s, 175 MB | 0.17 s, 68 MB |

- Each core reads its own sections of the file (src/sections.stet), straight into tiles of 128
  applicants (src/scanner.stet).
- The courses become lists of steps with no branches, which work out what they have in common once
  (src/planner.stet). Vector code runs those for a tile at a time (src/course_tiles.stet).
- Applicants try their choices in waves, on all cores (src/placement.stet).
- Rows are built from ready-made cells (src/output.stet), and the files are written side by side
  (src/writing.stet).

Other input gets the same answers more slowly. The times here are for 60,000 applicants.
- A row with quotes, or spaces around a cell, goes through the plain CSV reader, and a cell that
  needs quotes through the plain writer. If every name has a comma, `place` takes 35 ms.
- The plain reader takes the whole file if it has a mistake or is a pipe, and for `explain`. That
  takes up to about 50 ms.
- A course with eight or so requirements that compete for the same subjects is checked one applicant
  at a time (src/assignment.stet). With 200 courses that each need any nine subjects, all weighted
  differently, a run takes 5 s. Seven such requirements stay in vector code, but can be as slow,
  and get slower with every subject column.

With `--replies`, the plain reader is used, and each choice is scored by itself. Five rounds of
20,000 replies among 60,000 applicants take 0.3 s and 54 MB. For 2,000,000 applicants it takes 1 GB,
and about 4 s plus 0.2 s a round. A round that cuts a course below the offers that it had made
takes 0.5 s, and raises the memory to 1.3 GB.

## What's proved, and what's tested

### What's proved

The proofs hold for every input, and are about the tuned code itself. Apart from one about reading,
they start from the courses, ids, grades and choices as they were read, and end at the lists that the
reports are written from. They say that a result is right, and not that a run finishes without a
panic.

These rules are proved of checking and placing (src/plain_check.stet and src/promises.stet):
- **Eligibility and scores match a plain check, and one subject never fills two requirements.** The
  plain check takes the best of all the arrangements that use no subject twice. Both the vector code
  and the code that takes one applicant at a time give its answer.
- **An applicant competes for just the choices that they qualify for,** in order, with those scores.
- **No course offers more places than the number in force.**
- **Nobody is refused a course that they qualify for and prefer** while it admits someone it ranks
  lower, or has an empty place.
- **Nobody has two offers,** or one for a course that they didn't choose or don't qualify for.
- **A waiting list has just those who chose the course, qualify, and have no offer as good,** each
  with the offer that they do hold.
- **A course's offers and waiting list are in order:** original choices, and then each round's
  requests. Each group goes by score, and then by the applicants file.
- **The offers are the best that applicants can get.** No other way to give out the places, within
  capacity and with nobody passed over for someone ranked lower, gives anyone a higher choice.
- **Alternatives are listed for just those who have no offer and haven't withdrawn,** and are just
  the courses that they qualify for and that have a vacancy.
- **A file with the same id twice is never accepted,** ignoring the capitals A to Z.

One rule is proved of reading (src/sheet.stet):
- **No row that the plain reader passes on has a line break in a cell.** It's only tested that each
  command then refuses the file and names the right line, and that the vector reader does the same.

After each round of replies, the rules of checking and placing hold for the choices that stand. So
do these (src/reply_promises.stet):
- **Whoever doesn't decline or withdraw keeps their offer or moves to a higher choice,** and doesn't
  move if they've accepted. When a round cuts a course below the offers that it had made, this is
  checked on every run. That check is proved to refuse the run just if someone would lose an offer
  that they haven't given up.
- **A round's revisions set their courses' places, and every other course keeps its number.**
- **Nobody is offered, or kept waiting for, a choice that's recorded as given up,** and it stays
  given up. Nobody who's recorded as withdrawn has an offer or is on a waiting list.

### What's only tested

The proofs don't cover these jobs:
- The rest of reading the files: accepting every file that's valid, and refusing what's under a blank
  heading. Refusing a repeated option.
- Telling when two ids are one person, or two columns are one subject. To the proofs, each id is a
  different person and each column is a different subject. "Known limits" has cases that get
  through.
- Keeping each applicant's id, name, grades, choices and results together: when they're checked, when
  the rounds of replies start, and when they're looked up for a reply, `explain` or alternatives.csv.
- Keeping track of which choices stand and who has withdrawn: refusing just the replies that don't
  fit, and having each reply give up or add the right choices.
- Leaving alone the choices of someone who doesn't reply. It's proved that they don't lose an offer,
  but only tested that they stay on their waiting lists.
- Going through every round, with each reply and revision in its own. So it's only tested that a
  revision never alters the rounds before it.
- What `changes` prints, the reasons that `explain` gives, and the line and applicant that a refused
  cut names.
- The `waiting_for` column of alternatives.csv, the summary's places, count of those who qualify and
  cut-off, and the totals that `place` prints.
- What `scores` prints. It uses the proved check, but stores the grades and adds up most scores
  itself.
- Turning the lists into rows of text, and saving them with the right permissions.

### What's checked on every run

The proofs rely on a few cheap checks, which stop the program if they fail.
The main ones are that applicants are checked in the order that they were read, that each choice has
a known course and applicant, that the vector code never overwrites a result that it still needs,
that the rounds are taken in order, and that nobody has two standing choices for one course.

### The tests

`stet prove --thorough` checks the proofs, and `stet test --thorough --scripts` runs the tests. A
module's own tests are beside it. Those of whole commands are in src/end_to_end/, with a file for
each subject, and their helpers are in src/main.tests. The scripts in test/ run the built program.
- Both checkers are compared with a search of every assignment, on random courses and at their
  limits, and the offers with the textbook algorithm.
- The vector reader accepts and refuses what the plain one does, on tidy, untidy and damaged rows. It
  gives up on a file that's edited while it reads.
- The four files and `scores` match a plain version of the whole admission
  (src/plain_admission.tests), byte for byte, on random files and at the edges of a packed bid, a
  tile and a section. That version shares the program's plain readers.
- With random rounds of replies and revisions, the four files, the totals and `changes` match a plain
  version (src/plain_replies.tests). A reply that doesn't fit is refused, and so is a cut that would
  leave someone worse off. `explain` has examples.
- Line breaks, stray quotes and text under a blank heading are put at random places in all three
  files, and each command has to refuse them. Headings are compared with random spacing, and with
  every invisible character.
- Saving when the disk fills up or fails, the power is cut, or two runs overlap. Each report's mode
  is followed through up to eight runs in a row that fail, are killed or lose power.
- test/full_size.py runs the built program on the invented files. It checks everyone's offer, place
  in line and alternatives, and works out every 40th applicant's scores again by itself.
- test/replies.py takes it through five rounds of 20,000 replies, with revisions, and compares each
  round's offers, waiting lists and changes with the textbook algorithm's.
- test/largest.sh runs it on 2,000,000 applicants, and compares the checksums of its results with
  those from before it was tuned. Then it has each of them accept or withdraw.
  test/largest_revised.sh cuts one of their courses to nothing, and gives the rest the most places.

The longer lemmas are in src/proofs/. `stet doc FILE --code` prints a module without its proofs.
