# Reviews

## 2027-01-08, at 884b1ac

One bug, which needs an unusual applicants file. Nothing was found wrong in the checking, the
placing, the replies or the revisions.

### Bug: two headings that differ only by a space can count as two subjects

    code,name,places,minimum_utme,utme_weight,requirements
    ENG,Engineering,1,0,1,Further Maths C6; any C6

    id,name,utme,choices,Further Maths,FurtherMaths,English
    1,Ada,200,ENG,A1,A1,F9
    2,Musa,300,ENG,,A1,A1

**The right answer** is to refuse the applicants file, with exit 1. NOTES.md says that two columns
whose names "differ only in capitals, spacing or how an accent was typed are refused", and SPEC.md
that one subject never fills two requirements. Joining two sheets could give such a file.

**What it did.** `place` exits with 0, gives no warning, and offers Ada the place. `explain` shows
`score 218 = UTME 200 + Further Maths 9 + FurtherMaths 9`, and tells Musa that he "needs Further
Maths C6". A second heading with a soft hyphen (U+00AD) inside a word is accepted too, and so is one
with a zero-width space (U+200B) for the space. One with two spaces or a no-break space is refused.

### For the owner to decide

None of these is counted as a bug, but each could hurt an applicant. The rows of replies are for the
courses and applicants in sample/.

1. **A cut below a course's offers is refused,** though the ticket allows any lower number.
   `1,,places,CSC 1` exits with 1, since it "would take away 1003's offer". This is NOTES.md's open
   question. Until it's settled, a course that really has lost places goes on refilling those that
   are declined, unless the office cuts it again in each round by the number who left. A third way
   would be to keep the offers that were made, and make no more until the course is below its number.
2. **`changes` covers only the highest round.** With `1,1001,decline,MED` and `2,,places,AGR 4` added
   together, it prints just the header, though 1002 has moved to MED and 1004 has a first offer.
   README.md says so, but an office that adds two rounds between mailings would write to neither.
3. **`--replies` given twice uses only the last file,** with no warning. With `1,1001,decline,MED` in
   the first and `2,1003,accept,CSC` in the second, `place` exits with 0 and offers 1001 MED again.
   README.md says to keep one file, but not what happens otherwise.
4. **A file that's cut off inside its last cell is taken as it is.** `1,,places,MED 130` cut to
   `MED 13` sets 13 places, and a UTME score of 288 in the last column becomes 28. NOTES.md only
   speaks of a file that's cut off after a row.
5. **Any column that holds grades can fill a requirement for `any`.** A `Hall` column with `A1` in it
   qualified someone who had one subject for a course that needs two. NOTES.md says so.
6. **An invisible character inside an id makes another applicant.** `U1`, and `U1` with U+200B in the
   middle, look the same in offers.csv, and each got an offer. NOTES.md says that any text is an id.

Editing a round that has gone out still takes offers away with no warning, as README.md says. The
last ticket settled that.

### What was tried

- About 9,500 random cases against a separate model, comparing the four reports, the totals,
  `scores`, `changes` and `explain`'s verdicts. They had up to 70 subjects, 1,030 courses and 5,000
  applicants, ties, large weights, awkward ids, names and codes, and up to seven rounds of replies
  and revisions. About 1,700 ended in a refused cut. All agreed.
- About 86,000 runs on files with damaged bytes, or line breaks inside cells, read both from a file
  and from a pipe. The two readers always agreed, and nothing panicked.
- Four runs at once into one folder, 400 runs killed at random moments, and an input that was
  replaced during a run. No set of results was mixed, and none that had a summary was incomplete.
- Inputs that are links, pipes or the reports themselves; a link, a folder or a pipe with a report's
  name; a replies file that's empty or doubled; CR line endings; and printing to a full disk.
- Size, on four cores. 2,000,000 applicants take 0.3 s, and 17 s with 99 rounds of revisions. Among
  60,000, README.md's slow case of seven competing requirements in each of 200 courses takes 4 s with
  30 subjects, 12 s with 76 and 39 s with 200. If everyone chooses all 200 courses, 99 rounds take
  67 s and 2 GB.

## 2027-01-08, at 882e35f

A second review of the same code, which looked where the first didn't. Two small bugs, both in saving.
Neither changes anyone's score or offer. The first review's bug and cases still stand.

### Bug: private reports become readable by everyone after an interrupted run

With a umask of 022, and README.md's invented round:

1. Run `place` with `--out results`, and then `chmod 600 results/*.csv`.
2. Run it again, and interrupt it with SIGINT, as Ctrl-C does, near its end.
3. Run it once more, to the end.

**The right answer** is four reports with mode 600. NOTES.md says that a saved report keeps the
permissions of the one that it replaces, and these hold applicants' names and scores.

**What it did.** Step 2 left just the four hidden drafts, with mode 600. Step 3 exited with 0, gave no
warning, and saved all four reports with mode 644. Of 500 tries with the signal at a random moment,
57 opened up at least one report, and 42 all four. A failed rename does the same, so this gives it
without any timing, in place of step 2:

    strace -f -o /dev/null -e inject=renameat:error=EIO tmp/main place COURSES APPLICANTS --out results

### Bug: a folder whose path ends in `/.` is refused

    tmp/main place sample/courses.csv sample/applicants.csv --out results/.

**The right answer** is to save the reports in `results`, as it does for `results/./`. `--out .` works
too, and a script that joins that to the current folder gives such a path.

**What it did.** It exits with 3, whether or not the folder is there, and doesn't name the folder:
`the results are incomplete: "(an invalid path, such as one with a name that's empty, . or .., or
contains a slash)": the path or the operation is invalid`.

### For the owner to decide

None of these is counted as a bug. The first two can cost someone a place with no warning. The
applicants are those in sample/, except in the second.

1. **Two stray quotes in one column swallow the rows between them,** since that's valid CSV. With
   `"Musa Bello` and `Hauwa Garba"` as names, `place` exits with 0 and counts 4 applicants, not 7.
   1002 is offered LAW on 1005's grades and choices. Ditto marks in a replies file that's typed by
   hand do the same. Here the decline is lost, and 1001 keeps MED:

       round,id,reply,courses,note
       1,1005,accept,LAW,by phone
       1,1003,accept,CSC,"
       1,1001,decline,MED,"

2. **A column with no name is ignored even when it has something in it.** NOTES.md says so, but a
   heading that's merged over two columns gives one. With `English C6` under `requirements` and
   `Biology B3` in the next column, someone with F9 in Biology was offered the course. A second choice
   in the column after `choices` was dropped, leaving its applicant unplaced and the place empty.
3. **`changes` prints a name's control characters as they are,** though `explain` replaces them. A
   name with `ESC [2J` in it, which clears a terminal, could hide others who should be written to.
4. **Ids that are all digits aren't marked as text** in the reports, which are meant for Excel. `007`
   and `202710123456` are saved bare, and `stet doc csv.Writer.for_people` warns that a spreadsheet
   changes such ids. There was no spreadsheet here to try.
5. **One byte that isn't UTF-8 gets a file refused with no line,** and with exit 2. A curly apostrophe
   in Windows-1252 is enough, and the office has to find it among 60,000 rows.
6. **`invent-applicants` can mislead about a set of rules.** It only invents the subjects that the
   courses name. For one course with `English C6; Mathematics C6; 3 of any C6`, none of 60,000 gets an
   offer. For the mistyped `English C6, Mathematics C6` it invents a subject called
   `English C6, Mathematics`, and the course fills.

### What was tried

- `explain`'s reasons, sums and open courses, for 20,000 random applicants, against a search of every
  arrangement. The requirements had odd spacing, weights of 0, and subjects such as `of`, `Any` and
  `French B2`. All agreed.
- 4,000 files of 2,000 to 9,000 rows, with blank rows, long ids, and whole rows quoted inside names.
  About 3,100 had one mistake near the edge of a section, and each was refused at the right line. The
  rest gave the same scores as their tidy versions.
- From 1 to 256 threads, and Valgrind's emulated processor. The results were the same, byte for byte.
- SIGINT, SIGTERM and SIGHUP in 250 runs of `place` and `scores`; a stalled, non-blocking or closed
  output; and limits on open files and on a file's size. No incomplete run exited with 0.
- About 35 ways to write `--out`, names that aren't UTF-8, files in UTF-16 or with semicolons, no
  courses, no applicants, and the limits of `--count` and `--seed`.
- Awkward sizes: a million blank rows, 16,000 blank columns, 2,048 subjects, courses at the limits of
  the vector code, a chain of displacements through 20,000 courses, 60,000 applicants who all tie, and
  60,000 who each request all 200 courses. Nothing panicked or took more than 4 s.
