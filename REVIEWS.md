# Reviews

## 2027-01-08, at 884b1ac

One bug, which needs an unusual applicants file. Nothing was found wrong in the checking, the
placing, the replies or the revisions.

### Bug: two headings that differ only by a space can count as two subjects

    code,name,places,minimum_utme,utme_weight,requirements
    ENG,Engineering,1,0,1,Further Maths C6; any C6

    id,name,utme,choices,Further Maths,FurtherMaths,English
    1,Ada,200,ENG,A1,A1,F9
    2,Musa,300,ENG,,A1,A1

**The right answer** is to refuse the applicants file, with exit 1. NOTES.md says that two columns
whose names "differ only in capitals, spacing or how an accent was typed are refused", and SPEC.md
that one subject never fills two requirements. Joining two sheets could give such a file.

**What it did.** `place` exits with 0, gives no warning, and offers Ada the place. `explain` shows
`score 218 = UTME 200 + Further Maths 9 + FurtherMaths 9`, and tells Musa that he "needs Further
Maths C6". A second heading with a soft hyphen (U+00AD) inside a word is accepted too, and so is one
with a zero-width space (U+200B) for the space. One with two spaces or a no-break space is refused.

### For the owner to decide

None of these is counted as a bug, but each could hurt an applicant. The rows of replies are for the
courses and applicants in sample/.

1. **A cut below a course's offers is refused,** though the ticket allows any lower number.
   `1,,places,CSC 1` exits with 1, since it "would take away 1003's offer". This is NOTES.md's open
   question. Until it's settled, a course that really has lost places goes on refilling those that
   are declined, unless the office cuts it again in each round by the number who left. A third way
   would be to keep the offers that were made, and make no more until the course is below its number.
2. **`changes` covers only the highest round.** With `1,1001,decline,MED` and `2,,places,AGR 4` added
   together, it prints just the header, though 1002 has moved to MED and 1004 has a first offer.
   README.md says so, but an office that adds two rounds between mailings would write to neither.
3. **`--replies` given twice uses only the last file,** with no warning. With `1,1001,decline,MED` in
   the first and `2,1003,accept,CSC` in the second, `place` exits with 0 and offers 1001 MED again.
   README.md says to keep one file, but not what happens otherwise.
4. **A file that's cut off inside its last cell is taken as it is.** `1,,places,MED 130` cut to
   `MED 13` sets 13 places, and a UTME score of 288 in the last column becomes 28. NOTES.md only
   speaks of a file that's cut off after a row.
5. **Any column that holds grades can fill a requirement for `any`.** A `Hall` column with `A1` in it
   qualified someone who had one subject for a course that needs two. NOTES.md says so.
6. **An invisible character inside an id makes another applicant.** `U1`, and `U1` with U+200B in the
   middle, look the same in offers.csv, and each got an offer. NOTES.md says that any text is an id.

Editing a round that has gone out still takes offers away with no warning, as README.md says. The
last ticket settled that.

### What was tried

- About 9,500 random cases against a separate model, comparing the four reports, the totals,
  `scores`, `changes` and `explain`'s verdicts. They had up to 70 subjects, 1,030 courses and 5,000
  applicants, ties, large weights, awkward ids, names and codes, and up to seven rounds of replies
  and revisions. About 1,700 ended in a refused cut. All agreed.
- About 86,000 runs on files with damaged bytes, or line breaks inside cells, read both from a file
  and from a pipe. The two readers always agreed, and nothing panicked.
- Four runs at once into one folder, 400 runs killed at random moments, and an input that was
  replaced during a run. No set of results was mixed, and none that had a summary was incomplete.
- Inputs that are links, pipes or the reports themselves; a link, a folder or a pipe with a report's
  name; a replies file that's empty or doubled; CR line endings; and printing to a full disk.
- Size, on four cores. 2,000,000 applicants take 0.3 s, and 17 s with 99 rounds of revisions. Among
  60,000, README.md's slow case of seven competing requirements in each of 200 courses takes 4 s with
  30 subjects, 12 s with 76 and 39 s with 200. If everyone chooses all 200 courses, 99 rounds take
  67 s and 2 GB.
