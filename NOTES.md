# Notes

## Rules that must always hold
These hold before any replies and after every round of them, for the choices that stand. Comments in
src/ cite them by number.

1. I qualify for a course, and get my score for it, exactly as a plain check of my grades says.
2. None of my subjects fills two requirements of one course, however its heading is spaced.
3. No course offers more places than the number then in force, even if there's a tie for the last.
4. I'm never refused a course that I qualify for and prefer, while it admits someone it ranks lower
   or leaves a place empty. A course ranks original choices first, and then each round's requests,
   earliest round first. Within each group it goes by score, and then by the order of the applicants
   file. Nothing else counts, such as a quota or how high I put the course.
5. I get at most one offer, and only for a course that I chose and qualify for.
6. If I get no offer, I'm shown every course that I qualify for and that still has a place, even one
   that I gave up, and no other. If I've withdrawn, I'm shown none.
7. Until I decline or withdraw, I keep my offer or move to a higher choice, and I never move once
   I've accepted. A cut in places is refused just if it would break this rule.
8. I'm never offered, or kept waiting for, a choice that I gave up.
9. A revision of a course's places never alters the results of the rounds before its own.
10. No row, choice, requirement or reply is lost to a stray quote, a blank heading or a repeated
    option: the run is refused.
11. A report that I made private stays private, wherever a run stops.

## Other rules
These are the ones that neither SPEC.md nor README.md gives.

### Reading the files
- Spaces and invisible characters around a cell, a subject or a course code are ignored, and so are
  rows of empty cells.
- Course codes have to match exactly, but ids and grades ignore the capitals A to Z. Any text is an
  id, so `u1` and `U1` are one applicant, but `007` and `7`, or `É1` and `é1`, are two.
- Every named column of the applicants file, other than the four fixed ones, is a subject, so `Maths`
  and `Mathematics` are two. A requirement that names a fixed column is refused.
- An applicant has one grade for each subject, so the office combines any sittings beforehand.
- A course may have no places, no requirements, or requirements that nobody could meet. An applicant
  may have no choices.

### Checking and placing
- If several alternatives of one requirement cover a subject, the lowest minimum applies.
- A choice that the applicant doesn't qualify for is passed over, and doesn't harm their others.
- An applicant's open courses are in the order of the courses file. They aren't offers, so one
  vacancy can be shown to many applicants.
- A run has room for about four billion choices that applicants qualify for. They would take over
  30 GB, and with more the program stops before it changes any results.

### Replies and revisions
- A file with no replies still needs its header, and with it `place` still adds the `accepted` column
  and the `withdrawn` line. `changes` needs `--replies`.
- A reply gives up choices that the applicant doesn't qualify for as it does any others, so
  `explain` then shows them as `given up`.
- Declining after accepting doesn't bring back the choices that accepting gave up.
- A revision may repeat the number in force, and still makes a round.
- Of several mistakes in the replies file, the one reported is the first that can be seen without
  any results, or else the first in the earliest round that has one. There, a reply that doesn't fit
  comes before a refused cut.
- A refused cut is reported at the round's first revision that leaves its course fewer places than
  it has holders who neither leave nor move up. It names the first of them in the applicants file
  who would lose their offer.

### Saving
- Nothing is saved if the input has a mistake, if a report would overwrite an input, or if a link or
  a folder has a report's name.
- Two runs with one folder take turns.
- A report's permissions are last read when all four new files have been written, so a change in the
  moment between that and its replacement is lost. One that's deleted by hand starts afresh, unless a
  run that stopped left its hidden `.draft` file.
- Saved reports begin with a byte-order mark, for Excel. In them and in `scores`, a cell that a
  spreadsheet would run as a formula gets a `'` in front.
