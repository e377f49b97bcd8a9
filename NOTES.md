# Notes

## Open questions about the spec
None.

## Rules that must always hold
These hold before any replies and after every round of them, for the choices that stand. A course
ranks original choices first, and then each round's requests, earliest round first. Within each
group it goes by score, and then by the order of the applicants file.

1. I qualify for a course, and get my score for it, exactly as a plain check of my grades says.
2. None of my subjects fills two requirements of one course, however its heading is spaced.
3. No course offers more places than the number then in force.
4. I'm never refused a course that I qualify for and prefer, while it admits someone it ranks lower
   or leaves a place empty.
5. I get at most one offer, and only for a course that I chose and qualify for.
6. If I get no offer, I'm shown every course that I qualify for and that still has a place, and no
   other. If I've withdrawn, I'm shown none.
7. Until I decline or withdraw, I keep my offer or move to a higher choice, and I never move once
   I've accepted. A cut in places is no exception.
8. I'm never offered, or kept waiting for, a choice that I gave up.
9. A revision of a course's places never alters the results of the rounds before its own.
10. No row, choice, requirement or reply is lost to a stray quote, a blank heading or a repeated
    option: the run is refused.
11. A report that I made private stays private, wherever a run stops.

## Other rules
- A score is the UTME score times the course's UTME weight, plus the weighted points of the subjects
  that fill its requirements, arranged to give the highest score.
- A tie goes to whoever is earlier in the applicants file, and never gets a course an extra place.
- There are no quotas, and a course takes no account of how high an applicant put it.
- An applicant has one grade for each subject, so the office combines any sittings beforehand.
- There's no list of approved subjects, so `Maths` and `Mathematics` columns are two subjects.
- Any text is an id, so `007` and `7`, or `É1` and `é1`, are different applicants.
- No count of applicants is expected, so a file that's cut off after a row is taken as it is.
- Spaces and invisible characters around a cell, a subject or a course code are ignored.
- Subject names and course codes have to match exactly, capitals included. Ids and grades ignore the
  capitals A to Z, so `u1` and `U1` are the same applicant.
- Every named column of the applicants file, other than the four fixed ones, is a separate subject,
  and can fill a requirement for `any`. A requirement that names a fixed column is refused.
- Empty columns with no name, rows of empty cells, and named extra columns in the courses and replies
  files are ignored.
- A course may have no places or no requirements, and an applicant may have no choices.
- A course whose requirements nobody could meet isn't an error. The summary shows that 0 qualify.
- If several alternatives of one requirement cover a subject, the lowest minimum applies.
- A choice that the applicant doesn't qualify for is passed over, and doesn't harm their others.
- Alternatives are in the order of the courses file. They aren't offers, so one vacancy can be shown
  to many applicants.
- A reply gives up choices that the applicant doesn't qualify for as it does any others, so
  `explain` then shows them as `given up`.
- Declining after accepting doesn't bring back the choices that accepting gave up.
- A course that was given up is among the applicant's alternatives whenever it has a vacancy.
- A cut in places is refused just if filling the places after its round would break rule 7. So a
  course can go below the offers that it has made, if enough of their holders decline, withdraw or
  move to a higher choice in that round.
- A refused cut is reported at the round's first revision that leaves its course fewer places than
  it has holders who neither leave nor move up. It names the first of them in the applicants file
  who would lose their offer.
- A revision may repeat the number in force, and still makes a round.
- Of several mistakes in the replies file, the one reported is the first that can be seen without
  any results, or else the first in the earliest round that has one. There, a reply that doesn't fit
  comes before a refused cut.
- `changes` needs `--replies`. A file with no replies still needs its header, and with it `place`
  still adds the `accepted` column and the `withdrawn` line.
- `changes` includes those who lost their offer by declining or withdrawing.
- A run that's refused for a mistake in its input leaves the earlier results as they were.
- `place` refuses to overwrite one of its inputs, and two runs with one folder take turns.
- A report's permissions are last read when all four drafts have been written, so a change in the
  moment between that and its replacement is lost. One that's deleted by hand starts afresh, unless a
  run that stopped left its finished draft.
- If a link or a folder has a report's name, nothing is saved.
- A round has room for about four billion choices that applicants qualify for. They would take over
  30 GB, and with more the program stops before it changes any results.
- Saved reports begin with a byte-order mark, for Excel. In them and in `scores`, a cell that a
  spreadsheet would run as a formula gets a `'` in front.
