# Notes

## Open questions about the spec
SPEC.md is a brief, so these were decided without the admissions office. Each can change who gets a
place.

- **What is a course score?** Here it's the UTME score times the course's UTME weight, plus the
  points of each subject that fills a requirement (A1 is 9, down to F9, which is 1) times that
  requirement's weight. Subjects are put where they give the highest score. The spec doesn't mention
  the UTME, but on grades alone thousands of applicants would tie. A course can give it no weight.
- **Who wins a tie?** The applicant who comes first in the applicants file. The office can sort that
  file by date of application or by lot. A course never takes an extra applicant because of a tie.
- **Are there quotas?** None are applied, for catchment areas or anything else. A course ranks by
  score alone, and not by how high the applicant put it.
- **Can two sittings be combined?** The file has one grade for each subject, so the office decides
  that before the program runs.
- **Which subjects count as one?** Columns with different names are different subjects, so `Maths`
  and `Mathematics` could fill two requirements through `any`, and so could a column such as
  `English (NECO)`. A list of approved subjects would stop that.
- **What does an id look like?** Any text will do, so `007` and `7`, or `É1` and `é1`, are different
  applicants, and each can get an offer. A fixed format would catch those.
- **How would we know that the applicants file is whole?** One that's cut off after a row, or is
  still being copied, is taken as it is, so check the count that `place` prints. The program could
  ask for the expected count instead.

## Rules that must always hold
1. I qualify for a course, and get my score for it, exactly as a plain check of my grades says.
2. None of my subjects fills two requirements of one course.
3. No course offers more places than it has.
4. I'm never refused a course that I qualify for and prefer, while it admits someone it ranks lower
   or leaves a place empty.
5. I get at most one offer, and only for a course that I chose and qualify for.
6. If I get no offer, I'm shown every course that I qualify for and that still has a place, and no
   other.

## Other rules
- Spaces and invisible characters around a cell, a subject or a course code are ignored.
- Subject names and course codes have to match exactly, capitals included. Ids and grades ignore the
  capitals A to Z, so `u1` and `U1` are the same applicant.
- Every named column of the applicants file, other than the four fixed ones, is a separate subject,
  and can fill a requirement for `any`. Two whose names differ only in capitals, spacing or how an
  accent was typed are refused, and so is a requirement that names a fixed column.
- Columns with no name, rows of empty cells, and extra columns in the courses file are ignored.
- A course may have no places or no requirements, and an applicant may have no choices.
- A course whose requirements nobody could meet isn't an error. The summary shows that 0 qualify.
- If several alternatives of one requirement cover a subject, the lowest minimum applies.
- A choice that the applicant doesn't qualify for is passed over, and doesn't harm their others.
- Alternatives are in the order of the courses file. They aren't offers, so one vacancy can be shown
  to many applicants.
- A run that's refused for a mistake in its input leaves the earlier results as they were.
- `place` refuses to overwrite one of its inputs, and two runs with one folder take turns.
- A saved report keeps the permissions of the one that it replaces. If a link or a folder has its
  name, nothing is saved.
- A round has room for about four billion choices that applicants qualify for. They would take over
  30 GB, and with more the program stops before it changes any results.
- Saved reports begin with a byte-order mark, for Excel. In them and in `scores`, a cell that a
  spreadsheet would run as a formula gets a `'` in front.
