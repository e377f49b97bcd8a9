# admit

Checks every applicant against every course's subject requirements, fills the places by preference,
and shows unplaced applicants what remains open to them. Applicants try their choices in order, and
each course holds the best who have tried it. A tie goes to whoever is earlier in the file.

## Running it

    stet build -o tmp/admit
    tmp/admit place sample/courses.csv sample/applicants.csv --out tmp/results
    tmp/admit explain sample/courses.csv sample/applicants.csv 1004
    tmp/admit scores sample/courses.csv sample/applicants.csv

`explain` shows one applicant what became of each choice, how each score adds up, and what's still
open. `scores` prints a row for each applicant and each course that they qualify for. `place` saves
four files:

| File | What it lists |
|-|-|
| offers.csv | Each course's offers, best first, with the score and which choice it was |
| waiting.csv | Each course's waiting list: who qualifies and prefers it to the offer they hold, if any |
| alternatives.csv | Each unplaced applicant, with the courses they qualify for that have vacancies |
| summary.csv | Each course's places, offers, vacancies and lowest admitted score, and how many qualify |

A run that's cut short never leaves a mix of old and new files, and summary.csv is there only if the
set is whole. The exit code is 1 for a mistake in the input, 2 for a wrong option or a file that
can't be read, and 3 if the results can't be written.

To try it on 200 invented courses and 60,000 invented applicants (both take `--count` and `--seed`):

    tmp/admit invent-courses > tmp/courses.csv
    tmp/admit invent-applicants tmp/courses.csv > tmp/applicants.csv
    tmp/admit place tmp/courses.csv tmp/applicants.csv --out tmp/results

## The input files

Both are CSV in UTF-8, and their columns can be in any order. Applicants have a UTME score from 0 to
400, their choices with the favorite first, and a column for each subject, which holds a grade from
A1 to F9, or is blank. Every subject that a course names needs a column.

    id,name,utme,choices,English,Mathematics,Biology,Chemistry,Physics,Agriculture
    1002,Musa Bello,288,AGR,B3,B2,B2,B3,B2,C4

Courses have their requirements in one cell, with semicolons between them.

    code,name,places,minimum_utme,utme_weight,requirements
    AGR,Agriculture,3,160,1,English C6; Chemistry C6 x2; Biology/Agriculture C6 x3

| Requirement | Meaning |
|-|-|
| `English C6` | English, at C6 or better |
| `Biology/Agriculture C6` | Either subject |
| `Biology C6/Agriculture B3` | Either, each with its own minimum |
| `2 of Physics/Chemistry/Geography C6` | Two of these |
| `2 of any C6` | Two subjects that fill no other requirement |
| `Mathematics C4 x3` | The grade counts three times in the score |

A score is the UTME score times `utme_weight`, plus the weighted points of the subjects that fill the
requirements, from 9 for A1 down to 1 for F9. Each subject fills at most one, and they're arranged to
give the highest score. Weights that could take a score past 2,147,483,647 are refused.

## Speed

On four cores of an AMD EPYC, `place` takes about 0.05 s and 35 MB for the invented round above,
reading and saving included. Each course becomes a list of steps with no branches (src/plan.stet),
which vector code runs for 64 applicants at a time (src/tiles.stet).

A course with eight or so requirements that compete for the same subjects, or weights that add up to
more than 3,640, doesn't fit the vectors, and is checked one applicant at a time
(src/assignment.stet). With 200 courses that each need any nine subjects, all weighted differently,
the round takes 11 s.

## What's proved, and what's tested

**Proved,** for the step that fills the places (src/placement.stet), given each applicant's list of
the choices they qualify for, with their scores:
- No course exceeds its capacity.
- Nobody is refused a course that they prefer while it admits someone it ranks lower, or has an
  empty place.
- Each applicant is admitted by the best of those choices that didn't refuse them, once, and by no
  other course.

The proofs don't say that this step finishes, or cover making those lists or writing the results.

**Only tested:**
- Eligibility and scores match a plain check, and one subject never fills two requirements. Both
  checkers are compared with a search of every assignment, on random courses and at their limits.
- The offers are the best that applicants can get under those rules, by comparison with the textbook
  algorithm.
- Waiting lists, alternatives, reading the files, and saving when the disk fails or two runs overlap.
- test/full_size.py runs the built program on the invented round. It checks everyone's offer, place
  in line and alternatives, and works out every 40th applicant's scores again by itself.
