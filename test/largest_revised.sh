#!/bin/sh
# Runs the built program, $PROGRAM, on 2,000,000 invented applicants, and revises every course.
set -eu

. "$(dirname "$0")/largest_setup.sh"

# One course is cut to nothing, and every other gets the most places that there can be. That's
# refused unless the holders of its offers decline them.
closed=$(awk -F, 'NR == 2 { print $1 }' out/offers.csv)
{
  echo round,id,reply,courses
  echo "2,,places,$closed 0"
  awk -F, -v c="$closed" 'NR > 1 && $1 != c { print "2,,places," $1 " 2147483647" }' courses.csv
  awk -F, -v c="$closed" '$1 == c { print "1," $3 ",accept," c }' out/offers.csv
} > replies.csv
code=0
"$PROGRAM" changes courses.csv applicants.csv --replies replies.csv 2> error || code=$?
[ "$code" = 1 ]
grep "line 2: in round 2, cutting $closed to 0 places" error

awk -F, -v c="$closed" '$1 == c { print "2," $3 ",decline," c }' out/offers.csv >> replies.csv
"$PROGRAM" place courses.csv applicants.csv --out revised --replies replies.csv
awk -F, -v c="$closed" '$1 == c { exit 1 }' revised/offers.csv
awk -F, -v c="$closed" 'NR > 1 && $1 != c { exit 1 }' revised/waiting.csv
