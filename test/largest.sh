#!/bin/sh
# Runs the built program, $PROGRAM, on 2,000,000 invented applicants. The checksums are those of
# the program before it was tuned.
set -eu

expect_sum() {
  found=$(cksum)
  [ "$found" = "$2" ] || { echo "$1: expected the checksum $2, but got $found"; exit 1; }
}

. "$(dirname "$0")/largest_setup.sh"
expect_sum courses.csv "928396698 31984" < courses.csv
expect_sum applicants.csv "2577433027 181104053" < applicants.csv

"$PROGRAM" scores courses.csv applicants.csv | expect_sum scores "81293904 828282296"
expect_sum offers.csv "2875454452 25582923" < out/offers.csv
expect_sum waiting.csv "2007099686 69739320" < out/waiting.csv
expect_sum alternatives.csv "306862222 59655256" < out/alternatives.csv
expect_sum summary.csv "2857286434 9722" < out/summary.csv

# Everyone with an offer accepts it, and then everyone else withdraws.
{
  echo round,id,reply,courses
  awk -F, 'NR > 1 { print "1," $3 ",accept," $1 }' out/offers.csv
  awk -F, 'NR > 1 { print "99," $1 ",withdraw," }' out/alternatives.csv
} > replies.csv
"$PROGRAM" place courses.csv applicants.csv --out replied --replies replies.csv
sed '1s/$/,accepted/; 2,$s/$/,yes/' out/offers.csv | cmp - replied/offers.csv
head -n 1 out/waiting.csv | cmp - replied/waiting.csv
head -n 1 out/alternatives.csv | cmp - replied/alternatives.csv
