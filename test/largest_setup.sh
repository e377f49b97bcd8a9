# Makes courses.csv and applicants.csv for 2,000,000 invented applicants, with the places raised to
# match, and saves their results in out/. With no #! line, this isn't run as a test.
"$PROGRAM" invent-courses | awk -F, -v OFS=, 'NR > 1 { $3 = int($3 * 100 / 3) } 1' > courses.csv
"$PROGRAM" invent-applicants courses.csv --count 2000000 > applicants.csv
"$PROGRAM" place courses.csv applicants.csv --out out
