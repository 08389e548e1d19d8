#!/bin/sh
# Runs the built program, with its real Python process.
set -e

# The figures that README.md quotes.
"$PROGRAM" > report
grep -qxF 'Both settings match their old Python functions to the cent on 8,400 histories.' report
grep -qxF 'Paying more: 413 of 1,000, by $3,607.69 in all.' report
grep -qxF 'Paying more: 32 of 1,000, by $1.19 in all.' report

# A customer's statement adds up to their line in the report.
grep -qE '^alder-951 .* \$601\.00 +\$668\.29 +\+\$67\.29$' report
"$PROGRAM" --show alder-951 > statement
grep -qE '^Total +\$601\.00 +\$668\.29 +\+\$67\.29$' statement

# A larger run on other customers, in which all who pay more are listed.
"$PROGRAM" --customers 10000 --seed 2 --top 10000 > large
grep -qF 'to the cent on 26,400 histories' large
counted=$(tr -d , < large | awk '/^Paying more:/ { sum += $3 } END { print sum }')
test "$(grep -cE '^(alder|birch)-[0-9]+ ' large)" = "$counted"
