#!/bin/sh
# Runs the built program on an export of 100,000 customers and 500,000 rows.
set -e

# A customer's five rows are far apart, and out of order. Each customer has prices of their own, so
# a row that's lost or given to somebody else changes a total.
awk 'BEGIN {
  print "company,customer,date,plan,price"
  split("2026-09-01 2027-01-01 2026-04-16 2025-06-01 2026-04-16", dates)
  split("0 90 30 0 60", extras)
  for (row = 1; row <= 5; row++)
    for (n = 1; n <= 100000; n++)
      printf "%s,C%d,%s,Plan,%d\n", n % 2 ? "alder" : "birch", n, dates[row], n + extras[row]
}' > export.csv

# They pay $60 more from April 16, and ask to go back on September 1. Alder credits September, and
# the common policy starts the upgrade a day later.
awk 'BEGIN {
  for (n = 1; n <= 100000; n++)
    if (n % 2) printf "alder,C%d,%d.00,%d.00,58.00,2026-09,60.00\n", n, 12 * n + 270, 12 * n + 328
    else printf "birch,C%d,%d.00,%d.00,-2.00,,\n", n, 12 * n + 330, 12 * n + 328
}' | LC_ALL=C sort -t , -k 1,1 -k 2,2 > expected

"$PROGRAM" --histories export.csv --csv > actual
tail -n +2 actual | cmp - expected

# One bad row at the very end stops it all.
echo 'alder,C1,2027-02-30,Plan,1' >> export.csv
status=0
"$PROGRAM" --histories export.csv --csv > actual 2> errors || status=$?
test "$status" = 2
test ! -s actual
grep -q '^prorate: line 500002: ' errors
