#!/bin/sh
# Runs the built program on an export of 500,000 rows, all from one customer on one date. Looking
# through the earlier rows for each one would take far too long here.
set -e

# Each request is repeated 250,000 rows later, with its price written another way.
awk 'BEGIN {
  print "company,customer,date,plan,price"
  for (n = 1; n <= 250000; n++) printf "alder,1,2026-04-16,Plan,%d\n", n
  for (n = 1; n <= 250000; n++) printf "alder,1,2026-04-16,Plan,%d.00\n", n
}' > export.csv

"$PROGRAM" --histories export.csv --show alder-1 > statement
grep -qxF 'Rows: 500,000 read, 0 after 2026, 250,000 repeated.' statement

awk 'BEGIN { for (n = 1; n <= 250000; n++) printf "2026-04-16 asks for Plan ($%d.00)\n", n }' > expected
grep -F ' asks for ' statement | cmp - expected
