#!/bin/sh
# Builds a copy of the program whose old functions print and exit, which no fake can stand in for.
set -e

project=$(dirname "$0")/..
cp -R "$project/package.stet" "$project/requirements.txt" "$project/src" "$project/legacy" .

cat >> legacy/alder.py <<'END'

import sys

well_behaved = monthly_bills


def monthly_bills(*arguments):
    price = arguments[3]
    if price == 7001:
        print(arguments)
        return [price]
    if price == 7002:
        sys.exit(f"can't bill {arguments}")
    return well_behaved(*arguments)
END
stet build src/main.stet --dev -o unruly

# Takes a customer's opening price, and the problem that should be all that's printed.
expect_withheld() {
  printf 'company,customer,date,plan,price\nalder,a,2025-01-01,Pro,%s\n' "$1" > export.csv
  status=0
  ./unruly --histories export.csv > output 2> errors || status=$?
  echo "prorate: $2 on a history from the file, which is withheld" | diff - errors
  test "$status" = 1
  test ! -s output
}

expect_withheld 7001 "Alder's setting doesn't match its old function"
expect_withheld 7002 'an old function failed'
