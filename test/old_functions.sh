#!/bin/sh
# Builds a copy of the program whose old functions print and exit, which no fake can stand in for.
set -e

project=$(dirname "$0")/..
cp -R "$project/package.stet" "$project/requirements.txt" "$project/src" "$project/legacy" .
tee -a legacy/alder.py < "$project/test/unruly.py" >> legacy/birch.py
echo 'monthly_bills = unruly(monthly_bills, "alder", lambda given: given[3])' >> legacy/alder.py
echo 'charges = unruly(charges, "birch", lambda given: given[2] / 100)' >> legacy/birch.py
stet build src/main.stet --dev -o unruly

# Takes the exit code to expect, and the options.
run() {
  expected=$1
  shift
  status=0
  ./unruly "$@" > output 2> errors || status=$?
  test "$status" = "$expected" || { echo "$*: exited with $status"; cat errors; exit 1; }
}

# Takes the exit code to expect, and the customer's opening price, which unruly.py goes by.
run_real() {
  printf 'company,customer,date,plan,price\nalder,a,2025-01-01,Pro,%s\n' "$2" > export.csv
  run "$1" --histories export.csv
}

expect_withheld() {
  run_real 1 "$1"
  echo "prorate: $2 on a history from the file, which is withheld" | diff - errors
  test ! -s output
}

# What they print isn't shown even when they match.
run_real 0 7000
diff /dev/null errors
"$PROGRAM" --histories export.csv | diff - output

expect_withheld 7001 "Alder's setting doesn't match its old function"
expect_withheld 8001 "Birch's setting doesn't match its old function"
for ending in 2 3 4 5 6 7 8; do
  expect_withheld "700$ending" 'an old function failed'
  expect_withheld "800$ending" 'an old function failed'
done

# If Python's process dies, the runtime has its own message.
for price in 7009 8009; do
  run_real 101 "$price"
  if grep -e secret -e loaded errors; then exit 1; fi
  test ! -s output
done

# For a made-up customer, an exit's message is given, but still nothing that was printed.
run 1 --customers 1
echo "prorate: an old function failed: RuntimeError: stopped by SystemExit('made up')" | diff - errors
test ! -s output

# The build still says what's wrong with a file that can't be loaded.
echo 'import no_such_module' >> legacy/birch.py
if stet build src/main.stet --dev -o broken > errors 2>&1; then exit 1; fi
grep -q "No module named 'no_such_module'" errors
