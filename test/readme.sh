#!/bin/sh
# Runs README.md's first example as it's shown, and then the other commands that it lists.
set -e

readme=$(dirname "$0")/../README.md
mkdir tmp
ln -s "$PROGRAM" tmp/main

# Prints the fenced block in the given language.
block() { sed -n "/^\`\`\`$1\$/,/^\`\`\`\$/p" "$readme" | sed '1d;$d'; }

block sh | sh -e > report
test -s report
block text | diff - report

grep '^    tmp/main' "$readme" > commands
sh -e commands > /dev/null
