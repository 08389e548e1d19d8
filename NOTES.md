# Notes

## Rules that must always hold
1. Alder's setting bills what Alder's old function billed, to the cent, on every tested history.
   So does Birch's.
2. Nobody is compared or shown until that agreement has been tested on those same customers, and has
   held. Until then nothing about a real customer is printed, in any form, even if an old function
   prints or exits.
3. Under the common policy, each of my days is charged under exactly one plan, and a month never
   costs more than the dearest plan that I was on.
4. Under the common policy, changes that I undo before they take effect cost me nothing, however
   many there were. Only my last row of each date affects my new bills, January 1 included.
5. I'm never charged under a plan before I've asked for it.
6. The comparison counts every customer once, and its totals are the sums of their bills.
7. The figures under a heading are those of the policy that it names, for the seed that I gave, or
   for my file and year.
8. I never get figures from part of a file. Each customer is billed from all of their rows for the
   year and nobody else's, and only a repeat is ever skipped.
9. Reordering a file's rows changes no answer, so long as each customer's rows of one date keep
   their order. Writing a row twice in succession changes nothing but the `Rows:` line.
10. The report and `--show` spell a customer's id the same way.

## Other rules
### Billing
- Bills are by calendar month. Joining is an upgrade from `No plan` at $0.00, and cancelling is a
  request with price 0.
- In both old functions, the new plan pays for the day of a change.
- A downgrade is a move to a cheaper plan than the one in force. A move to another plan at the same
  price is treated as an upgrade. The same name at another price is another plan.
- Only one change waits at a time, so a new request replaces it.
- A change is undone by asking again for the plan that was wanted before it, or before several
  changes in a row. There are two odd cases, here for a customer on a $20 plan in April.
  - They ask for $40 and then $10 on the 11th, and for $40 again on the 20th. That's a new upgrade,
    which isn't backdated, so the days between stay on $20, and April costs $26.67.
  - They ask for $10 on the 3rd, and for $40 and then $20 on the 9th. That undoes the waiting
    downgrade too, so May costs $20. To undo just the upgrade, they have to ask for $10.
- With `--days thirty`, the plan on the 31st pays for the 30th, and February's last plan pays for the
  days that it lacks. So a next-day change that's asked for on February's last day waits for March.
- With `--rounding daily-rate`, the month's opening plan is charged in full, and a change adds or
  credits the difference between the daily rates. The cents that its rate leaves out aren't credited.
- Half a cent rounds up.

### The export
- Fields are taken exactly as written: nothing is trimmed, and case matters. So `007` and `7` are
  two customers, and a line of only spaces is a bad row.
- A price is digits, with perhaps a point and one or two more. `.5`, `5.`, `+5`, `1e3` and `3.490`
  are refused.
- Only an ignored column may be named twice.
- Each bad row is named by the line on which it starts, with one reason and no quote from the file.
- The rule about stray quotes (see README.md) covers the header too. The lines that such a row took
  in aren't checked as rows of their own.
- Repeats (see README.md) are skipped before the opening plan and the habit are found, and `--show`
  lists one that stays. The `Rows:` line counts the whole file's, even under `--show`. Three copies
  are two repeats, `read` includes them, and a later year's row counts only as `after`.
- Someone who cancelled before the year is still counted, with bills of $0.00.
- A real customer's habit comes from comparing each of the year's requests with the price that they
  wanted before it, whether or not that had taken effect.

### The output
- The count of histories is the edge cases plus the customers billed, even if some are the same.
- Anything that an old function raises counts as an error, and so does a bill that isn't a number.
- A made-up customer's history depends only on the seed and their id, and not on `--customers`.
- "Pays more" compares the totals for the whole year. Equal increases are listed by number for
  made-up customers, and in the byte order of the ids for real ones.
- `--csv` lists everyone in that order, whatever `--top` is. A customer who pays less over the year
  may still have a worst month.
- The report and `--show` print a control character or a direction mark in a name as U+FFFD, so ids
  that differ only in which of those they have look alike. `--show` takes the export's spelling.
