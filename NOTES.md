# Notes

## Open questions
SPEC.md leaves these to us. Each has an answer for now, which the owner should confirm.

1. **What is the common policy?** We propose real days, upgrades from the next day, downgrades from
   the next month, and one rounding for each month's bill. Postponing downgrades is what makes
   customers of the thirty-day company pay more.
2. **How did the old functions round, and who paid for the day of a change?** In both, the new plan
   pays for that day. The thirty-day company, which we call Alder, rounds each credit and each
   charge to the nearest cent. The real-day company, Birch, rounds each plan's daily rate down.
3. **What undoes a change?** Asking again for the plan that was wanted before it, or before several
   changes in a row. There are two odd cases, here for a customer on a $20 plan in April.
   - They ask for $40 and then $10 on the 11th, and for $40 again on the 20th. That's a new upgrade,
     so the days between stay on $20, and April costs $26.67 and not $32.67. The alternative is to
     backdate the upgrade, and charge for days on a plan that they didn't have.
   - They ask for $10 on the 3rd, and for $40 and then $20 on the 9th. That undoes the waiting
     downgrade too, so May costs $20 and not $10. To undo just the upgrade, they have to ask for
     $10. The alternative is a separate request that cancels only the latest change.
4. **Should the report count only histories that differ?** It counts one for each edge case and each
   customer, and some customers have the same history. Of the default 8,400, 7,911 differ.

## Rules that must always hold
1. Alder's setting bills what Alder's old function billed, to the cent, on every tested history.
   So does Birch's.
2. Nobody is shown a comparison unless that agreement was tested first, on those same customers,
   and held.
3. Under the common policy, each of my days is charged under exactly one plan.
4. Under the common policy, changes that I undo before they take effect cost me nothing, however
   many there were.
5. I'm never charged under a plan before I've asked for it, and under the common policy a month
   never costs more than the dearest plan that I was on.
6. The comparison counts every customer once, and its totals are the sums of their bills.
7. The figures under a heading are those of the policy that it names, for the seed that I gave.

## Other rules
- Bills are by calendar month. A history has no sign-up or cancellation partway through one.
- A downgrade is a move to a cheaper plan than the one in force. A move to another plan at the same
  price is treated as an upgrade.
- Only one change waits at a time, so a new request replaces it.
- With `--days thirty`, the plan on the 31st pays for the 30th, and February's last plan pays for the
  days that it lacks. So a next-day change that's asked for on February's last day waits for March.
- With `--rounding daily-rate`, the month's opening plan is charged in full, and a change adds or
  credits the difference between the daily rates. The cents that its rate leaves out aren't credited.
- Half a cent rounds up.
- A customer's history depends only on the seed and their id, and not on `--customers`.
- "Pays more" compares the totals for the whole year. Equal increases are listed by customer number.
- An Alder customer who undoes a downgrade days later pays more than before, because Alder credited
  those days. Under the common policy they pay just what they would have with no change.
