# Reviews
These describe the program as it was then. Cases 2, 3, 7, 8 and 12 have since been fixed, and the
owner has decided that the others keep their answers.

## 2027-01-09, after repeated rows were added
**No bug found.** I built the program and tried:
- About 25,000 random customers, with many repeats, under all 54 policies and in years from 1900 to
  9999. Every `--csv` row, `Rows:` line and "Paying more" or "less" line matched a separate model
  that skips no rows and takes the old bills straight from legacy/.
- Odd files: a byte-order mark, CRLF, lone CRs, bad UTF-8, stray quotes, bad dates, rows inside a
  quoted note, control characters in names, the same rows twice, and a second header.
- Links, a pipe, the program's own CSV as input, a full disk, a missing main.foreign, options at
  their limits and, in a copy, an old function that raises, differs, prints or dies.
- 500,000 rows in several shapes. The slowest, with 100,000 customers, took 29 s.

### For the owner to decide
Each of these follows a ticket, README.md or NOTES.md, but can hurt without a warning. Rows are
`date,plan,price` for one Alder customer, and amounts are for 2026 under the common policy.

1. **A late retry can change a bill.** After `2025-01-01,Basic,10`, the rows `Pro,40` and `Max,90` on
   April 16 cost $797.33. If the Pro row then arrives again, it's taken as an undo, and the year costs
   $374.00. The `Rows:` line counts it as `repeated`, like those that were skipped. This is question 1
   in NOTES.md. Should the report say how many repeats were kept?
2. **Joining and cancelling on January 1 costs a month.** With only `2026-01-01,Pro,40` and
   `2026-01-01,No plan,0`, the customer pays $40.00, and "pays more" than Alder's $0.00. The same two
   rows cost nothing on January 2, or after an earlier `No plan` row. The rule for the opening plan
   wins over the spec's rule that an undone change is free. Should it?
3. **Two stray quotes in an ignored column hide the rows between them.** With a `note` of `"urgent`
   on line 2 and `screen 27"` on line 4, lines 3 and 4 are part of the first note, as CSV allows.
   One customer lost a downgrade ($480.00 in place of $240.00), and another was left out. The only
   sign is `Rows: 1 read`. Should the report say when a field spans lines?
4. **A file that's cut short in its last price is accepted.** After `2025-01-01,Basic,10`, a last row
   of `2026-04-16,Pro,40` that's cut to `Pro,4` costs $72.00 in place of $374.00. Should a last line
   with no line ending get a warning?
5. **A mistyped year or id is taken as meant.** `0026-06-01,Pro,40` is an opening plan, and costs
   $480.00 in place of $278.67, though `--year` stops at 1900. `a` and `a ` are two customers.
6. **`--csv` writes names unguarded.** A customer named `=1+1` is a formula to a spreadsheet, and an
   escape character reaches the terminal. That matters if customers choose their own names.
7. **Whatever an old function prints reaches standard error,** even if the check then fails and
   withholds that customer. Today's functions print nothing.
8. **A repeat that undoes only a change of name is skipped.** After `Pro,40`, `Twin,40` and `Pro,40`
   on one date, `--show` has the customer on Twin from then on. No amount changes.

## 2027-01-09, a second review of the same code
**No bug found.** I looked where the review above didn't, and tried:
- Every line of 140 reports (habit tables, largest increases, ties and `--top`) and of 417 `--show`
  statements, for about 6,700 random customers under all 54 policies. All matched a separate model.
  So did 100 made-up customers' statements and CSV totals, with seeds up to both limits.
- Ids with dashes, quotes, spaces, NULs and invisible marks, prices that would overflow, other ways
  to write a date, UTF-16 and Latin-1 files, and the 15 given cases.
- Running it from a folder of look-alike Python modules, with odd Python and locale settings, moved,
  through a link, with its standard streams closed, and four at once.
- During a run: replacing the export, Ctrl-C, killing either process, and stalling Python for 70 s.
  Each gave the whole answer or none, and no crash of Python's printed a customer's id.
- An open quote ahead of 500,000 rows (0.1 s), a 26 MB note, 1 MB plan names, and 100,000 customers
  with 1 KB of notes on every row (25 s, 670 MB).

### More for the owner to decide
These too follow the written rules, or fall between them. Rows and amounts are as above.

9. **An export that's sorted newest first turns an undo into an upgrade.** After
   `2025-01-01,Basic,10`, asking for `Pro,40` and then `Basic,10` on April 16 costs $120.00. Listed
   newest first, the same rows cost $374.00, since a date's rows count in the file's order. Should
   the report warn when a file's dates run backwards?
10. **An export that stops at the end of a row is accepted,** even from a pipe whose writer failed.
    Cutting a file in half took one customer's increase from $4,997.50 to $0.00. The warning in
    case 4 wouldn't catch this, and the only sign is the count of rows read.
11. **A year that the file doesn't reach looks like good news.** With rows that end in 2026,
    `--year 2030` says `Paying more: 0 of 2`, and the `Rows:` line gives no hint. An export that's
    taken in mid-year likewise has no changes in the months left. Should it print the latest date?
12. **The report can print one customer under another's id.** It drops invisible direction marks,
    which pasted text can carry, though `--show` prints them as U+FFFD. With customers `C17` and
    `C17` + U+200E, it lists the second as `alder-C17`, paying $15.00 more, and `--show alder-C17`
    gives the first, with no change. Should the report mark them too?
13. **Undoing a month-end upgrade a day later costs a whole month.** After `2025-01-01,Basic,10`,
    asking for `Pro,40` on April 30 and `Basic,10` on May 1 costs $150.00, against Alder's $121.00.
    A day earlier, the same two rows cost $121.00. The upgrade began on May 1, so the undo waits.
14. **The check uses legacy/ as it was at the last build.** In a copy, I changed Alder's rounding,
    and the program still said that both settings match until I built it again. README.md says
    that it tests the functions in legacy/, and not that they're copied.
