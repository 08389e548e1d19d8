# Reviews

## 2027-01-09, after repeated rows were added
**No bug found.** I built the program and tried:
- About 25,000 random customers, with many repeats, under all 54 policies and in years from 1900 to
  9999. Every `--csv` row, `Rows:` line and "Paying more" or "less" line matched a separate model
  that skips no rows and takes the old bills straight from legacy/.
- Odd files: a byte-order mark, CRLF, lone CRs, bad UTF-8, stray quotes, bad dates, rows inside a
  quoted note, control characters in names, the same rows twice, and a second header.
- Links, a pipe, the program's own CSV as input, a full disk, a missing main.foreign, options at
  their limits and, in a copy, an old function that raises, differs, prints or dies.
- 500,000 rows in several shapes. The slowest, with 100,000 customers, took 29 s.

### For the owner to decide
Each of these follows a ticket, README.md or NOTES.md, but can hurt without a warning. Rows are
`date,plan,price` for one Alder customer, and amounts are for 2026 under the common policy.

1. **A late retry can change a bill.** After `2025-01-01,Basic,10`, the rows `Pro,40` and `Max,90` on
   April 16 cost $797.33. If the Pro row then arrives again, it's taken as an undo, and the year costs
   $374.00. The `Rows:` line counts it as `repeated`, like those that were skipped. This is question 1
   in NOTES.md. Should the report say how many repeats were kept?
2. **Joining and cancelling on January 1 costs a month.** With only `2026-01-01,Pro,40` and
   `2026-01-01,No plan,0`, the customer pays $40.00, and "pays more" than Alder's $0.00. The same two
   rows cost nothing on January 2, or after an earlier `No plan` row. The rule for the opening plan
   wins over the spec's rule that an undone change is free. Should it?
3. **Two stray quotes in an ignored column hide the rows between them.** With a `note` of `"urgent`
   on line 2 and `screen 27"` on line 4, lines 3 and 4 are part of the first note, as CSV allows.
   One customer lost a downgrade ($480.00 in place of $240.00), and another was left out. The only
   sign is `Rows: 1 read`. Should the report say when a field spans lines?
4. **A file that's cut short in its last price is accepted.** After `2025-01-01,Basic,10`, a last row
   of `2026-04-16,Pro,40` that's cut to `Pro,4` costs $72.00 in place of $374.00. Should a last line
   with no line ending get a warning?
5. **A mistyped year or id is taken as meant.** `0026-06-01,Pro,40` is an opening plan, and costs
   $480.00 in place of $278.67, though `--year` stops at 1900. `a` and `a ` are two customers.
6. **`--csv` writes names unguarded.** A customer named `=1+1` is a formula to a spreadsheet, and an
   escape character reaches the terminal. That matters if customers choose their own names.
7. **Whatever an old function prints reaches standard error,** even if the check then fails and
   withholds that customer. Today's functions print nothing.
8. **A repeat that undoes only a change of name is skipped.** After `Pro,40`, `Twin,40` and `Pro,40`
   on one date, `--show` has the customer on Twin from then on. No amount changes.
