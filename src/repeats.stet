// Deals with the rows that an export holds more than once, as when a save is retried.
import time
import ./export { Row }
import ./export_rules

// Returns the rows that are billed, out of those that one customer has on one date.
pub fn skip(rows: [Row]) -> List<Row> {
  claim result == export_rules.without_repeats(rows)

  // No request is lost or made up, and nobody is left on a plan that they had moved away from.
  claim every row: Row { result.has(row) == rows.has(row) }
  claim result.last()?.plan == rows.last()?.plan

  var seen = Set<Row>(), kept = List<Row>()
  for done, row in rows {
    invariant kept == export_rules.first_copies(rows[..done])
    invariant every each: Row { seen.has(each) == rows[..done].has(each) }

    if seen.add(row) { kept.push(row) }
  }

  // In Pro, Max, Pro, the repeat undoes a change. Without it, the customer would stay on Max.
  if rows.last() is some(final) and kept.last()?.plan != final.plan { kept.push(final) }
  kept
}

// Counts a file's repeats up to the end of the year, including any that `skip` keeps.
pub fn count(rows: [Row], year: time.Year) -> Int {
  claim result == export_rules.repeat_count(rows, year)

  var seen = Set<Row>(), repeated = 0
  for done, row in rows {
    invariant every each: Row {
      seen.has(each) == (each.date.year <= year and rows[..done].has(each))
    }

    if row.date.year <= year and not seen.add(row) { repeated += 1 }
  }

  repeated
}
