// Deals with the rows that an export holds more than once, as when a save is retried.
import time
import ./export { Row }

// Returns the rows that are billed, out of those that one customer has on one date.
pub fn skip(rows: [Row]) -> List<Row> {
  var seen = Set<Row>(), kept = List<Row>()
  for row in rows {
    if seen.add(row) { kept.push(row) }
  }

  // In Pro, Max, Pro, the repeat undoes a change. Without it, the customer would pay for Max.
  if rows.last() is some(final) and kept.last()?.plan.price != final.plan.price { kept.push(final) }
  kept
}

// Counts a file's repeats up to the end of the year, including any that `skip` keeps.
pub fn count(rows: [Row], year: time.Year) -> Int {
  var seen = Set<Row>(), repeated = 0
  for row in rows {
    if row.date.year <= year and not seen.add(row) { repeated += 1 }
  }

  repeated
}
