// The report counts these, so each has to be a case of its own.
test "no edge case is repeated" { expect Set.of(histories()).size == histories().size }

test "every length of month has a change on its first day, and on its last" {
  months = histories().map(history => history.months[0])
  length = each(28..=31)
  day = each(1, length)
  expect months.any(month => (days_in(month.period) == length and month.requests[0].day == day))
}
