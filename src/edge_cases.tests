// The report counts these, so each has to be a case of its own.
test "no edge case is repeated" { expect Set.of(histories()).size == histories().size }

test "every length of month has a change on its first day, and on its last" {
  months = histories().map(history => history.months[0])
  length = each(28..=31)
  day = each(1, length)
  expect months.any(month => (days_in(month.period) == length and month.requests[0].day == day))
}

test "a quiet month follows each case, so that a postponed change is billed" {
  expect histories()
    .all(history => (history.months.size == 2 and history.months[1].requests.is_empty()))
}

test "there are moves to a dearer plan, a cheaper one, a free one and another at the same price" {
  moves = histories().map(history => (history.first_plan, history.months[0].requests[0].plan))
  expect moves.any(((from, to)) => to.price > from.price)
  expect moves.any(((from, to)) => 0 < to.price < from.price)
  expect moves.any(((from, to)) => 0 == to.price < from.price)
  expect moves.any(((from, to)) => (to.price == from.price and to != from))
}

// Alder's rounding of a half shows only if there's a half to round.
test "there's a change whose charge, in a thirty-day month, ends in half a cent" {
  requests = histories().flat_map(history => history.months[0].requests)
  expect requests.any(request => request.plan.price.units * (31 - min(request.day, 30)) % 30 == 15)
}
