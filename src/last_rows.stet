// Proves that under the common policy, only a customer's last row of each date affects their bills.
import time
import ./billing { wanted_after }
import ./customers { Customer }
import ./export { Row }
import ./export_rules {
  are_kept_from, are_oldest_first, asked_in, last_plan, dated, has_rows, is_made_from, is_request,
  opening_plan, opens_on_new_year, requests_in,
}
import ./history { History, Month, Plan, Request }
import ./policy { common }
import ./schedule { common_plan_on, daily_plans }

// Both lists have rows on the same dates, and each date's last row asks for the same plan.
pub spec fn have_same_last_plans(a: [Row], b: [Row]) -> Bool {
  every date: time.Date { last_plan(dated(date, a)) == last_plan(dated(date, b)) }
}

// `a` and `b` are the two customers' own rows, as `real_customers.from_rows` claims to use them.
pub proof fn only_last_rows_count(x: Customer, y: Customer, a: [Row], b: [Row], year: time.Year) {
  require has_rows(x, a, year), has_rows(y, b, year), have_same_last_plans(a, b)

  claim billing.invoices(x.history, common) == billing.invoices(y.history, common)

  prove every kept_a: List<Row> {
    every kept_b: List<Row> {
      if are_oldest_first(kept_a)
          and are_kept_from(kept_a, a)
          and is_made_from(x, kept_a, year)
          and are_oldest_first(kept_b)
          and are_kept_from(kept_b, b)
          and is_made_from(y, kept_b, year) {
        have_same_opening_and_last_requests(x.history, y.history)
      }
    }
  } by {
    same_opening_and_last_requests(x, y, kept_a, kept_b, year)
  }

  same_invoices(x.history, y.history)
}

spec fn last_asked_on(day: Int, requests: [Request]) -> Plan? {
  requests.last_where(request => request.day == day)?.plan
}

// Both versions of a month have requests on the same days, and each day's last is for the same
// plan.
spec fn have_same_last_requests(a: Month, b: Month) -> Bool {
  a.period == b.period and every day: Int {
    last_asked_on(day, a.requests) == last_asked_on(day, b.requests)
  }
}

spec fn have_same_opening_and_last_requests(a: History, b: History) -> Bool {
  a.first_plan == b.first_plan
    and a.months.size == b.months.size
    and every index, month in a.months { have_same_last_requests(month, b.months[index]) }
}

// First, rows with the same last plans make histories with the same opening and last requests.
proof fn same_opening_and_last_requests(
  x: Customer,
  y: Customer,
  a: [Row],
  b: [Row],
  year: time.Year,
) {
  require are_oldest_first(a), are_oldest_first(b), have_same_last_plans(a, b)
  require is_made_from(x, a, year), is_made_from(y, b, year)

  claim have_same_opening_and_last_requests(x.history, y.history)

  same_opening(a, b, year)
  prove every index, month in x.history.months {
    have_same_last_requests(month, y.history.months[index])
  } by {
    prove every day: Int {
      last_asked_on(day, requests_in(month.period, asked_in(year, a)))
        == last_asked_on(day, requests_in(month.period, asked_in(year, b)))
    } by {
      last_request(day, month.period, asked_in(year, a))
      last_request(day, month.period, asked_in(year, b))  // The same goes for the other list.
      same_day(day, month.period, asked_in(year, a), asked_in(year, b))
    }
  }
}

proof fn same_opening(a: [Row], b: [Row], year: time.Year) {
  require are_oldest_first(a), are_oldest_first(b), have_same_last_plans(a, b)

  claim opening_plan(a, year) == opening_plan(b, year)
  claim have_same_last_plans(asked_in(year, a), asked_in(year, b))

  prove every row in a {
    any other in b { other.date == row.date }
  }

  prove every row in b {
    any other in a { other.date == row.date }
  }

  prove opens_on_new_year(a, year) == opens_on_new_year(b, year)
  prove every date: time.Date {
    last_plan(dated(date, asked_in(year, a))) == last_plan(dated(date, asked_in(year, b)))
  } by {
    asked_on(date, a, year)
    asked_on(date, b, year)  // The same goes for the other list.
  }

  opening_row(a, year)
  opening_row(b, year)
}

proof fn asked_on(date: time.Date, rows: [Row], year: time.Year) {
  claim dated(date, asked_in(year, rows))
    == if is_request(date, rows, year) { dated(date, rows) } else { [] }
}

// The opening plan closes the latest date whose rows aren't requests.
proof fn opening_row(rows: [Row], year: time.Year) {
  require are_oldest_first(rows)

  claim if rows.last_where(row => not is_request(row.date, rows, year)) is some(latest) {
    last_plan(dated(latest.date, rows)) == latest.plan
      and every row in rows { is_request(row.date, rows, year) or row.date <= latest.date }
  }
}

spec fn on_day(day: Int, period: time.YearMonth, rows: [Row]) -> [Row] {
  rows.filter(row => {
    row.date.year == period.year and row.date.month == period.month and row.date.day == day
  })
}

proof fn last_request(day: Int, period: time.YearMonth, rows: [Row]) {
  claim last_asked_on(day, requests_in(period, rows)) == last_plan(on_day(day, period, rows))

  if not rows.is_empty() { last_request(day, period, rows[..rows.size - 1]) }
}

proof fn same_day(day: Int, period: time.YearMonth, a: [Row], b: [Row]) {
  require have_same_last_plans(a, b)

  claim last_plan(on_day(day, period, a)) == last_plan(on_day(day, period, b))

  if (on_day(day, period, a) + on_day(day, period, b)).first() is some(row) {
    // A day of the month that has a row is that row's date.
    prove on_day(day, period, a) == dated(row.date, a)
    prove on_day(day, period, b) == dated(row.date, b)  // The same goes for the other list.
  }
}

// Second, such histories have the same invoices.
proof fn same_invoices(a: History, b: History) {
  require have_same_opening_and_last_requests(a, b)

  claim billing.invoices(a, common) == billing.invoices(b, common)

  if billing.invoices(a, common) returns from_a {
    if billing.invoices(b, common) returns from_b {
      prove every index, invoice in from_a { invoice == from_b[index] } by {
        same_wanted_plan(a, b, index)
        same_plans(wanted_after(a.first_plan, a.months[..index]), a.months[index], b.months[index])
      }
    }
  }
}

proof fn same_wanted_plan(a: History, b: History, count: Int) {
  require have_same_opening_and_last_requests(a, b), 0 <= count <= a.months.size

  claim wanted_after(a.first_plan, a.months[..count])
    == wanted_after(b.first_plan, b.months[..count])

  if count > 0 {
    same_wanted_plan(a, b, count - 1)
    same_final_request(a.months[count - 1], b.months[count - 1])
  }
}

proof fn same_final_request(a: Month, b: Month) {
  require have_same_last_requests(a, b)

  claim a.requests.last()?.plan == b.requests.last()?.plan

  if a.requests.last() is some(final) { prove last_asked_on(final.day, b.requests) == final.plan }
  if b.requests.last() is some(final) { prove last_asked_on(final.day, a.requests) == final.plan }
}

proof fn same_plans(opening: Plan, a: Month, b: Month) {
  require have_same_last_requests(a, b)

  claim daily_plans(opening, a, common) == daily_plans(opening, b, common)

  prove every day in 1..32 {
    common_plan_on(day, opening, a.requests) == common_plan_on(day, opening, b.requests)
  } by {
    same_plan_on(day, opening, a, b)
  }
}

proof fn same_plan_on(day: Int, opening: Plan, a: Month, b: Month) {
  require day >= 1, have_same_last_requests(a, b)

  claim common_plan_on(day, opening, a.requests) == common_plan_on(day, opening, b.requests)

  if day == 1 {
    first_day(opening, a.requests)
    first_day(opening, b.requests)
  } else {
    same_plan_on(day - 1, opening, a, b)
    next_day(day - 1, opening, a.requests)
    next_day(day - 1, opening, b.requests)
  }
}

proof fn first_day(opening: Plan, requests: [Request]) {
  claim common_plan_on(1, opening, requests) == opening

  if not requests.is_empty() { first_day(opening, requests[..requests.size - 1]) }
}

// A day's plan follows from the plan on the day before, and that day's last request.
proof fn next_day(day: Int, opening: Plan, requests: [Request]) {
  require every i in 1..requests.size { requests[i - 1].day <= requests[i].day }

  spec held = common_plan_on(day, opening, requests)
  claim common_plan_on(day + 1, opening, requests)
    == if last_asked_on(day, requests) is some(asked) and asked.price >= held.price {
      asked
    } else {
      held
    }

  if not requests.is_empty() { next_day(day, opening, requests[..requests.size - 1]) }
}
