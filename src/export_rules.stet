// Says which customers an export's rows should make. src/real_customers and src/repeats are proved
// to follow this.
import time
import ./company { Company }
import ./customers { Customer, Habit, Id }
import ./export { Row }
import ./history { Plan, Request, Usd }
import ./real_customers

// Each of the company's customers who has a row by the end of the year is there once, in order, and
// nobody else is. Each is made from all of their own rows apart from repeats, and nobody else's.
pub spec fn are_customers_of(
  billed: [Customer],
  rows: [Row],
  company: Company,
  year: time.Year,
) -> Bool {
  billed.strictly_sorted((a, b) => a.id.name < b.id.name)
    and every row in rows {
      if row.id.company == company and row.date.year <= year {
        any customer in billed { customer.id == row.id }
      }
    }
    and every customer in billed {
      customer.id.company == company and has_rows(customer, rows_of(customer.id, rows, year), year)
    }
}

// A customer's rows up to the end of the year, in the file's order.
pub spec fn rows_of(id: Id, rows: [Row], year: time.Year) -> [Row] {
  rows.filter(row => (row.id == id and row.date.year <= year))
}

pub spec fn has_rows(customer: Customer, own: [Row], year: time.Year) -> Bool {
  not own.is_empty() and any ordered: List<Row> {
    are_oldest_first(ordered)
      and are_kept_from(ordered, own)
      and is_made_from(customer, ordered, year)
  }
}

// On each date, `kept` has what's left of the customer's rows once the repeats are skipped.
pub spec fn are_kept_from(kept: [Row], own: [Row]) -> Bool {
  every date: time.Date { dated(date, kept) == without_repeats(dated(date, own)) }
}

// Of one date's rows, the last is kept even as a repeat, if the date would end on another plan.
pub spec fn without_repeats(rows: [Row]) -> [Row] {
  claim every row: Row { result.has(row) == rows.has(row) }

  once = first_copies(rows)
  if last_plan(once) == last_plan(rows) { once } else { once + rows[rows.size - 1..] }
}

// The plan that the last row asks for.
pub spec fn last_plan(rows: [Row]) -> Plan? { rows.last()?.plan }

// The rows that don't equal an earlier one.
pub spec fn first_copies(rows: [Row]) -> [Row] {
  claim every row: Row { result.has(row) == rows.has(row) }
  claim result.is_empty() == rows.is_empty()

  last = rows.last() else return []
  earlier = rows[..rows.size - 1]
  first_copies(earlier) + if earlier.has(last) { [] } else { [last] }
}

// How many rows up to the end of the year equal an earlier one.
pub spec fn repeat_count(rows: [Row], year: time.Year) -> Int {
  claim result >= 0

  last = rows.last() else return 0
  earlier = rows[..rows.size - 1]
  repeat_count(earlier, year) + if last.date.year <= year and earlier.has(last) { 1 } else { 0 }
}

pub spec fn are_oldest_first(rows: [Row]) -> Bool {
  every j in 0..rows.size {
    every i in 0..j { rows[i].date <= rows[j].date }
  }
}

// On each date, both lists have the same rows in the same order.
pub spec fn have_same_rows_by_date(a: [Row], b: [Row]) -> Bool {
  every date: time.Date { dated(date, a) == dated(date, b) }
}

pub spec fn dated(date: time.Date, rows: [Row]) -> [Row] { rows.filter(row => row.date == date) }

// From here on, `rows` are one customer's, up to the end of the year, oldest first.
pub spec fn is_made_from(customer: Customer, rows: [Row], year: time.Year) -> Bool {
  asked = asked_in(year, rows)
  customer.history.first_plan == opening_plan(rows, year)
    and customer.habit == habit_after(opening_plan(rows, year), asked)
    and customer.history.months.size == 12
    and every index, month in customer.history.months {
      month.period.year == year
        and month.period.month == index + 1
        and month.requests == requests_in(month.period, asked)
    }
}

pub spec fn opens_on_new_year(rows: [Row], year: time.Year) -> Bool {
  rows.first() is some(row) and is_new_year(row.date, year)
}

spec fn is_new_year(date: time.Date, year: time.Year) -> Bool {
  date.year == year and date.month == 1 and date.day == 1
}

// Every row of the year is a request, except those of January 1 if the customer has no earlier one.
pub spec fn is_request(date: time.Date, rows: [Row], year: time.Year) -> Bool {
  date.year >= year and not (is_new_year(date, year) and opens_on_new_year(rows, year))
}

pub spec fn asked_in(year: time.Year, rows: [Row]) -> [Row] {
  rows.filter(row => is_request(row.date, rows, year))
}

pub spec fn opening_plan(rows: [Row], year: time.Year) -> Plan {
  rows.last_where(row => not is_request(row.date, rows, year))?.plan
    else Plan { name: "No plan", price: 0 }
}

pub spec fn requests_in(period: time.YearMonth, rows: [Row]) -> [Request] {
  rows
    .filter(row => (row.date.year == period.year and row.date.month == period.month))
    .map(row => Request { day: row.date.day, plan: row.plan })
}

pub spec fn habit_after(first_plan: Plan, asked: [Row]) -> Habit {
  rises = any i in 0..asked.size { asked[i].plan.price > wanted_before(i, first_plan, asked) }
  falls = any i in 0..asked.size { asked[i].plan.price < wanted_before(i, first_plan, asked) }
  if rises and falls {
    :both_ways
  } else if rises {
    :growing
  } else if falls {
    :shrinking
  } else {
    :same_price
  }
}

// The price that was wanted before the request at `index`.
pub spec fn wanted_before(index: Int, first_plan: Plan, asked: [Row]) -> Usd {
  asked.get(index - 1)?.plan.price else first_plan.price
}

// Reordering a file changes no customer, so long as each one's rows of one date keep their order.
pub proof fn order_is_ignored(a: [Row], b: [Row], company: Company, year: time.Year) {
  require every id: Id {
    have_same_rows_by_date(rows_of(id, a, year), rows_of(id, b, year))
  }

  claim if real_customers.billed(a, company, year) returns from_a {
    if real_customers.billed(b, company, year) returns from_b { from_a == from_b }
  }

  same_customers(a, b, company, year)
}

// Writing a row twice in succession changes no customer.
pub proof fn doubling_is_ignored(a: [Row], b: [Row], at: Int, company: Company, year: time.Year) {
  require 0 <= at < a.size, b == a[..at] + [a[at], a[at]] + a[at + 1..]

  claim if real_customers.billed(a, company, year) returns from_a {
    if real_customers.billed(b, company, year) returns from_b { from_a == from_b }
  }

  prove every id: Id {
    have_same_kept_rows(rows_of(id, a, year), rows_of(id, b, year))
  } by {
    prove every date: time.Date {
      without_repeats(dated(date, rows_of(id, a, year)))
        == without_repeats(dated(date, rows_of(id, b, year)))
    } by {
      earlier = dated(date, rows_of(id, a[..at], year))
      later = dated(date, rows_of(id, a[at + 1..], year))
      own = dated(date, rows_of(id, [a[at]], year))
      prove a == a[..at] + [a[at]] + a[at + 1..]
      day_of_parts(date, id, a[..at], [a[at]], a[at + 1..], year)
      day_of_parts(date, id, a[..at], [a[at], a[at]], a[at + 1..], year)
      prove own.is_empty() or own == [a[at]]
      prove dated(date, rows_of(id, [a[at], a[at]], year)) == own + own
      prove dated(date, rows_of(id, a, year)) == earlier + own + later
      prove dated(date, rows_of(id, b, year)) == earlier + own + own + later
      second_copy_is_skipped(earlier, a[at], later)
    }
  }

  same_customers(a, b, company, year)
}

proof fn day_of_parts(date: time.Date, id: Id, a: [Row], b: [Row], c: [Row], year: time.Year) {
  claim dated(date, rows_of(id, a + b + c, year))
    == dated(date, rows_of(id, a, year))
      + dated(date, rows_of(id, b, year))
      + dated(date, rows_of(id, c, year))
}

proof fn second_copy_is_skipped(earlier: [Row], row: Row, later: [Row]) {
  claim first_copies(earlier + [row, row] + later) == first_copies(earlier + [row] + later)

  if not later.is_empty() {
    second_copy_is_skipped(earlier, row, later[..later.size - 1])
  }
}

// If a file has no repeats, each customer is made from every one of their rows.
pub proof fn only_repeats_are_skipped(kept: [Row], id: Id, rows: [Row], year: time.Year) {
  require repeat_count(rows, year) == 0

  claim are_kept_from(kept, rows_of(id, rows, year))
    == have_same_rows_by_date(kept, rows_of(id, rows, year))

  prove every date: time.Date {
    without_repeats(dated(date, rows_of(id, rows, year))) == dated(date, rows_of(id, rows, year))
  } by {
    all_are_first_copies(date, id, rows, year)
  }
}

proof fn all_are_first_copies(date: time.Date, id: Id, rows: [Row], year: time.Year) {
  require repeat_count(rows, year) == 0

  claim first_copies(dated(date, rows_of(id, rows, year))) == dated(date, rows_of(id, rows, year))

  if not rows.is_empty() { all_are_first_copies(date, id, rows[..rows.size - 1], year) }
}

// Two versions of a customer's rows leave the same ones on each date, once repeats are skipped.
spec fn have_same_kept_rows(a: [Row], b: [Row]) -> Bool {
  every date: time.Date {
    without_repeats(dated(date, a)) == without_repeats(dated(date, b))
  }
}

proof fn same_customers(a: [Row], b: [Row], company: Company, year: time.Year) {
  require every id: Id {
    have_same_kept_rows(rows_of(id, a, year), rows_of(id, b, year))
  }

  claim if real_customers.billed(a, company, year) returns from_a {
    if real_customers.billed(b, company, year) returns from_b { from_a == from_b }
  }

  if real_customers.billed(a, company, year) returns from_a {
    if real_customers.billed(b, company, year) returns from_b {
      none_is_missing(from_a, from_b, a, b, company, year)
      none_is_missing(from_b, from_a, b, a, company, year)
      same_members_sorted(from_a, from_b, (x, y) => x.id.name < y.id.name)
    }
  }
}

proof fn none_is_missing(
  from_a: [Customer],
  from_b: [Customer],
  a: [Row],
  b: [Row],
  company: Company,
  year: time.Year,
) {
  require are_customers_of(from_a, a, company, year), are_customers_of(from_b, b, company, year)
  require every id: Id {
    have_same_kept_rows(rows_of(id, a, year), rows_of(id, b, year))
  }

  claim every customer in from_a { from_b.has(customer) } by {
    own_a = rows_of(customer.id, a, year)
    own_b = rows_of(customer.id, b, year)

    // One of the customer's rows is in `b` too, so somebody in `from_b` has their id.
    prove dated(own_a[0].date, own_b).has(own_a[0])
    prove every other in from_b {
      if other.id == customer.id { other == customer }
    } by {
      if other.id == customer.id { same_customer(customer, other, own_a, own_b, year) }
    }
  }
}

proof fn same_customer(x: Customer, y: Customer, a: [Row], b: [Row], year: time.Year) {
  require x.id == y.id, has_rows(x, a, year), has_rows(y, b, year), have_same_kept_rows(a, b)

  claim x == y

  prove every first: List<Row> {
    every second: List<Row> {
      if are_oldest_first(first)
          and are_oldest_first(second)
          and have_same_rows_by_date(first, second) {
        first == second
      }
    }
  } by {
    orders_agree(first, second)
  }
}

// There's only one way to put rows oldest first while each date's keep their order.
proof fn orders_agree(a: [Row], b: [Row]) {
  require are_oldest_first(a), are_oldest_first(b), have_same_rows_by_date(a, b)

  claim a == b

  if a.is_empty() or b.is_empty() {
    prove every row in a + b { dated(row.date, a).has(row) or dated(row.date, b).has(row) }
    return
  }

  (rest_a, last_a) = (a[..a.size - 1], a[a.size - 1])
  (rest_b, last_b) = (b[..b.size - 1], b[b.size - 1])
  date_appended(rest_a, [last_a], last_a.date)
  date_appended(rest_b, [last_b], last_b.date)
  prove a == rest_a + [last_a] and b == rest_b + [last_b]
  prove dated(last_a.date, b).has(last_a) and dated(last_b.date, a).has(last_b)
  prove last_a.date == last_b.date
  prove dated(last_a.date, rest_a) + [last_a] == dated(last_a.date, rest_b) + [last_b]
  prove last_a == last_b
  orders_agree(rest_a, rest_b)
}

// Adding rows of one date leaves the other dates alone.
pub proof fn date_appended(earlier: [Row], added: [Row], date: time.Date) {
  require every row in added { row.date == date }

  claim every each: time.Date {
    dated(each, earlier + added) == dated(each, earlier) + if each == date { added } else { [] }
  }
}
