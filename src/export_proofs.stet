// Proves that reordering an export's rows, or writing one twice, changes no customer, and that only
// repeats are skipped.
import time
import ./company { Company }
import ./customers { Customer, Id }
import ./export { Row }
import ./export_rules {
  are_customers_of, are_kept_from, are_oldest_first, dated, first_copies, has_rows, repeat_count,
  rows_of, without_repeats,
}
import ./real_customers { date_appended }

// On each date, both lists have the same rows in the same order.
pub spec fn have_same_rows_by_date(a: [Row], b: [Row]) -> Bool {
  every date: time.Date { dated(date, a) == dated(date, b) }
}

// Reordering a file changes no customer, so long as each one's rows of one date keep their order.
pub proof fn order_is_ignored(a: [Row], b: [Row], company: Company, year: time.Year) {
  require every id: Id {
    have_same_rows_by_date(rows_of(id, a, year), rows_of(id, b, year))
  }

  claim if real_customers.from_rows(a, company, year) returns from_a {
    if real_customers.from_rows(b, company, year) returns from_b { from_a == from_b }
  }

  same_customers(a, b, company, year)
}

// Writing a row twice in succession changes no customer.
pub proof fn doubling_is_ignored(a: [Row], b: [Row], at: Int, company: Company, year: time.Year) {
  require 0 <= at < a.size, b == a[..at] + [a[at], a[at]] + a[at + 1..]

  claim if real_customers.from_rows(a, company, year) returns from_a {
    if real_customers.from_rows(b, company, year) returns from_b { from_a == from_b }
  }

  prove every id: Id {
    have_same_kept_rows(rows_of(id, a, year), rows_of(id, b, year))
  } by {
    prove every date: time.Date {
      without_repeats(dated(date, rows_of(id, a, year)))
        == without_repeats(dated(date, rows_of(id, b, year)))
    } by {
      earlier = dated(date, rows_of(id, a[..at], year))
      later = dated(date, rows_of(id, a[at + 1..], year))
      own = dated(date, rows_of(id, [a[at]], year))
      prove a == a[..at] + [a[at]] + a[at + 1..]
      day_of_parts(date, id, a[..at], [a[at]], a[at + 1..], year)
      day_of_parts(date, id, a[..at], [a[at], a[at]], a[at + 1..], year)
      prove own.is_empty() or own == [a[at]]
      prove dated(date, rows_of(id, [a[at], a[at]], year)) == own + own
      prove dated(date, rows_of(id, a, year)) == earlier + own + later
      prove dated(date, rows_of(id, b, year)) == earlier + own + own + later
      second_copy_is_skipped(earlier, a[at], later)
    }
  }

  same_customers(a, b, company, year)
}

proof fn day_of_parts(date: time.Date, id: Id, a: [Row], b: [Row], c: [Row], year: time.Year) {
  claim dated(date, rows_of(id, a + b + c, year))
    == dated(date, rows_of(id, a, year))
      + dated(date, rows_of(id, b, year))
      + dated(date, rows_of(id, c, year))
}

proof fn second_copy_is_skipped(earlier: [Row], row: Row, later: [Row]) {
  claim first_copies(earlier + [row, row] + later) == first_copies(earlier + [row] + later)

  if not later.is_empty() {
    second_copy_is_skipped(earlier, row, later[..later.size - 1])
  }
}

// If a file has no repeats, each customer is made from every one of their rows.
pub proof fn only_repeats_are_skipped(kept: [Row], id: Id, rows: [Row], year: time.Year) {
  require repeat_count(rows, year) == 0

  claim are_kept_from(kept, rows_of(id, rows, year))
    == have_same_rows_by_date(kept, rows_of(id, rows, year))

  prove every date: time.Date {
    without_repeats(dated(date, rows_of(id, rows, year))) == dated(date, rows_of(id, rows, year))
  } by {
    all_are_first_copies(date, id, rows, year)
  }
}

proof fn all_are_first_copies(date: time.Date, id: Id, rows: [Row], year: time.Year) {
  require repeat_count(rows, year) == 0

  claim first_copies(dated(date, rows_of(id, rows, year))) == dated(date, rows_of(id, rows, year))

  if not rows.is_empty() { all_are_first_copies(date, id, rows[..rows.size - 1], year) }
}

// Two versions of a customer's rows leave the same ones on each date, once repeats are skipped.
spec fn have_same_kept_rows(a: [Row], b: [Row]) -> Bool {
  every date: time.Date {
    without_repeats(dated(date, a)) == without_repeats(dated(date, b))
  }
}

proof fn same_customers(a: [Row], b: [Row], company: Company, year: time.Year) {
  require every id: Id {
    have_same_kept_rows(rows_of(id, a, year), rows_of(id, b, year))
  }

  claim if real_customers.from_rows(a, company, year) returns from_a {
    if real_customers.from_rows(b, company, year) returns from_b { from_a == from_b }
  }

  if real_customers.from_rows(a, company, year) returns from_a {
    if real_customers.from_rows(b, company, year) returns from_b {
      none_is_missing(from_a, from_b, a, b, company, year)
      none_is_missing(from_b, from_a, b, a, company, year)
      same_members_sorted(from_a, from_b, (x, y) => x.id.name < y.id.name)
    }
  }
}

proof fn none_is_missing(
  from_a: [Customer],
  from_b: [Customer],
  a: [Row],
  b: [Row],
  company: Company,
  year: time.Year,
) {
  require are_customers_of(from_a, a, company, year), are_customers_of(from_b, b, company, year)
  require every id: Id {
    have_same_kept_rows(rows_of(id, a, year), rows_of(id, b, year))
  }

  claim every customer in from_a { from_b.has(customer) } by {
    own_a = rows_of(customer.id, a, year)
    own_b = rows_of(customer.id, b, year)

    // One of the customer's rows is in `b` too, so somebody in `from_b` has their id.
    prove dated(own_a[0].date, own_b).has(own_a[0])
    prove every other in from_b {
      if other.id == customer.id { other == customer }
    } by {
      if other.id == customer.id { same_customer(customer, other, own_a, own_b, year) }
    }
  }
}

proof fn same_customer(x: Customer, y: Customer, a: [Row], b: [Row], year: time.Year) {
  require x.id == y.id, has_rows(x, a, year), has_rows(y, b, year), have_same_kept_rows(a, b)

  claim x == y

  prove every first: List<Row> {
    every second: List<Row> {
      if are_oldest_first(first)
          and are_oldest_first(second)
          and have_same_rows_by_date(first, second) {
        first == second
      }
    }
  } by {
    orders_agree(first, second)
  }
}

// There's only one way to put rows oldest first while each date's keep their order.
proof fn orders_agree(a: [Row], b: [Row]) {
  require are_oldest_first(a), are_oldest_first(b), have_same_rows_by_date(a, b)

  claim a == b

  if a.is_empty() or b.is_empty() {
    prove every row in a + b { dated(row.date, a).has(row) or dated(row.date, b).has(row) }
    return
  }

  (rest_a, last_a) = (a[..a.size - 1], a[a.size - 1])
  (rest_b, last_b) = (b[..b.size - 1], b[b.size - 1])
  date_appended(rest_a, [last_a], last_a.date)
  date_appended(rest_b, [last_b], last_b.date)
  prove a == rest_a + [last_a] and b == rest_b + [last_b]
  prove dated(last_a.date, b).has(last_a) and dated(last_b.date, a).has(last_b)
  prove last_a.date == last_b.date
  prove dated(last_a.date, rest_a) + [last_a] == dated(last_a.date, rest_b) + [last_b]
  prove last_a == last_b
  orders_agree(rest_a, rest_b)
}
