// Says which customers an export's rows should make. src/real_customers and src/repeats are proved
// to follow this, and src/export_proofs and src/last_rows prove what follows from it.
import time
import ./company { Company }
import ./customers { Customer, Habit, Id }
import ./export { Row }
import ./history { Plan, Request, Usd }

// Each of the company's customers who has a row by the end of the year is there once, in order, and
// nobody else is. Each is made from all of their own rows apart from repeats, and nobody else's.
pub spec fn are_customers_of(
  billed: [Customer],
  rows: [Row],
  company: Company,
  year: time.Year,
) -> Bool {
  billed.strictly_sorted((a, b) => a.id.name < b.id.name)
    and every row in rows {
      if row.id.company == company and row.date.year <= year {
        any customer in billed { customer.id == row.id }
      }
    }
    and every customer in billed {
      customer.id.company == company and has_rows(customer, rows_of(customer.id, rows, year), year)
    }
}

// A customer's rows up to the end of the year, in the file's order.
pub spec fn rows_of(id: Id, rows: [Row], year: time.Year) -> [Row] {
  rows.filter(row => (row.id == id and row.date.year <= year))
}

// The customer is made from `own`, once those rows are oldest first and their repeats are skipped.
pub spec fn has_rows(customer: Customer, own: [Row], year: time.Year) -> Bool {
  not own.is_empty() and any ordered: List<Row> {
    are_oldest_first(ordered)
      and are_kept_from(ordered, own)
      and is_made_from(customer, ordered, year)
  }
}

// On each date, `kept` has what's left of the customer's rows once the repeats are skipped.
pub spec fn are_kept_from(kept: [Row], own: [Row]) -> Bool {
  every date: time.Date { dated(date, kept) == without_repeats(dated(date, own)) }
}

// Of one date's rows, the last is kept even as a repeat, if the date would end on another plan.
pub spec fn without_repeats(rows: [Row]) -> [Row] {
  claim every row: Row { result.has(row) == rows.has(row) }

  once = first_copies(rows)
  if last_plan(once) == last_plan(rows) { once } else { once + rows[rows.size - 1..] }
}

// The plan that the last row asks for.
pub spec fn last_plan(rows: [Row]) -> Plan? { rows.last()?.plan }

// The rows that don't equal an earlier one.
pub spec fn first_copies(rows: [Row]) -> [Row] {
  claim every row: Row { result.has(row) == rows.has(row) }
  claim result.is_empty() == rows.is_empty()

  last = rows.last() else return []
  earlier = rows[..rows.size - 1]
  first_copies(earlier) + if earlier.has(last) { [] } else { [last] }
}

// How many rows up to the end of the year equal an earlier one.
pub spec fn repeat_count(rows: [Row], year: time.Year) -> Int {
  claim result >= 0

  last = rows.last() else return 0
  earlier = rows[..rows.size - 1]
  repeat_count(earlier, year) + if last.date.year <= year and earlier.has(last) { 1 } else { 0 }
}

pub spec fn are_oldest_first(rows: [Row]) -> Bool {
  every j in 0..rows.size {
    every i in 0..j { rows[i].date <= rows[j].date }
  }
}

pub spec fn dated(date: time.Date, rows: [Row]) -> [Row] { rows.filter(row => row.date == date) }

// Wherever a parameter is called `ordered`, it has one customer's rows up to the end of the year,
// oldest first. One that's called `asked` has just those of them that are requests.
pub spec fn is_made_from(customer: Customer, ordered: [Row], year: time.Year) -> Bool {
  asked = asked_in(year, ordered)
  customer.history.first_plan == opening_plan(ordered, year)
    and customer.habit == habit_after(opening_plan(ordered, year), asked)
    and customer.history.months.size == 12
    and every index, month in customer.history.months {
      month.period.year == year
        and month.period.month == index + 1
        and month.requests == requests_in(month.period, asked)
    }
}

pub spec fn opens_on_new_year(ordered: [Row], year: time.Year) -> Bool {
  ordered.first() is some(row) and is_new_year(row.date, year)
}

spec fn is_new_year(date: time.Date, year: time.Year) -> Bool {
  date.year == year and date.month == 1 and date.day == 1
}

// Every row of the year is a request, except those of January 1 if the customer has no earlier one.
pub spec fn is_request(date: time.Date, ordered: [Row], year: time.Year) -> Bool {
  date.year >= year and not (is_new_year(date, year) and opens_on_new_year(ordered, year))
}

pub spec fn asked_in(year: time.Year, ordered: [Row]) -> [Row] {
  ordered.filter(row => is_request(row.date, ordered, year))
}

pub spec fn opening_plan(ordered: [Row], year: time.Year) -> Plan {
  ordered.last_where(row => not is_request(row.date, ordered, year))?.plan
    else Plan { name: "No plan", price: 0 }
}

pub spec fn requests_in(period: time.YearMonth, asked: [Row]) -> [Request] {
  asked
    .filter(row => (row.date.year == period.year and row.date.month == period.month))
    .map(row => Request { day: row.date.day, plan: row.plan })
}

pub spec fn habit_after(first_plan: Plan, asked: [Row]) -> Habit {
  rises = any i in 0..asked.size { asked[i].plan.price > wanted_before(i, first_plan, asked) }
  falls = any i in 0..asked.size { asked[i].plan.price < wanted_before(i, first_plan, asked) }
  if rises and falls {
    :both_ways
  } else if rises {
    :growing
  } else if falls {
    :shrinking
  } else {
    :same_price
  }
}

// The price that was wanted before the request at `index`.
pub spec fn wanted_before(index: Int, first_plan: Plan, asked: [Row]) -> Usd {
  asked.get(index - 1)?.plan.price else first_plan.price
}
