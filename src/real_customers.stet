// Turns the rows of a billing export into customers, each with a habit and a year of requests.
import time
import ./company { Company }
import ./customers { Customer, Habit, Id }
import ./export { Row }
import ./export_rules { are_oldest_first, dated, wanted_before, without_repeats }
import ./history { History, Month, Plan, Request }
import ./repeats

const no_plan = Plan { name: "No plan", price: 0 }

// Returns the company's customers who are billed in the year, in the byte order of their ids.
pub fn from_rows(rows: [Row], company: Company, year: time.Year) -> List<Customer> {
  claim export_rules.are_customers_of(result, rows, company, year)

  by_id = rows_by_id(rows, company, year)
  ids = by_id.keys().sorted_by(id => id.name[..])
  made = ids.map(id => customer(id, by_id.get(id) else panic("the id is one of the keys"), year))

  // Without these steps, the proof of the order takes a long search.
  prove ids.strictly_sorted((a, b) => a.name < b.name)
  prove made.size == ids.size and every index, id in ids { made[index].id == id }
  made
}

fn rows_by_id(rows: [Row], company: Company, year: time.Year) -> Map<Id, List<Row>> {
  claim every id: Id {
    own = export_rules.rows_of(id, rows, year)
    result.get(id) == if id.company == company and not own.is_empty() { some(own) } else { none }
  }

  var by_id = Map<Id, List<Row>>()
  for row in rows {
    if row.id.company == company and row.date.year <= year {
      by_id.get_or_insert(row.id, []).push(row)
    }
  }

  by_id
}

// `own` has the customer's rows up to the end of the year, in the file's order.
fn customer(id: Id, own: [Row], year: time.Year) -> Customer {
  claim result.id == id
  claim own.is_empty() or export_rules.has_rows(result, own, year)

  rows = sorted_without_repeats(own)
  opened = opening_count(rows, year)
  first_plan = rows[..opened].last()?.plan else no_plan
  asked = rows[opened..]
  months = List.filled_by(12, index => month_of(asked, time.YearMonth { year, month: index + 1 }))
  made = Customer {
    id,
    habit: habit_of(first_plan, asked),
    history: History { first_plan, months },
  }

  prove export_rules.is_made_from(made, rows, year)
  made
}

// Puts the rows oldest first, and skips repeats. Rows of one date stay in the file's order.
fn sorted_without_repeats(rows: [Row]) -> List<Row> {
  claim are_oldest_first(result) and export_rules.are_kept_from(result, rows)

  by_date = rows.group_by(row => row.date)
  dates = by_date.keys().sorted()
  var ordered = List<Row>()
  for done, date in dates {
    invariant are_oldest_first(ordered) and every row in ordered { dates[..done].has(row.date) }
    invariant every each: time.Date {
      dated(each, ordered)
        == if dates[..done].has(each) { without_repeats(dated(each, rows)) } else { [] }
    }

    own = by_date.get(date) else panic("the date is one of the keys")
    prove own == dated(date, rows)
    prove not dates[..done].has(date)
    kept = repeats.skip(own)
    proof date_appended(ordered, kept, date)
    ordered.extend(kept)
  }

  ordered
}

// Adding rows of one date leaves the other dates alone.
pub proof fn date_appended(earlier: [Row], added: [Row], date: time.Date) {
  require every row in added { row.date == date }

  claim every each: time.Date {
    dated(each, earlier + added) == dated(each, earlier) + if each == date { added } else { [] }
  }
}

// The rows are oldest first. Returns how many lead up to the opening plan, and aren't requests.
fn opening_count(rows: [Row], year: time.Year) -> Int {
  claim 0 <= result <= rows.size
  claim if are_oldest_first(rows) { rows[result..] == export_rules.asked_in(year, rows) }

  start = requests_start(rows, year)
  rows.partition_point(row => row.date < start)
}

// Returns the first date whose rows are requests. Somebody who joins on January 1 has no earlier
// plan to change, so that day's rows only settle what they open on. If they opened on the first of
// them and asked for the rest, joining and cancelling that day would cost a month.
fn requests_start(rows: [Row], year: time.Year) -> time.Date {
  new_year = time.Date { year, month: 1, day: 1 }
  joins_on_new_year = rows.first()?.date == new_year
  if joins_on_new_year { time.Date { ..new_year, day: 2 } } else { new_year }
}

fn month_of(asked: [Row], period: time.YearMonth) -> Month {
  claim result.period == period and result.requests == export_rules.requests_in(period, asked)

  own = asked.filter(row => row.date.year_month() == period)
  Month { period, requests: own.map(row => Request { day: row.date.day, plan: row.plan }) }
}

fn habit_of(first_plan: Plan, asked: [Row]) -> Habit {
  claim result == export_rules.habit_after(first_plan, asked)

  var wanted = first_plan.price, goes_up = false, goes_down = false
  for done, row in asked {
    invariant wanted == wanted_before(done, first_plan, asked)
    invariant goes_up
      == any i in 0..done { asked[i].plan.price > wanted_before(i, first_plan, asked) }
    invariant goes_down
      == any i in 0..done { asked[i].plan.price < wanted_before(i, first_plan, asked) }

    if row.plan.price > wanted { goes_up = true }
    if row.plan.price < wanted { goes_down = true }
    wanted = row.plan.price
  }

  match (goes_up, goes_down) {
    (false, false) => :same_price
    (true, false) => :growing
    (false, true) => :shrinking
    (true, true) => :both_ways
  }
}
