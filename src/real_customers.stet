// Turns the rows of a billing export into customers, each with a habit and a year of requests.
import time
import ./company { Company }
import ./customers { Customer, Habit, Id }
import ./export { Row }
import ./history { History, Month, Plan, Request }

const no_plan = Plan { name: "No plan", price: 0 }

// Returns the company's customers who are billed in the year, in the byte order of their ids.
pub fn billed(rows: [Row], company: Company, year: time.Year) -> List<Customer> {
  by_name = rows
    .filter(row => (row.id.company == company and row.date.year <= year))
    .group_by(row => row.id.name)
  by_name.keys().sorted().map(name => {
    own = by_name.get(name) else panic("the name is one of the keys")

    // The sort is stable, so rows of one date stay in the file's order.
    customer(Id { company, name }, own.sorted_by(row => row.date), year)
  })
}

// `rows` are the customer's own, up to the end of the year, oldest first.
fn customer(id: Id, rows: [Row], year: time.Year) -> Customer {
  opened = opening_count(rows, year)
  first_plan = rows[..opened].last()?.plan else no_plan
  asked = rows[opened..]
  months = List.filled_by(12, index => month_of(asked, time.YearMonth { year, month: index + 1 }))
  Customer { id, habit: habit_of(first_plan, asked), history: History { first_plan, months } }
}

// Returns how many of the rows lead up to the opening plan. The rest are the year's requests.
fn opening_count(rows: [Row], year: time.Year) -> Int {
  if rows.first()?.date == time.Date { year, month: 1, day: 1 } { return 1 }
  rows.partition_point(row => row.date.year < year)
}

fn month_of(asked: [Row], period: time.YearMonth) -> Month {
  own = asked.filter(row => row.date.year_month() == period)
  Month { period, requests: own.map(row => Request { day: row.date.day, plan: row.plan }) }
}

fn habit_of(first_plan: Plan, asked: [Row]) -> Habit {
  var wanted = first_plan.price, goes_up = false, goes_down = false
  for row in asked {
    if row.plan.price > wanted { goes_up = true }
    if row.plan.price < wanted { goes_down = true }
    wanted = row.plan.price
  }

  match (goes_up, goes_down) {
    (false, false) => :same_price
    (true, false) => :growing
    (false, true) => :shrinking
    (true, true) => :both_ways
  }
}
