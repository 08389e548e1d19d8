// Makes up customers, each with a habit and a year of requests that follows it.
import random { Rng }
import time
import ./company { Company }
import ./customers { Customer, Habit, Id }
import ./history { History, Month, Plan, Request, days_in }

pub const year = 2026

const periods: List<time.YearMonth> =
  List.filled_by(12, index => time.YearMonth { year, month: index + 1 })

// These go from the cheapest to the dearest. Birch's are close enough together that its old
// rounding can be worth more than a day of an upgrade.
const alder_plans: List<Plan> = [
  Plan { name: "Starter", price: 9.00 },
  Plan { name: "Basic", price: 14.00 },
  Plan { name: "Plus", price: 19.00 },
  Plan { name: "Team", price: 29.00 },
  Plan { name: "Pro", price: 49.00 },
  Plan { name: "Business", price: 79.00 },
]

const birch_plans: List<Plan> = [
  Plan { name: "Mini", price: 2.49 },
  Plan { name: "Solo", price: 3.49 },
  Plan { name: "Duo", price: 4.49 },
  Plan { name: "Family", price: 5.49 },
  Plan { name: "Studio", price: 7.99 },
  Plan { name: "Max", price: 11.99 },
]

table plans_of(company: Company) -> [Plan] {
  :alder => alder_plans
  :birch => birch_plans
}

// The habits that are acted out. `share` is the percentage of made-up customers who have each one.
// The order of the rows decides which customers a seed makes.
table Role    | habit: Habit | share: F64 {
  steady      | :steady      | 25
  growing     | :growing     | 20
  shrinking   | :shrinking   | 15
  borrowing   | :borrowing   | 10
  slipping    | :slipping    | 10
  wavering    | :wavering    | 10
  last_minute | :last_minute | 10
}

pub type Number = Int where it >= 1

// Returns none if no made-up customer could have this id.
pub fn number_of(id: Id) -> Number? { Number.of(try id.name.parse_digits(10)) }

// A customer depends only on the seed and the id, so it's the same however many others there are.
pub fn from_seed(seed: Int, company: Company, number: Number) -> Customer {
  claim result.id == Id { company, name: "{number}" }

  // Only 64 bits of a generator's seed count, and the company takes one, so the seed's sign goes
  // with the customer's number.
  index = if seed < 0 { -number } else { number }
  var rng = random.stream(i128(seed) * Company.all.size + Int(company), index)
  chosen = rng.weighted(Role.all.map(role => role.share)) else panic("the shares are positive")
  role = Role.all[chosen]
  plans = plans_of(company)

  // Starting between the ends leaves room for a first change in either direction.
  var level = rng.between(1, plans.size - 2)
  first_plan = plans[level]

  busy_count = rng.between(1, 3)
  busy_months = rng.sample(periods, busy_count)
  var months = List<Month>()
  for period in periods {
    requests = if busy_months.has(period) {
      act(role, plans, days_in(period), edit level, edit rng)
    } else {
      []
    }

    months.push(Month { period, requests })
  }

  id = Id { company, name: "{number}" }
  Customer { id, habit: role.habit, history: History { first_plan, months } }
}

// Returns one month's requests. `level` is the position in `plans` of the plan that the customer
// wants. One who has run out of dearer or cheaper plans asks for the plan that they have.
fn act(role: Role, plans: [Plan], days: Int, edit level: Int, edit rng: Rng) -> List<Request> {
  dearer = min(level + rng.between(1, 2), plans.size - 1)
  cheaper = max(level - rng.between(1, 2), 0)
  day = rng.between(1, days)
  early_day = rng.between(1, days - 7)
  later_day = early_day + rng.between(1, 7)

  moves: List<(Int, Int)> = match role {
    :steady => []
    :growing => [(day, dearer)]
    :shrinking => [(day, cheaper)]
    :borrowing => [(early_day, dearer), (later_day, level)]
    :slipping => [(day, dearer), (day, level)]
    :wavering => [(early_day, cheaper), (later_day, level)]
    :last_minute => [(days - rng.below(3), if rng.chance(0.5) { dearer } else { cheaper })]
  }

  if moves.last() is some((_, final)) { level = final }
  moves.map(((on, to)) => Request { day: on, plan: plans[to] })
}
