// Histories that made-up customers would seldom reach, where two calculations are likeliest to
// part.
import time
import ./history { History, Month, Plan, Request, days_in }

// There's a month of each length, and one of them ends a year.
const periods = [
  time.YearMonth { year: 2026, month: 2 },
  time.YearMonth { year: 2028, month: 2 },
  time.YearMonth { year: 2026, month: 4 },
  time.YearMonth { year: 2026, month: 12 },
]

const days = [1, 2, 15, 27, 28, 29, 30, 31]

// Two plans have the same price, and a thirtieth of that price ends in half a cent.
const plans: List<Plan> = [
  Plan { name: "Free", price: 0 },
  Plan { name: "Small", price: 9.99 },
  Plan { name: "Large", price: 20.25 },
  Plan { name: "Twin", price: 20.25 },
]

// Returns every way to start on one of the plans and make two requests on those days.
pub fn histories() -> List<History> {
  var all = List<History>()
  for period in periods {
    // A quiet month follows, in which a postponed change shows up.
    next = Month {
      period: period.plus_months(1) else panic("these are far from the calendar's end"),
    }

    for requests in request_pairs(period) {
      for first_plan in plans {
        all.push(History { first_plan, months: [Month { period, requests }, next] })
      }
    }
  }

  all
}

fn request_pairs(period: time.YearMonth) -> List<List<Request>> {
  requests = days
    .filter(day => day <= days_in(period))
    .flat_map(day => plans.map(plan => Request { day, plan }))
  var pairs = List<List<Request>>()
  for first in requests {
    for second in requests {
      if first.day <= second.day { pairs.push([first, second]) }
    }
  }

  pairs
}
