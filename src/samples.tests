// Plans and histories that several modules' tests use.
import time
import ./history { History, Month, Plan, Request }

pub const small = Plan { name: "Small", price: 10.00 }
pub const medium = Plan { name: "Medium", price: 20.00 }
pub const large = Plan { name: "Large", price: 40.00 }

pub const january = time.YearMonth { year: 2026, month: 1 }
pub const february = time.YearMonth { year: 2026, month: 2 }
pub const april = time.YearMonth { year: 2026, month: 4 }
pub const december = time.YearMonth { year: 2026, month: 12 }
pub const leap_february = time.YearMonth { year: 2028, month: 2 }

pub fn month_with(period: time.YearMonth, requests: [(Int, Plan)]) -> Month {
  Month { period, requests: requests.map(((day, plan)) => Request { day, plan }) }
}

// A month with these requests, and then a month with none.
pub fn two_months(first_plan: Plan, period: time.YearMonth, requests: [(Int, Plan)]) -> History {
  next = period.plus_months(1) else panic("a sample is far from the calendar's end")
  History { first_plan, months: [month_with(period, requests), Month { period: next }] }
}
