// Plans, histories and exports that several modules' tests use.
import time
import ./export
import ./history { History, Month, Plan, Price, Request, days_in }
import ./policy { DayCount, Policy, Rounding, Timing }
import ./roster { Roster }

pub const small = Plan { name: "Small", price: 10.00 }
pub const medium = Plan { name: "Medium", price: 20.00 }
pub const large = Plan { name: "Large", price: 40.00 }

// Returns another plan at the same price.
pub fn twin_of(plan: Plan) -> Plan { Plan { ..plan, name: "Twin" } }

pub const january = time.YearMonth { year: 2026, month: 1 }
pub const february = time.YearMonth { year: 2026, month: 2 }
pub const april = time.YearMonth { year: 2026, month: 4 }
pub const december = time.YearMonth { year: 2026, month: 12 }
pub const leap_february = time.YearMonth { year: 2028, month: 2 }

// Returns all that the options can choose.
pub fn every_policy() -> List<Policy> {
  var all = List<Policy>()
  for days in DayCount.all {
    for upgrades in Timing.all {
      for downgrades in Timing.all {
        for rounding in Rounding.all { all.push(Policy { days, upgrades, downgrades, rounding }) }
      }
    }
  }

  all
}

pub fn month_with(period: time.YearMonth, requests: [(Int, Plan)]) -> Month {
  Month { period, requests: requests.map(((day, plan)) => Request { day, plan }) }
}

// A month with these requests, and then a month with none.
pub fn two_months(first_plan: Plan, period: time.YearMonth, requests: [(Int, Plan)]) -> History {
  next = period.plus_months(1) else panic("a sample is far from the calendar's end")
  History { first_plan, months: [month_with(period, requests), Month { period: next }] }
}

// The first line of an export.
pub const header = "company,customer,date,plan,price\n"

// The customers that these lines of an export bill in 2026.
pub fn exported(lines: Str) -> Roster { Roster.of_export(export.read(header + lines), 2026) }

// A generated history, as plain values. It has only four plans, so that requests often go back to
// an earlier one, and their prices may be anything, including equal or zero.
pub data Sketch { prices: [Price; 4], start: MonthOffset, months: SketchedMonths }
pub type MonthOffset = Int where 0 <= it < 48
pub type SketchedMonths = List<List<(time.Day, PlanIndex)>> where 1 <= it.size <= 4
pub type PlanIndex = Int where 0 <= it < 4

pub fn Sketch.plan(self, index: PlanIndex) -> Plan {
  Plan { name: "Plan {index}", price: @prices[index] }
}

pub fn Sketch.history(self) -> History {
  var months = List<Month>()
  for index, requests in @months {
    period =
      january.plus_months(@start + index) else panic("a sample is far from the calendar's end")
    dated = requests.map(((day, plan)) => (min(day, days_in(period)), @plan(plan)))
    months.push(month_with(period, dated.sorted_by(request => request.0)))
  }

  History { first_plan: @plan(0), months }
}
