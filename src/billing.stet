// The single calculation that replaces both old functions.
import ./history { History, Month, Plan, Usd }
import ./policy { DayCount, Policy, Rounding }
import ./schedule

// `plans` has the plan that's in force on each day of the month.
pub data Invoice { plans: List<Plan>, total: Usd }

// Returns the amount of each month's bill.
pub fn bills(history: History, settings: Policy) -> List<Usd> {
  invoices(history, settings).map(invoice => invoice.total)
}

pub fn invoices(history: History, settings: Policy) -> List<Invoice> {
  var done = List<Invoice>(), opening = history.first_plan
  for month in history.months {
    done.push(invoice_for(opening, month, settings))
    opening = schedule.closing_plan(opening, month)
  }

  done
}

pub fn invoice_for(opening: Plan, month: Month, settings: Policy) -> Invoice {
  plans = schedule.daily_plans(opening, month, settings)
  Invoice { total: prorated(opening, plans, settings), plans }
}

// Charges for the opening plan in full. When another plan starts, it credits what's left of the
// old one and charges for as much of the new one.
fn prorated(opening: Plan, plans: [Plan], settings: Policy) -> Usd {
  days = billed_days(settings.days, plans.size)

  // The sum is `days` times too large, which keeps fractions of a cent exact until the end.
  var scaled = opening.price.units * days, held = opening.price.units
  for index, plan in plans {
    left = days_left(index + 1, days)
    scaled -= scaled_worth(held, left, days, settings.rounding)
    held = plan.price.units
    scaled += scaled_worth(held, left, days, settings.rounding)
  }

  Usd.units(nearest(scaled, days))
}

fn billed_days(count: DayCount, real_days: Int) -> Int {
  match count {
    :thirty => 30
    :real => real_days
  }
}

// This includes `day` itself. In a thirty-day month, the 31st counts as the 30th.
fn days_left(day: Int, days: Int) -> Int { days - min(day, days) + 1 }

// Returns what the last `left` days of a plan are worth in cents, multiplied by `days`.
fn scaled_worth(cents: Int, left: Int, days: Int, rounding: Rounding) -> Int {
  match rounding {
    :each_line => nearest(cents * left, days) * days
    :daily_rate => cents / days * left * days
    :once => cents * left
  }
}

// Divides, and rounds a half up.
fn nearest(dividend: Int, divisor: Int) -> Int { (2 * dividend + divisor).floor_div(2 * divisor) }
