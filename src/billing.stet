// The single calculation that replaces both old functions.
import ./amount_rules { cents_due, credits_and_charges, over_days }
import ./history { History, Month, Plan, Usd, days_in }
import ./policy { DayCount, Policy, Rounding }
import ./schedule

// `plans` has the plan that's in force on each day of the month.
pub data Invoice { plans: List<Plan>, total: Usd }

// There's one plan for each day of the month, each day costs an equal share of that plan's price,
// and the total is their sum to the nearest cent.
pub spec fn charges_each_day_once(invoice: Invoice, month: Month) -> Bool {
  days = days_in(month.period)
  error = invoice.total.units * days - invoice.plans.sum(plan => plan.price.units)
  invoice.plans.size == days and -days < 2 * error <= days
}

pub spec fn wanted_after(first_plan: Plan, months: [Month]) -> Plan {
  latest = months.last() else return first_plan
  latest.requests.last()?.plan else wanted_after(first_plan, months[..months.size - 1])
}

// Returns the amount of each month's bill.
pub fn bills(history: History, settings: Policy) -> List<Usd> {
  claim result.size == history.months.size
  claim every index, amount in result { amount == invoices(history, settings)[index].total }

  invoices(history, settings).map(invoice => invoice.total)
}

pub fn invoices(history: History, settings: Policy) -> List<Invoice> {
  claim result.size == history.months.size
  claim if settings == policy.common {
    every index, invoice in result { charges_each_day_once(invoice, history.months[index]) }
  }

  // Each month is billed by itself, starting from the last plan that was asked for before it. These
  // are the plans and the total that `invoice_for` claims, so its other claims hold here too.
  claim every index, invoice in result {
    first = wanted_after(history.first_plan, history.months[..index])
    invoice.plans == schedule.daily_plans(first, history.months[index], settings)
      and invoice.total.units == cents_due(first, invoice.plans, settings)
  }

  var done = List<Invoice>(), opening = history.first_plan
  for billed, month in history.months {
    invariant opening == wanted_after(history.first_plan, history.months[..billed])

    done.push(invoice_for(opening, month, settings))
    opening = schedule.closing_plan(opening, month)
  }

  done
}

pub fn invoice_for(opening: Plan, month: Month, settings: Policy) -> Invoice {
  claim if settings == policy.common { charges_each_day_once(result, month) }

  // A month never costs more than the dearest of its plans, or less than the cheapest.
  claim if settings == policy.common {
    result.plans.any(plan => result.total <= plan.price)
      and result.plans.any(plan => result.total >= plan.price)
  }

  claim result.plans == schedule.daily_plans(opening, month, settings)
  claim result.total.units == cents_due(opening, result.plans, settings)

  // Whatever the settings, no credit turns a bill into a payment to the customer, and a month with
  // no request costs its plan's price.
  claim result.total >= 0
  claim if month.requests.is_empty() { result.total == opening.price }

  plans = schedule.daily_plans(opening, month, settings)

  // Without this step, the proof about the dearest and cheapest plans takes a long search.
  proof average_is_between(plans)
  Invoice { total: prorated(opening, plans, settings), plans }
}

proof fn average_is_between(plans: [Plan]) {
  require plans.size >= 1

  claim any plan in plans {
    plans.sum(each => each.price.units) <= plan.price.units * plans.size
  }

  claim any plan in plans {
    plans.sum(each => each.price.units) >= plan.price.units * plans.size
  }
}

// Charges for the opening plan in full. When another plan starts, it credits what's left of the
// old one and charges for as much of the new one.
fn prorated(opening: Plan, plans: [Plan], settings: Policy) -> Usd {
  require plans.size >= 1

  claim result.units == cents_due(opening, plans, settings)
  claim result >= 0
  claim if every plan in plans { plan == opening } { result == opening.price }

  days = billed_days(settings.days, plans.size)

  // The sum is `days` times too large, which keeps fractions of a cent exact until the end.
  var scaled = opening.price.units * days, held = opening.price.units
  for index, plan in plans {
    // This is why the common policy charges each day once. The days to come are at the held price.
    invariant if settings.days == :real and settings.rounding == :once {
      scaled == plans[..index].sum(each => each.price.units) + held * (days - index)
    }

    invariant held == (plans[..index].last() else opening).price.units
    invariant if settings.rounding == :once {
      scaled == over_days(opening, plans[..index], days, 1)
    }

    invariant if settings.rounding == :daily_rate {
      scaled == days * (opening.price.units % days + over_days(opening, plans[..index], days, days))
    }

    invariant if settings.rounding == :each_line {
      scaled == days * (opening.price.units + credits_and_charges(opening, plans[..index], days))
    }

    invariant scaled >= scaled_worth(held, days_left(index + 1, days), days, settings.rounding)
    invariant if every each in plans { each == opening } { scaled == opening.price.units * days }

    left = days_left(index + 1, days)
    scaled -= scaled_worth(held, left, days, settings.rounding)
    held = plan.price.units
    scaled += scaled_worth(held, left, days, settings.rounding)
  }

  Usd.units(nearest(scaled, days))
}

fn billed_days(count: DayCount, real_days: Int) -> Int {
  match count {
    :thirty => 30
    :real => real_days
  }
}

// This includes `day` itself. In a thirty-day month, the 31st counts as the 30th.
fn days_left(day: Int, days: Int) -> Int { days - min(day, days) + 1 }

// Returns what the last `left` days of a plan are worth in cents, multiplied by `days`.
fn scaled_worth(cents: Int, left: Int, days: Int, rounding: Rounding) -> Int {
  match rounding {
    :each_line => nearest(cents * left, days) * days
    :daily_rate => cents / days * left * days
    :once => cents * left
  }
}

// Divides, and rounds a half up.
fn nearest(dividend: Int, divisor: Int) -> Int { (2 * dividend + divisor).floor_div(2 * divisor) }
