// Says what a month should cost under any settings. src/billing is proved to follow this.
import ./history { Plan }
import ./policy { Policy }

// What a month costs in cents under any settings, given the plan that's in force on each day.
pub spec fn cents_due(opening: Plan, plans: [Plan], settings: Policy) -> Int {
  require plans.size >= 1

  days = if settings.days == :thirty { 30 } else { plans.size }
  cents = opening.price.units
  match settings.rounding {
    :once => half_up(over_days(opening, plans, days, 1), days)
    // The cents that the opening plan's daily rate leaves out are always charged.
    :daily_rate => cents % days + over_days(opening, plans, days, days)
    :each_line => cents + credits_and_charges(opening, plans, days)
  }
}

// Adds up one price for each of `days` days, each divided by `divisor` and rounded down. The last
// of those days is on the month's last plan, and so are any that February lacks.
pub spec fn over_days(opening: Plan, plans: [Plan], days: Int, divisor: Int) -> Int {
  require days >= 1 and divisor >= 1

  last = plans.last() else opening
  own = min(plans.size, days - 1)
  plans[..own].sum(plan => plan.price.units / divisor) + last.price.units / divisor * (days - own)
}

// Each day, the rest of the month is credited at the day before's price and charged at its own.
// Those cancel out unless the plan has changed.
pub spec fn credits_and_charges(opening: Plan, plans: [Plan], days: Int) -> Int {
  require days >= 1

  today = plans.last() else return 0
  earlier = plans[..plans.size - 1]
  yesterday = earlier.last() else opening
  left = max(days - earlier.size, 1)
  credits_and_charges(opening, earlier, days)
    - half_up(yesterday.price.units * left, days)
    + half_up(today.price.units * left, days)
}

spec fn half_up(dividend: Int, divisor: Int) -> Int {
  require divisor >= 1

  (2 * dividend + divisor).floor_div(2 * divisor)
}
