// A slow, plain version of the whole calculation, for any settings. It lives through the history a
// day at a time, and shares no code with src/schedule or src/billing.
import ./history { History, Plan, Usd }
import ./policy { Policy, Timing }

pub data ModelMonth { opening: Plan, plans: List<Plan> }

// Returns the plan that each month opens on, and the one that's in force at the end of each day.
pub fn months(history: History, settings: Policy) -> List<ModelMonth> {
  var lived = List<ModelMonth>(), held = history.first_plan
  var wanted = history.first_plan, timing = Timing.at_once
  for month in history.months {
    held = wanted
    var current = ModelMonth { opening: held, plans: [] }
    for day in 1..=month.period.last_day().day {
      if timing == :next_day { held = wanted }
      for request in month.requests.filter(request => request.day == day) {
        wanted = request.plan
        timing = if wanted.price >= held.price { settings.upgrades } else { settings.downgrades }
        if timing == :at_once { held = wanted }
      }

      current.plans.push(held)
    }

    lived.push(current)
  }

  lived
}

pub fn bills(history: History, settings: Policy) -> List<Usd> {
  months(history, settings).map(month => bill(month, settings))
}

fn bill(month: ModelMonth, settings: Policy) -> Usd {
  opening = month.opening.price
  var prices = month.plans.map(plan => plan.price)
  if settings.days == :thirty {
    // The 31st takes the place of the 30th, and February's last day is repeated.
    if prices.size == 31 { prices.remove(29) }
    while prices.size < 30 { prices.push(prices[prices.size - 1]) }
  }

  days = prices.size
  match settings.rounding {
    :once => prices.sum().div(days, :half_up)
    :daily_rate => opening + prices.sum(price => price.div(days, :down) - opening.div(days, :down))
    :each_line => {
      var total = opening, previous = opening
      for past, price in prices {
        total -= (previous * (days - past)).div(days, :half_up)
        total += (price * (days - past)).div(days, :half_up)
        previous = price
      }

      total
    }
  }
}
