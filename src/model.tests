// A slow, plain version of the whole calculation, for any settings. It lives through the history a
// day at a time, and shares no code with src/schedule or src/billing.
import ./history { History, Plan }
import ./policy { Policy, Timing }

pub data ModelMonth { opening: Plan, plans: List<Plan> }

// Returns the plan that each month opens on, and the one that's in force at the end of each day.
pub fn months(history: History, settings: Policy) -> List<ModelMonth> {
  var lived = List<ModelMonth>(), held = history.first_plan
  var wanted = history.first_plan, timing = Timing.at_once
  for month in history.months {
    held = wanted
    var current = ModelMonth { opening: held, plans: [] }
    for day in 1..=month.period.last_day().day {
      if timing == :next_day { held = wanted }
      for request in month.requests.filter(request => request.day == day) {
        wanted = request.plan
        timing = if wanted.price >= held.price { settings.upgrades } else { settings.downgrades }
        if timing == :at_once { held = wanted }
      }

      current.plans.push(held)
    }

    lived.push(current)
  }

  lived
}
