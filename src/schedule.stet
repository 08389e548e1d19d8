// Decides which plan is in force on each day of a month.
import ./history { Month, Plan, Request, days_in }
import ./policy { Policy, Timing }

// Returns a plan for each day, starting with the 1st. `opening` is the plan as the month begins.
pub fn daily_plans(opening: Plan, month: Month, settings: Policy) -> List<Plan> {
  claim result.size == days_in(month.period)
  claim every index, plan in result {
    plan == plan_on(index + 1, opening, month.requests, settings)
  }

  claim if settings == policy.common {
    every index, plan in result { plan == common_plan_on(index + 1, opening, month.requests) }
  }

  // Nobody is put on a plan before they've asked for it.
  claim every index, plan in result {
    plan == opening or was_asked_for(plan, index + 1, month.requests)
  }

  var plans = List.filled(days_in(month.period), opening)
  for done, request in month.requests {
    invariant every index, plan in plans {
      plan == plan_on(index + 1, opening, month.requests[..done], settings)
    }

    invariant if settings == policy.common {
      every index, plan in plans {
        plan == common_plan_on(index + 1, opening, month.requests[..done])
      }
    }

    apply(edit plans, request, settings)
  }

  plans
}

// The rule for any settings. The latest request leaves the days before it alone. The plan that it
// finds in force stays until the one that it asks for starts.
pub spec fn plan_on(day: Int, opening: Plan, requests: [Request], settings: Policy) -> Plan {
  latest = requests.last() else return opening
  held = plan_on(min(day, latest.day), opening, requests[..requests.size - 1], settings)
  timing = if latest.plan.price >= held.price { settings.upgrades } else { settings.downgrades }
  is_in_force = timing == :at_once and day >= latest.day or timing == :next_day and day > latest.day
  if is_in_force { latest.plan } else { held }
}

// The common policy's rule. The latest request leaves its own day and the earlier ones alone. The
// later days get the plan that it asks for, unless that's a downgrade.
pub spec fn common_plan_on(day: Int, opening: Plan, requests: [Request]) -> Plan {
  latest = requests.last() else return opening
  held = common_plan_on(min(day, latest.day), opening, requests[..requests.size - 1])
  if day > latest.day and latest.plan.price >= held.price { latest.plan } else { held }
}

pub spec fn was_asked_for(plan: Plan, by_day: Int, requests: [Request]) -> Bool {
  any request in requests { request.plan == plan and request.day <= by_day }
}

// Returns the plan that the next month begins with. No change waits any longer than that, so it's
// the same under every policy.
pub fn closing_plan(opening: Plan, month: Month) -> Plan {
  month.requests.last()?.plan else opening
}

// Rewrites the rest of the month, which withdraws any change that was still waiting.
fn apply(edit plans: List<Plan>, request: Request, settings: Policy) {
  held = plans[request.day - 1]
  timing = if request.plan.price < held.price { settings.downgrades } else { settings.upgrades }
  for index in request.day - 1..plans.size {
    plans[index] = if has_started(timing, request.day, index + 1) { request.plan } else { held }
  }
}

fn has_started(timing: Timing, asked_on: Int, day: Int) -> Bool {
  match timing {
    :at_once => day >= asked_on
    :next_day => day > asked_on
    :next_month => false
  }
}
