// Proves that under the common policy, a change that's undone before it takes effect costs nothing.
import ./billing { invoice_for }
import ./history { Month, Plan, Request }
import ./policy { common }
import ./schedule { closing_plan, common_plan_on, daily_plans }

// Says whether `undo` withdraws `change` before it has made a difference to any day. That's so for
// any change that's undone on the same day. A downgrade can be undone until the month ends, unless
// it replaced an upgrade, which would have started by then.
pub spec fn is_undone_in_time(
  opening: Plan,
  earlier: [Request],
  change: Request,
  undo: Request,
) -> Bool {
  wanted = earlier.last()?.plan else opening
  held = common_plan_on(change.day, opening, earlier)
  is_postponed = change.plan.price < held.price and (wanted == held or wanted.price < held.price)
  undo.plan == wanted and (undo.day == change.day or is_postponed)
}

// The month has the same invoice as if neither request had been made, and the next month begins on
// the same plan.
pub proof fn undoing_costs_nothing(
  opening: Plan,
  plain: Month,
  detour: Month,
  at: Size,
  change: Request,
  undo: Request,
) {
  require at <= plain.requests.size
  require detour.period == plain.period
  require detour.requests == plain.requests[..at] + [change, undo] + plain.requests[at..]
  require is_undone_in_time(opening, plain.requests[..at], change, undo)

  claim invoice_for(opening, detour, common) == invoice_for(opening, plain, common)
  claim closing_plan(opening, detour) == closing_plan(opening, plain)

  prove every day in 1..32 {
    common_plan_on(day, opening, detour.requests) == common_plan_on(day, opening, plain.requests)
  } by {
    same_plan_on(day, opening, plain.requests[..at], change, undo, plain.requests[at..])
  }

  prove daily_plans(opening, detour, common) == daily_plans(opening, plain, common)
}

proof fn same_plan_on(
  day: Int,
  opening: Plan,
  earlier: [Request],
  change: Request,
  undo: Request,
  later: [Request],
) {
  require is_undone_in_time(opening, earlier, change, undo)
  require change.day <= undo.day
  require if earlier.last() is some(previous) { previous.day <= change.day }

  claim common_plan_on(day, opening, earlier + [change, undo] + later)
    == common_plan_on(day, opening, earlier + later)

  if later.last() is some(latest) {
    same_plan_on(min(day, latest.day), opening, earlier, change, undo, later[..later.size - 1])
  }
}
