import time
import ./history { days_in }
import ./samples { Sketch, PlanIndex }

// Undoing a downgrade that replaced an upgrade may save the customer some days of the dearer plan,
// but it mustn't cost them anything.
test "no downgrade that's undone within its month raises the bill" (
  sketch: Sketch,
  index: PlanIndex,
  position: u8,
  day: time.Day,
) {
  opening = sketch.plan(0)
  plain = sketch.history().months[0]
  if plain.requests.is_empty() { return }

  // The downgrade comes on the same day as the request before it.
  at = Int(position) % plain.requests.size + 1
  previous = plain.requests[at - 1]
  change = Request { day: previous.day, plan: sketch.plan(index) }
  if change.plan.price >= daily_plans(opening, plain, common)[change.day - 1].price { return }

  latest_day = plain.requests.get(at)?.day else days_in(plain.period)
  undo = Request { day: day.clamp(change.day, latest_day), plan: previous.plan }
  detour = Month { ..plain, requests: plain.requests[..at] + [change, undo] + plain.requests[at..] }

  expect invoice_for(opening, detour, common).total <= invoice_for(opening, plain, common).total
  expect closing_plan(opening, detour) == closing_plan(opening, plain)
}
