// Proves that under the common policy, changes that are undone in time cost nothing.
import ./billing { invoice_for, wanted_after }
import ./history { History, Month, Plan, Request }
import ./policy { common }
import ./schedule { closing_plan, common_plan_on, daily_plans }

// A month that opens on `opening`, in two versions. In `taken`, any number of changes and then an
// undo come between the earlier and the later requests. In `plain`, they were never made.
pub spec data Detour {
  opening: Plan,
  earlier: List<Request>,
  changes: List<Request>,
  undo: Request,
  later: List<Request>,
  plain: Month,
  taken: Month,
}

// The versions differ only as described, and the undo asks for what was wanted before the changes.
pub spec fn is_valid(detour: Detour) -> Bool {
  detour.taken.period == detour.plain.period
    and detour.plain.requests == detour.earlier + detour.later
    and detour.taken.requests == detour.earlier + detour.changes + [detour.undo] + detour.later
    and detour.undo.plan == (detour.earlier.last()?.plan else detour.opening)
}

spec fn plan_without_changes(detour: Detour, day: Int) -> Plan {
  common_plan_on(day, detour.opening, detour.earlier)
}

spec fn plan_with_changes(detour: Detour, day: Int) -> Plan {
  common_plan_on(day, detour.opening, detour.earlier + detour.changes)
}

// The changes haven't altered any day's plan, up to and including the day of the undo.
pub spec fn has_had_no_effect(detour: Detour) -> Bool {
  every day in 1..detour.undo.day + 1 {
    plan_with_changes(detour, day) == plan_without_changes(detour, day)
  }
}

// The month has the same invoice as if none of those requests had been made, and the next month
// begins on the same plan.
pub proof fn undoing_costs_nothing(detour: Detour) {
  require is_valid(detour)
  require has_had_no_effect(detour)

  claim invoice_for(detour.opening, detour.taken, common)
    == invoice_for(detour.opening, detour.plain, common)
  claim closing_plan(detour.opening, detour.taken) == closing_plan(detour.opening, detour.plain)

  same_plan_every_day(detour)
}

// So every invoice in a history is the same, with or without the detour in month `at`.
pub proof fn undoing_changes_no_invoice(detour: Detour, plain: History, taken: History, at: Size) {
  require is_valid(detour)
  require has_had_no_effect(detour)
  require at < plain.months.size and plain.months[at] == detour.plain
  require detour.opening == wanted_after(plain.first_plan, plain.months[..at])
  require taken.first_plan == plain.first_plan
  require taken.months == plain.months.with_item_at(at, detour.taken)

  claim billing.invoices(taken, common) == billing.invoices(plain, common)

  same_plan_every_day(detour)
  prove every count in 0..plain.months.size {
    wanted_after(plain.first_plan, taken.months[..count])
      == wanted_after(plain.first_plan, plain.months[..count])
  }
}

// The next two say which changes that covers, by their days and prices alone. First, any changes
// at all that are made on the day of the undo.
pub proof fn same_day_changes_have_no_effect(detour: Detour) {
  require is_valid(detour)
  require every change in detour.changes { change.day == detour.undo.day }

  claim has_had_no_effect(detour)

  prove every day in 1..detour.undo.day + 1 {
    plan_with_changes(detour, day) == plan_without_changes(detour, day)
  } by {
    stays_on_plan(day, detour, detour.changes.size)
  }
}

// Second, any downgrades in the month, along with upgrades that are replaced on their own day. No
// upgrade may be waiting when they begin, since they'd hold it up.
pub proof fn waiting_changes_have_no_effect(detour: Detour) {
  require is_valid(detour)
  require no_change_starts(detour)
  require keeps_plan(detour.undo.plan, plan_in_force(detour))

  claim has_had_no_effect(detour)

  prove every day in 1..detour.undo.day + 1 {
    plan_with_changes(detour, day) == plan_without_changes(detour, day)
  } by {
    stays_on_plan(day, detour, detour.changes.size)
  }
}

// If they do hold up an upgrade, the customer has fewer days of it, and pays no more.
pub proof fn undoing_never_costs_more(detour: Detour) {
  require is_valid(detour)
  require no_change_starts(detour)

  claim invoice_for(detour.opening, detour.taken, common).total
    <= invoice_for(detour.opening, detour.plain, common).total
  claim closing_plan(detour.opening, detour.taken) == closing_plan(detour.opening, detour.plain)

  prove every day in 1..32 {
    common_plan_on(day, detour.opening, detour.taken.requests).price
      <= common_plan_on(day, detour.opening, detour.plain.requests).price
  } by {
    no_dearer_on(day, detour, detour.later)
  }

  taken = invoice_for(detour.opening, detour.taken, common)
  plain = invoice_for(detour.opening, detour.plain, common)
  no_dearer_in_all(taken.plans, plain.plans)
}

// Each change is replaced on its own day, or has nothing to start until the next month.
pub spec fn no_change_starts(detour: Detour) -> Bool {
  every index, change in detour.changes {
    day_of(detour, index + 1) == change.day or keeps_plan(change.plan, plan_in_force(detour))
  }
}

// Asking for the plan in force, or for a cheaper one, changes nothing this month.
pub spec fn keeps_plan(asked: Plan, held: Plan) -> Bool {
  asked == held or asked.price < held.price
}

// This is the plan on the day of the first change.
pub spec fn plan_in_force(detour: Detour) -> Plan {
  plan_without_changes(detour, day_of(detour, 0))
}

// The undo counts as one more change.
spec fn day_of(detour: Detour, index: Int) -> Int {
  (detour.changes.get(index) else detour.undo).day
}

// After the first `count` changes, the plan in force has stayed so until the next one.
proof fn stays_on_plan(day: Int, detour: Detour, count: Int) {
  require is_valid(detour) and no_change_starts(detour)
  require 0 <= count <= detour.changes.size and day <= day_of(detour, count)

  claim day_of(detour, 0) <= day_of(detour, count)
  claim common_plan_on(day, detour.opening, detour.earlier + detour.changes[..count])
    == plan_without_changes(detour, min(day, day_of(detour, 0)))

  if count > 0 {
    stays_on_plan(min(day, day_of(detour, count - 1)), detour, count - 1)
  }
}

proof fn same_plan_every_day(detour: Detour) {
  require is_valid(detour) and has_had_no_effect(detour)

  claim every day in 1..32 {
    common_plan_on(day, detour.opening, detour.taken.requests)
      == common_plan_on(day, detour.opening, detour.plain.requests)
  } by {
    same_plan_on(day, detour, detour.later)
  }
}

proof fn same_plan_on(day: Int, detour: Detour, later: [Request]) {
  require day >= 1
  require is_valid(detour) and has_had_no_effect(detour)

  claim common_plan_on(day, detour.opening, detour.earlier + detour.changes + [detour.undo] + later)
    == common_plan_on(day, detour.opening, detour.earlier + later)

  if later.last() is some(latest) {
    same_plan_on(min(day, latest.day), detour, later[..later.size - 1])
  }
}

proof fn no_dearer_on(day: Int, detour: Detour, later: [Request]) {
  require is_valid(detour) and no_change_starts(detour)

  claim common_plan_on(
    day,
    detour.opening,
    detour.earlier + detour.changes + [detour.undo] + later,
  ).price <= common_plan_on(day, detour.opening, detour.earlier + later).price

  if later.last() is some(latest) {
    no_dearer_on(min(day, latest.day), detour, later[..later.size - 1])
  } else {
    stays_on_plan(min(day, detour.undo.day), detour, detour.changes.size)
  }
}

proof fn no_dearer_in_all(some_plans: [Plan], others: [Plan]) {
  require some_plans.size == others.size
  require every index, plan in some_plans { plan.price <= others[index].price }

  claim some_plans.sum(plan => plan.price.units) <= others.sum(plan => plan.price.units)
}
