// Tests each compatibility setting against the old function that it replaces.
import ./billing
import ./company { Company }
import ./customers { Number }
import ./edge_cases
import ./history { History, Usd }
import ./old_billing { OldBilling }
import ./policy { Policy }

// This has all that's needed to reproduce the difference.
pub data Mismatch { company: Company, history: History, old_bills: List<Usd>, new_bills: List<Usd> }

// Both old functions have been run on this history, and each billed what its setting does.
pub spec fn has_agreed_on(history: History) -> Bool {
  any OldBilling.alder(asked) returned old_bills {
    asked == history and are_billed(history, policy.alder, old_bills)
  }
    and any OldBilling.birch(asked) returned old_bills {
      asked == history and are_billed(history, policy.birch, old_bills)
    }
}

spec fn are_billed(history: History, settings: Policy, amounts: [Usd]) -> Bool {
  if billing.bills(history, settings) returns new_bills { new_bills == amounts }
}

spec fn has_agreed_for(seed: Int, company: Company, number: Number) -> Bool {
  if customers.made_up(seed, company, number) returns customer { has_agreed_on(customer.history) }
}

// Each old function has been run this many times.
spec fn was_asked(times: Int) -> Bool {
  OldBilling.alder.calls.size == times and OldBilling.birch.calls.size == times
}

// Tries both settings on the edge cases and on both companies' customers, and fails at the first
// difference. Returns the number of histories that each setting was tried on.
pub fn check_all(seed: Int, customer_count: Size) -> Int {
  claim if succeeds {
    every history in edge_cases.histories() { has_agreed_on(history) }
  }

  claim if succeeds {
    every company: Company {
      every index in 0..customer_count { has_agreed_for(seed, company, index + 1) }
    }
  }

  // The number that's reported is the number that Python was asked about.
  claim if succeeds { was_asked(result) }

  var tested = 0
  for edge_case in edge_cases.histories() {
    invariant was_asked(tested)

    check(edge_case)
    tested += 1
  }

  for done, company in Company.all {
    invariant every earlier in Company.all[..done] {
      every index in 0..customer_count { has_agreed_for(seed, earlier, index + 1) }
    }

    check_customers(company, seed, customer_count)
    tested += customer_count
  }

  tested
}

fn check_customers(company: Company, seed: Int, customer_count: Size) {
  claim if succeeds {
    every index in 0..customer_count { has_agreed_for(seed, company, index + 1) }
  }

  claim if succeeds { was_asked(customer_count) }

  for index in 0..customer_count { check(customers.made_up(seed, company, index + 1).history) }
}

fn check(history: History) {
  claim if succeeds { has_agreed_on(history) and was_asked(1) }

  expect_same(:alder, history, OldBilling.alder(history))
  expect_same(:birch, history, OldBilling.birch(history))
}

fn expect_same(company: Company, history: History, old_bills: [Usd]) {
  new_bills = billing.bills(history, company.settings)
  if new_bills != old_bills { fail Mismatch { company, history, old_bills, new_bills } }
}

pub fn Mismatch.explanation(self) -> Text {
  var lines: List<Text> = [
    "{@company.title}'s setting doesn't match its old function, for a customer who",
    "  started on {@history.first_plan} in {@history.months[0].period}",
  ]
  for month in @history.months {
    for request in month.requests {
      lines.push("  asked for {request.plan} on {month.date_of(request)}")
    }
  }

  lines.push("The old function billed {@old_bills}")
  lines.push("The new setting billed  {@new_bills}")
  lines.join("\n")
}
