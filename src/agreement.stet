// Tests each compatibility setting against the old function that it replaces.
import glue
import ./billing
import ./company { Company }
import ./edge_cases
import ./history { History, Usd }
import ./old_billing { OldBilling }
import ./policy { Policy }
import ./roster { Roster }

// This has all that's needed to reproduce the difference.
pub data Mismatch { company: Company, history: History, old_bills: List<Usd>, new_bills: List<Usd> }

// A real customer's history failed the check. This says only which old function differed, or that
// one raised an error.
pub type Withheld = mismatch(Company) | error

// Both old functions have been run on this history, and each billed what its setting does.
pub spec fn has_agreed_on(history: History) -> Bool {
  any OldBilling.alder(asked) returned old_bills {
    asked == history and are_billed(history, policy.alder, old_bills)
  }
    and any OldBilling.birch(asked) returned old_bills {
      asked == history and are_billed(history, policy.birch, old_bills)
    }
}

spec fn are_billed(history: History, settings: Policy, amounts: [Usd]) -> Bool {
  if billing.bills(history, settings) returns new_bills { new_bills == amounts }
}

spec fn has_agreed_for(roster: Roster, company: Company, index: Int) -> Bool {
  if roster.customer(company, index) returns customer { has_agreed_on(customer.history) }
}

// Each old function has been run this many times.
spec fn was_asked(times: Int) -> Bool {
  OldBilling.alder.calls.size == times and OldBilling.birch.calls.size == times
}

// Tries both settings on the edge cases and on both companies' customers, and fails at the first
// difference. Returns the number of histories that each setting was tried on.
pub fn check_all(roster: Roster) -> Int {
  claim if succeeds {
    every history in edge_cases.histories() { has_agreed_on(history) }
  }

  claim if succeeds {
    every company: Company {
      every index in 0..roster.count(company) { has_agreed_for(roster, company, index) }
    }
  }

  // The number that's reported is the number that Python was asked about.
  claim if succeeds { was_asked(result) }

  // A real customer's history is never handed back to be explained.
  claim if roster is :real(_) and fails Mismatch(mismatch) {
    edge_cases.histories().has(mismatch.history)
  }

  var tested = 0
  for edge_case in edge_cases.histories() {
    invariant was_asked(tested)

    check(edge_case)
    tested += 1
  }

  for done, company in Company.all {
    // Without this, the proof about every customer takes a long search.
    invariant every earlier in Company.all[..done] {
      every index in 0..roster.count(earlier) { has_agreed_for(roster, earlier, index) }
    }

    check_customers(company, roster)
    tested += roster.count(company)
  }

  tested
}

fn check_customers(company: Company, roster: Roster) {
  claim if succeeds {
    every index in 0..roster.count(company) { has_agreed_for(roster, company, index) }
  }

  claim if succeeds { was_asked(roster.count(company)) }
  claim if roster is :real(_) { succeeds or fails Withheld }

  for index in 0..roster.count(company) {
    history = roster.customer(company, index).history
    match roster {
      :made_up(_, _) => check(history)
      :real(_) => check_privately(history)
    }
  }
}

// A mismatch holds the history, and an error's message may quote it, so neither is passed on.
fn check_privately(history: History) {
  check(history) catch e {
    match e {
      Mismatch(mismatch) => fail Withheld.mismatch(mismatch.company)
      glue.LibraryError(_) => fail Withheld.error
    }
  }
}

fn check(history: History) {
  claim if succeeds { has_agreed_on(history) and was_asked(1) }

  expect_same(:alder, history, OldBilling.alder(history))
  expect_same(:birch, history, OldBilling.birch(history))
}

fn expect_same(company: Company, history: History, old_bills: [Usd]) {
  new_bills = billing.bills(history, company.settings)
  if new_bills != old_bills { fail Mismatch { company, history, old_bills, new_bills } }
}

pub fn Mismatch.explanation(self) -> Text {
  var lines: List<Text> = [
    "{@company.title}'s setting doesn't match its old function, for a customer who",
    "  started on {@history.first_plan} in {@history.months[0].period}",
  ]
  for month in @history.months {
    for request in month.requests {
      lines.push("  asked for {request.plan} on {month.date_of(request)}")
    }
  }

  lines.push("The old function billed {@old_bills}")
  lines.push("The new setting billed  {@new_bills}")
  lines.join("\n")
}

pub fn Withheld.explanation(self) -> Text {
  problem: Text = match self {
    :mismatch(company) => "{company.title}'s setting doesn't match its old function"
    :error => "an old function failed"
  }

  "{problem} on a history from the file, which is withheld"
}
