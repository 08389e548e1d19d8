// Tests each compatibility setting against the old function that it replaces.
import ./billing
import ./company { Company }
import ./customers { Id }
import ./edge_cases
import ./history { History, Usd }
import ./old_billing { OldBilling }

// This has all that's needed to reproduce the difference.
pub data Mismatch { company: Company, history: History, old_bills: List<Usd>, new_bills: List<Usd> }

// Tries both settings on the edge cases and on both companies' customers, and fails at the first
// difference. Returns the number of histories that each setting was tried on.
pub fn check_all(seed: Int, customer_count: Int) -> Int {
  var tested = 0
  for edge_case in edge_cases.histories() {
    check(edge_case)
    tested += 1
  }

  for company in Company.all {
    for number in 1..=customer_count {
      check(customers.made_up(seed, Id { company, number }).history)
      tested += 1
    }
  }

  tested
}

fn check(history: History) {
  expect_same(:alder, history, OldBilling.alder(history))
  expect_same(:birch, history, OldBilling.birch(history))
}

fn expect_same(company: Company, history: History, old_bills: [Usd]) {
  new_bills = billing.bills(history, company.settings)
  if new_bills != old_bills { fail Mismatch { company, history, old_bills, new_bills } }
}

pub fn Mismatch.explanation(self) -> Text {
  var lines: List<Text> = [
    "{@company.title}'s setting doesn't match its old function, for a customer who",
    "  started on {@history.first_plan} in {@history.months[0].period}",
  ]
  for month in @history.months {
    for request in month.requests {
      lines.push("  asked for {request.plan} on {month.date_of(request)}")
    }
  }

  lines.push("The old function billed {@old_bills}")
  lines.push("The new setting billed  {@new_bills}")
  lines.join("\n")
}
