import ./made_up_customers
import ./samples { april, exported, large, small, two_months }

// The four months have 15, 21, 28 and 36 pairs of days, and there are 64 choices of plans for each.
test "both settings agree with Python on the edge cases and the made-up customers" {
  expect check_all(:made_up(1, 50)) == 100 * 64 + 2 * 50
}

test "Python is asked about the edge cases, and then about each customer that the seed makes" {
  var expected = edge_cases.histories()
  for company in Company.all {
    for number in 1..=3 {
      expected.push(made_up_customers.from_seed(7, company, number).history)
    }
  }

  expect check_all(:made_up(7, 3)) == expected.size
  expect OldBilling.alder.calls.map(call => call.args.history) == expected
  expect OldBilling.birch.calls.map(call => call.args.history) == expected
}

test "one cent of difference, or a missing month, is a mismatch" {
  history = two_months(small, april, [(16, large)])
  wrong: List<Usd> = each([25.01, 40.00], [25.00, 39.99], [25.00])

  OldBilling.alder.answer_next(wrong)
  expect check(history) fails Mismatch { company: :alder, .. }

  OldBilling.birch.answer_next(wrong)
  expect check(history) fails Mismatch { company: :birch, .. }
}

test "a mismatch is explained in full" {
  history = two_months(small, april, [(6, large)])
  mismatch = Mismatch {
    company: :birch,
    history,
    old_bills: [35.01, 40.00],
    new_bills: [35.00, 40.00],
  }

  expect mismatch.explanation() == """
    Birch's setting doesn't match its old function, for a customer who
      started on Small ($10.00) in 2026-04
      asked for Large ($40.00) on 2026-04-06
    The old function billed [35.01, 40.00]
    The new setting billed  [35.00, 40.00]
    """
}

const three_customers = """
  birch,1,2026-03-09,Solo,3.49
  alder,2,2026-01-01,Pro,40
  alder,1,2025-01-01,Basic,10
  """

test "Python is asked about each real customer, after the edge cases" {
  roster = exported(three_customers)
  real = [roster.customer(:alder, 0), roster.customer(:alder, 1), roster.customer(:birch, 0)]
  expected = edge_cases.histories() + real.map(customer => customer.history)

  expect check_all(roster) == expected.size
  expect OldBilling.alder.calls.map(call => call.args.history) == expected
  expect OldBilling.birch.calls.map(call => call.args.history) == expected
}

test "a mismatch names the setting, and nothing of a real customer" {
  OldBilling.alder.answer_next([0.01])
  expect check_customers(:birch, exported(three_customers)) fails Withheld.mismatch(:alder)
}
