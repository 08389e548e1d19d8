import ./made_up_customers
import ./old_billing { OldBilling }
import ./policy { common }
import ./samples { april, large, small, two_months }

fn paying(number: made_up_customers.Number, before: Usd, after: Usd) -> Outcome {
  Outcome { id: Id { company: :alder, name: "{number}" }, habit: :growing, before, after }
}

fn sample_group() -> List<Outcome> {
  [paying(1, 10, 10.01), paying(2, 10, 10), paying(3, 10, 7), paying(4, 5, 7), paying(5, 8, 10)]
}

test "a downgrade costs an Alder customer more, and a Birch customer the same" {
  (company, before): (Company, Usd) = each((:alder, 35.00), (:birch, 50.00))
  id = Id { company, name: "1" }
  customer = Customer { id, habit: :shrinking, history: two_months(large, april, [(16, small)]) }
  expect Outcome.of(customer, common) == Outcome { id, habit: :shrinking, before, after: 50.00 }
}

test "each customer appears once, with what their own company's Python billed" {
  company = each(Company.all)
  group = outcomes(company, :made_up(7, 30), common)
  expect group.size == 30
  for index, outcome in group {
    expect outcome.id == Id { company, name: "{index + 1}" }
    history = made_up_customers.from_seed(7, company, index + 1).history
    old_bills = if company == :alder {
      OldBilling.alder(history)
    } else {
      OldBilling.birch(history)
    }

    expect outcome.before == old_bills.sum()
  }
}

expect Tally.of([]) == Tally {}

expect Tally.of(sample_group())
  == Tally { more: 3, same: 1, less: 1, before: 43, after: 44.01, extra: 4.01, saved: 3 }

test "the largest increases come first, and nobody else is listed" {
  expect largest_increases(sample_group(), 9).map(outcome => outcome.id.name) == ["4", "5", "1"]
  expect largest_increases(sample_group(), 1).map(outcome => outcome.id.name) == ["4"]
  expect largest_increases(sample_group(), 0).is_empty()
}

test "on each side, some pay more, some the same and some less" {
  tally = Tally.of(outcomes(each(Company.all), :made_up(1, 200), common))
  expect tally.more > 0 and tally.same > 0 and tally.less > 0
}
