import ./customers { Id }
import ./history { Plan }
import ./made_up_customers
import ./model
import ./samples { april, exported, large, medium, small, two_months }

expect amounts(1234.50, 1234.51) == ["$1,234.50", "$1,234.51", "+$0.01"]
expect amounts(10, 2.50) == ["$10.00", "$2.50", "-$7.50"]
expect amounts(0, 0) == ["$0.00", "$0.00", "$0.00"]

fn paying(number: made_up_customers.Number, habit: Habit, before: Usd, after: Usd) -> Outcome {
  Outcome { id: Id { company: :birch, name: "{number}" }, habit, before, after }
}

test "a company's section shows who pays more, by habit and by name" {
  outcomes = [
    paying(1, :growing, 10, 10.25),
    paying(2, :steady, 20, 20),
    paying(3, :growing, 30, 27),
    paying(4, :shrinking, 40, 42),
  ]

  expect side(:birch, 2026, outcomes, 5) == """
    Birch's customers in 2026
    Old rules: real days, daily rates rounded down,
      upgrades at once, downgrades from the next month.

    Paying more: 2 of 4, by $2.25 in all.
    Paying less: 1, by $3.00 in all.

    A customer who      More  Same  Less      Old     New  Change
    never changes plan     0     1     0   $20.00  $20.00   $0.00
    upgrades               1     0     1   $40.00  $37.25  -$2.75
    downgrades             1     0     0   $40.00  $42.00  +$2.00
    Everyone               2     1     1  $100.00  $99.25  -$0.75

    Largest increases  Habit          Old     New  Change
    birch-4            downgrades  $40.00  $42.00  +$2.00
    birch-1            upgrades    $10.00  $10.25  +$0.25

    """
}

test "each habit's customers are in its own row" {
  habit = each(Habit.all)
  rows = by_habit([paying(1, habit, 10, 11)]).lines()
  expect rows.size == 3 and rows[1].starts_with(habit.description) and rows[1].ends_with("+$1.00")
}

test "there's no list of increases if nobody pays more" {
  expect not side(:birch, 2026, [paying(1, :steady, 20, 20)], 5).contains("Largest increases")
}

expect side(:birch, 2028, [], 5) == "Birch has no customers in 2028.\n"

test "a file's rows are counted under the histories" {
  roster = exported("alder,1,2027-01-01,Basic,10\n".repeat(1200) + "alder,1,2026-01-01,Basic,10")
  expect preamble(6401, roster) == """
    Both settings match their old Python functions to the cent on 6,401 histories.
    Rows: 1,201 read, 1,200 after 2026.

    """
}

test "repeats are counted at the end of the Rows line, unless they're from a later year" {
  roster = exported(
    ["2025-12-31", "2026-12-31", "2027-01-01"]
      .map(date => "alder,1,{date},Basic,10\n")
      .join("")
      .repeat(601)
  )
  expect preamble(6401, roster).ends_with("\nRows: 1,803 read, 601 after 2026, 1,200 repeated.\n")
}

test "the same name at another price has its own span" {
  plans = [small, small, Plan { name: "Small", price: 11 }, small]
  expect spans(Invoice { plans, total: 0 }) == "Small 1-2, Small 3, Small 4"
}

test "no name can send an escape to the terminal" {
  plan = Plan { name: "\u{1b}[2J", price: 30 }
  id = Id { company: :alder, name: plan.name }
  customer = Customer {
    id,
    habit: :both_ways,
    history: two_months(plan, april, [(9, small), (16, plan)]),
  }

  text = statement(customer, policy.common)
    + side(:alder, 2026, [Outcome.of(customer, policy.common)], 1)
  expect not text.contains("\u{1b}") and text.count("alder-\u{fffd}[2J") == 2
}

test "the report and a statement spell an id alike, and drop no character, whichever it has" {
  plane = each(0..17)
  var name = ""
  for code in plane * 0x10000..(plane + 1) * 0x10000 {
    if Char.of(u32(code)) is some(character) { name.push_char(character) }
  }

  id = Id { company: :alder, name }
  customer = Customer { id, habit: :shrinking, history: two_months(large, april, [(16, small)]) }

  (shown, _) = statement(customer, policy.common).cut_text(" downgrades, and starts on ")
  listed = side(:alder, 2026, [Outcome.of(customer, policy.common)], 1)
  expect shown.char_count() == "{id}".char_count()
  expect listed.contains("\n{shown}  downgrades  ")
}

test "a statement shows each month, and which plan each day was on" {
  history = two_months(medium, april, [(1, large), (16, small)])
  customer = Customer { id: Id { company: :alder, name: "3" }, habit: :borrowing, history }
  expect statement(customer, policy.common) == """
    alder-3 upgrades for a few days, and starts on Medium ($20.00).
    Old rules: thirty-day months, each credit and charge rounded,
      upgrades at once, downgrades at once.

    Month       Old     New   Change
    2026-04  $25.00  $39.33  +$14.33
    2026-05  $10.00  $10.00    $0.00
    Total    $35.00  $49.33  +$14.33

    2026-04-01 asks for Large ($40.00)
    2026-04-16 asks for Small ($10.00)
      old: Large 1-15, Small 16-30
      new: Medium 1, Large 2-30

    """
}

test "a statement's bills and plans are the model's, under any policy" (
  seed: Int,
  company: Company,
  number: made_up_customers.Number,
  proposed: Policy,
) {
  customer = made_up_customers.from_seed(seed, company, number)
  before = model.bills(customer.history, company.settings)
  after = model.bills(customer.history, proposed)
  lines = statement(customer, proposed).lines().map(line => line.words().list().join(" "))

  for index, month in customer.history.months {
    expect lines.has("{month.period} {amounts(before[index], after[index]).join(" ")}")
  }

  expect lines.has("Total {amounts(before.sum(), after.sum()).join(" ")}")

  var new_plans = List<Text>()
  for index, lived in model.months(customer.history, proposed) {
    if not customer.history.months[index].requests.is_empty() {
      new_plans.push("new: {spans(Invoice { plans: lived.plans, total: after[index] })}")
    }
  }

  expect lines.filter(line => line.starts_with("new: ")) == new_plans
}
