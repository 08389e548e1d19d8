// Lays out the comparison as text.
import printf
import time
import unicode
import ./billing { Invoice }
import ./company { Company }
import ./comparison { Outcome, Tally }
import ./customers { Customer, Habit }
import ./history { Month, Usd }
import ./policy { Policy }
import ./roster { Roster }

// Says how many histories were tested, and how many rows a file had.
pub fn preamble(tested: Int, roster: Roster) -> Text {
  var text = "Both settings match their old Python functions to the cent on {tested.with_commas()} histories.\n"
  if roster is :real(billed) {
    text.add(
      "Rows: {billed.rows_read.with_commas()} read, {billed.rows_later.with_commas()} after {billed.year}"
    )
    if billed.rows_repeated > 0 { text.add(", {billed.rows_repeated.with_commas()} repeated") }
    text.add(".\n")
  }

  text
}

// Returns one company's section. It lists up to `top` of the customers who pay more.
pub fn side(company: Company, year: time.Year, outcomes: [Outcome], top: Size) -> Text {
  claim before comparison.largest_increases(group, limit) { group == outcomes and limit == top }

  if outcomes.is_empty() { return "{company.title} has no customers in {year}.\n" }

  all = Tally.of(outcomes)
  var text = "{company.title}'s customers in {year}\n{rules("Old rules", company.settings)}\n"
  text.add(
    "Paying more: {all.more.with_commas()} of {outcomes.size.with_commas()}, by {dollars(all.extra)} in all.\n"
  )
  text.add("Paying less: {all.less.with_commas()}, by {dollars(all.saved)} in all.\n\n")
  text.add(by_habit(outcomes))

  increases = comparison.largest_increases(outcomes, top)
  if not increases.is_empty() { text.add("\n{by_customer(increases)}") }
  text
}

pub fn rules(title: Str, settings: Policy) -> Text {
  """
    {title}: {settings.days.description}, {settings.rounding.description},
      upgrades {settings.upgrades.description}, downgrades {settings.downgrades.description}.

    """
}

fn by_habit(outcomes: [Outcome]) -> Text {
  var rows: List<List<Text>> = [["A customer who", "More", "Same", "Less", "Old", "New", "Change"]]
  for habit in Habit.all {
    group = outcomes.filter(outcome => outcome.habit == habit)
    if not group.is_empty() { rows.push(tally_row(habit.description, Tally.of(group))) }
  }

  rows.push(tally_row("Everyone", Tally.of(outcomes)))
  unicode.format_table(rows, [:left, :right, :right, :right, :right, :right, :right])
}

fn tally_row(title: Str, tally: Tally) -> List<Text> {
  counts = [tally.more, tally.same, tally.less].map(count => count.with_commas())
  [title] + counts + amounts(tally.before, tally.after)
}

fn by_customer(outcomes: [Outcome]) -> Text {
  var rows: List<List<Text>> = [["Largest increases", "Habit", "Old", "New", "Change"]]
  for outcome in outcomes {
    id = printable("{outcome.id}")
    rows.push([id, outcome.habit.description] + amounts(outcome.before, outcome.after))
  }

  unicode.format_table(rows, [:left, :left, :right, :right, :right])
}

// Returns one customer's bills, and then the working for each month that has a request.
pub fn statement(customer: Customer, proposed: Policy) -> Text {
  claim before Outcome.of(billed, _) { billed == customer }

  settings = customer.id.company.settings
  old_invoices = billing.invoices(customer.history, settings)
  new_invoices = billing.invoices(customer.history, proposed)

  var rows: List<List<Text>> = [["Month", "Old", "New", "Change"]], details = ""
  for index, month in customer.history.months {
    before = old_invoices[index]
    after = new_invoices[index]
    rows.push(["{month.period}"] + amounts(before.total, after.total))
    if not month.requests.is_empty() { details.add("\n{working(month, before, after)}") }
  }

  outcome = Outcome.of(customer, proposed)
  rows.push(["Total"] + amounts(outcome.before, outcome.after))
  heading =
    "{customer.id} {customer.habit.description}, and starts on {customer.history.first_plan}."
  totals = unicode.format_table(rows, [:left, :right, :right, :right])
  "{printable(heading)}\n{rules("Old rules", settings)}\n{totals}{details}"
}

fn working(month: Month, before: Invoice, after: Invoice) -> Text {
  var text = ""
  for request in month.requests {
    text.add("{month.date_of(request)} asks for {printable("{request.plan}")}\n")
  }

  text + "  old: {spans(before)}\n  new: {spans(after)}\n"
}

// Says which plan is in force on which days, as in "Solo 1-12, Duo 13-31".
fn spans(invoice: Invoice) -> Text {
  var parts = List<Text>(), last = 0
  for run in invoice.plans.chunks_by(plan => plan) {
    first = last + 1
    last += run.size
    parts.push(if first == last { "{run[0].name} {first}" } else { "{run[0].name} {first}-{last}" })
  }

  printable(parts.join(", "))
}

// A name from an export mustn't act on the terminal. One in a table needs this too, since
// `format_table` drops invisible direction marks, which could leave another customer's id.
fn printable(line: Str) -> Text { printf.replace_control_chars(line) }

// Returns the cells for the columns Old, New and Change.
fn amounts(before: Usd, after: Usd) -> List<Text> {
  sign = if after > before { "+" } else if after < before { "-" } else { "" }
  [dollars(before), dollars(after), "{sign}{dollars((after - before).abs())}"]
}

fn dollars(amount: Usd) -> Text { "${amount.text().with_commas()}" }
