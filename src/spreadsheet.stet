// Lays out the comparison as CSV, with a row for each customer.
import csv
import ./company { Company }
import ./comparison { Outcome }
import ./customers { Customer }
import ./policy { Policy }
import ./roster { Roster }

pub fn of(roster: Roster, proposed: Policy) -> Text {
  // `for_people` would put a ' before some names, which would then no longer match the export.
  var writer = csv.Writer.for_programs(',', line_ending: :lf)
  writer.write_row(["company", "customer", "old", "new", "change", "worst_month", "worst_increase"])
  for company in Company.all {
    for index in 0..roster.count(company) {
      writer.write_row(row(roster.customer(company, index), proposed))
    }
  }

  writer.take_text()
}

fn row(customer: Customer, proposed: Policy) -> List<Text> {
  outcome = Outcome.of(customer, proposed)
  worst = comparison.worst_month(customer, proposed)
  [
    customer.id.company.name,
    customer.id.name,
    "{outcome.before}",
    "{outcome.after}",
    "{outcome.change()}",
    if worst is some(rise) { "{rise.period}" } else { "" },
    if worst is some(rise) { "{rise.increase}" } else { "" },
  ]
}
