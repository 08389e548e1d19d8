// The options choose the policy and the seed, for the comparison, --show and --csv alike.
import ../company { Company }
import ../comparison
import ../main { run_with }
import ../model
import ../policy { Policy }
import ../report
import ../spreadsheet
import ./expected { matched_on }
import ../made_up_customers

with main

test "one changed setting makes a trial policy" {
  option =
    each("--days thirty", "--upgrades at-once", "--downgrades at-once", "--rounding each-line")
  expect run_with("--customers 1 {option}") == 0 and Stdout.out.contains("\nTrial policy: ")
}

test "a trial of one company's own rules changes nothing for its customers" {
  (company, settings) = each(
    ("Alder", "--days thirty --upgrades at-once --downgrades at-once --rounding each-line"),
    ("Birch", "--upgrades at-once --rounding daily-rate"),
  )
  expect run_with("--customers 50 {settings}") == 0 and Stdout.out.contains("\nTrial policy: ")

  // The totals are the paragraph after the company's heading.
  (_, some(section)) =
    Stdout.out.utf8_lossy().cut_text("{company}'s customers") else panic("no section")
  expect section.split_text("\n\n").get(1)
    == "Paying more: 0 of 50, by $0.00 in all.\nPaying less: 0, by $0.00 in all."
}

// Every setting of this policy differs from the common one's.
const trial = Policy {
  days: :thirty,
  upgrades: :next_month,
  downgrades: :next_day,
  rounding: :daily_rate,
}

const trial_options = "--customers 20 --seed 7 --days thirty --upgrades next-month --downgrades next-day --rounding daily-rate"

const trial_heading = """
  {matched_on("6,440")}

  Trial policy: thirty-day months, daily rates rounded down,
    upgrades from the next month, downgrades from the next day.

  """

test "the comparison is of the seed's customers, under the policy in its heading" {
  sections = Company.all.map(company => {
    outcomes = List.filled_by(20, index => {
      customer = made_up_customers.from_seed(7, company, index + 1)
      comparison.Outcome {
        id: customer.id,
        habit: customer.habit,
        before: model.bills(customer.history, company.settings).sum(),
        after: model.bills(customer.history, trial).sum(),
      }
    })

    report.side(company, 2026, outcomes, 1)
  })

  expect run_with("{trial_options} --top 1") == 0
    and Stdout.out == "{trial_heading}\n{sections.join("\n")}"
}

test "--show is of the seed's customer, under the policy in its heading" {
  statement = report.statement(made_up_customers.from_seed(7, :alder, 2), trial)

  expect statement != report.statement(made_up_customers.from_seed(1, :alder, 2), trial)
  expect statement != report.statement(made_up_customers.from_seed(7, :alder, 2), policy.common)
  expect run_with("{trial_options} --show alder-2") == 0
    and Stdout.out == "{trial_heading}\n{statement}"
}

test "--csv follows the seed and the policy, and ignores --top" {
  expect run_with("{trial_options} --top 1 --csv") == 0
  expect Stdout.out == spreadsheet.of(:made_up(7, 20), trial)
}
