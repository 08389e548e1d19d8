// These run main with the real Python functions, unless a test sets an answer.
import system { FakeEnv, FakeLog, FakeStdout }
import unix { FakeStderr }
import ./history { History, Usd }
import ./model
import ./old_billing { OldBilling }

with Env = FakeEnv.new(),
  Log = FakeLog.new(),
  Stderr = FakeStderr.new(),
  Stdout, Console = FakeStdout.new()

test "it says how many histories agreed, and then compares both sides" {
  Env.arguments = ["--customers", "5"]
  expect main() == 0
  expect Stdout.out.starts_with("""
    Both settings match their old Python functions to the cent on 6,410 histories.

    Common policy: real days, each bill rounded once,
      upgrades from the next day, downgrades from the next month.

    Alder's customers in 2026
    """)
  expect Stdout.out.contains("\n\nBirch's customers in 2026\n")
}

test "a trial of one company's own rules changes nothing for its customers" {
  (company, settings) = each(
    ("Alder", "--days thirty --upgrades at-once --downgrades at-once --rounding each-line"),
    ("Birch", "--upgrades at-once --rounding daily-rate"),
  )
  for word in "--customers 50 {settings}".words() { Env.arguments.push(word) }
  expect main() == 0 and Stdout.out.contains("\nTrial policy: ")

  // The totals are the paragraph after the company's heading.
  (_, some(section)) =
    Stdout.out.utf8_lossy().cut_text("{company}'s customers") else panic("no section")
  expect section.split_text("\n\n").get(1)
    == "Paying more: 0 of 50, by $0.00 in all.\nPaying less: 0, by $0.00 in all."
}

// Every setting of this policy differs from the common one's.
const trial = Policy {
  days: :thirty,
  upgrades: :next_month,
  downgrades: :next_day,
  rounding: :daily_rate,
}

const trial_options = "--customers 20 --seed 7 --days thirty --upgrades next-month --downgrades next-day --rounding daily-rate"

const trial_heading = """
  Both settings match their old Python functions to the cent on 6,440 histories.

  Trial policy: thirty-day months, daily rates rounded down,
    upgrades from the next month, downgrades from the next day.

  """

test "the comparison is of the seed's customers, under the policy in its heading" {
  for word in "{trial_options} --top 1".words() { Env.arguments.push(word) }
  sections = Company.all.map(company => {
    outcomes = List.filled_by(20, index => {
      customer = customers.made_up(7, company, index + 1)
      comparison.Outcome {
        id: customer.id,
        habit: customer.habit,
        before: model.bills(customer.history, company.settings).sum(),
        after: model.bills(customer.history, trial).sum(),
      }
    })

    report.side(company, 2026, outcomes, 1)
  })

  expect main() == 0 and Stdout.out == "{trial_heading}\n{sections.join("\n")}"
}

test "--top says how many increases are listed" {
  Env.arguments = ["--customers", "50", "--top", "7"]
  expect main() == 0 and Stdout.out.utf8_lossy().count("\nalder-") == 7
}

test "five increases are listed by default" {
  Env.arguments = ["--customers", "50"]
  expect main() == 0 and Stdout.out.utf8_lossy().count("\nalder-") == 5
}

test "--show is of the seed's customer, under the policy in its heading" {
  for word in "{trial_options} --show alder-2".words() { Env.arguments.push(word) }
  statement = report.statement(customers.made_up(7, :alder, 2), trial)

  expect statement != report.statement(customers.made_up(1, :alder, 2), trial)
  expect statement != report.statement(customers.made_up(7, :alder, 2), policy.common)
  expect main() == 0 and Stdout.out == "{trial_heading}\n{statement}"
}

test "one changed setting makes a trial policy" {
  option =
    each("--days thirty", "--upgrades at-once", "--downgrades at-once", "--rounding each-line")
  for word in "--customers 1 {option}".words() { Env.arguments.push(word) }
  expect main() == 0 and Stdout.out.contains("\nTrial policy: ")
}

test "--show prints one customer in place of the comparison" {
  Env.arguments = ["--customers", "5", "--show", "birch-5"]
  expect main() == 0
  expect Stdout.out.contains("\nbirch-5 ") and Stdout.out.contains("\n2026-12 ")
  expect not Stdout.out.contains("Paying more")
}

test "--show refuses a customer who doesn't exist" {
  (id, problem) = each(
    ("birch-6", "names a customer beyond --customers"),
    ("cedar-1", "isn't valid"),
    ("alder-0", "isn't valid"),
    ("alder-x", "isn't valid"),
  )
  Env.arguments = ["--customers", "5", "--show", id]
  expect main() == 2 and Stdout.out == ""
  expect Log.lines == ["prorate: --show {problem} (see --help)"]
}

test "a mismatch stops the command" {
  OldBilling.birch.answer_next([0.01, 0.00])
  expect main() == 1 and Stdout.out == ""
  expect Stderr.bytes.contains("Birch's setting doesn't match")
}

// Birch's old function, but a cent out in the last month of one history.
type WrongAbout { history: History }

WrongAbout is OldBilling {
  fn birch(self, history: History) -> List<Usd> fails glue.LibraryError {
    var bills = OldBilling.birch(history)
    if history == @history { bills[bills.size - 1] += 0.01 }
    bills
  }

  forward alder
}

test "a cent of difference on either company's last customer stops the command" {
  (company, extra): (Company, Str) = each((:alder, ""), (:birch, "--show alder-1"))
  history = customers.made_up(7, company, 4).history
  for word in "--customers 4 --seed 7 {extra}".words() { Env.arguments.push(word) }
  with OldBilling = WrongAbout { history } { expect main() == 1 and Stdout.out == "" }
  expect Stderr.bytes.contains("Birch's setting doesn't match")
}

type Broken {}

Broken is OldBilling {
  fn alder(self, _history: History) -> List<Usd> fails glue.LibraryError {
    fail glue.LibraryError { message: "division by zero" }
  }

  forward birch
}

test "an exception in Python stops the command" with OldBilling = Broken {} {
  expect main() == 1 and Stdout.out == ""
  expect Stderr.bytes == "prorate: an old function failed: division by zero\n"
}

test "lost output is reported" {
  Env.arguments = ["--customers", "1"]
  Stdout.lost = true
  expect main() == 3 and Log.lines.any(line => line.contains("the output is incomplete"))
}

test "a bad option is refused" {
  Env.arguments = each(
    ["--customers", "0"],
    ["--customers", "{Int.max_value()}"],
    ["--seed", "x"],
    ["--top", "-1"],
    ["--days", "31"],
    ["extra"],
  )
  expect main() == 2 and Stdout.out == ""
}

test "a negative --customers is told the real minimum" {
  Env.arguments = ["--customers", "-1"]
  expect main() == 2
  expect Log.lines == ["prorate: --customers must be at least 1, and not too large (see --help)"]
}

fn help_text() -> Text {
  _ = cli.parse<Options>("prorate", ["--help"]) catch e {
    return e.help.map(line => "{line}").join("\n")
  }

  panic("--help stops the parse")
}

test "each minimum that --help gives is the least that its option accepts" {
  var minimums = List<(Text, Int)>()
  for line in help_text().lines() {
    for rest in line.split_text("(at least ").list()[1..] {
      least = rest.cut(')').0.to_int() else panic("a minimum is a number")
      minimums.push((line.trim().cut(' ').0, least))
    }
  }

  expect not minimums.is_empty()
  for (option, least) in minimums {
    _ = cli.parse<Options>("prorate", [option, "{least}"])
    expect cli.parse<Options>("prorate", [option, "{least - 1}"]) fails cli.Error { .. }
  }
}
