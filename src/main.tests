// These run main with the real Python functions, unless a test sets an answer.
import system { FakeEnv, FakeLog, FakeStdout }
import unix { FakeStderr }
import ./history { History, Usd }
import ./old_billing { OldBilling }

with Env = FakeEnv.new(),
  Log = FakeLog.new(),
  Stderr = FakeStderr.new(),
  Stdout, Console = FakeStdout.new()

test "it says how many histories agreed, and then compares both sides" {
  Env.arguments = ["--customers", "5"]
  expect main() == 0
  expect Stdout.out.starts_with("""
    Both settings match their old Python functions to the cent on 6,410 histories.

    Common policy: real days, each bill rounded once,
      upgrades from the next day, downgrades from the next month.

    Alder's customers in 2026
    """)
  expect Stdout.out.contains("\n\nBirch's customers in 2026\n")
}

test "a trial of one company's own rules changes nothing for its customers" {
  (company, settings) = each(
    ("Alder", "--days thirty --upgrades at-once --downgrades at-once --rounding each-line"),
    ("Birch", "--upgrades at-once --rounding daily-rate"),
  )
  for word in "--customers 50 {settings}".words() { Env.arguments.push(word) }
  expect main() == 0 and Stdout.out.contains("\nTrial policy: ")

  // The totals are the paragraph after the company's heading.
  (_, some(section)) =
    Stdout.out.utf8_lossy().cut_text("{company}'s customers") else panic("no section")
  expect section.split_text("\n\n").get(1)
    == "Paying more: 0 of 50, by $0.00 in all.\nPaying less: 0, by $0.00 in all."
}

test "--show prints one customer in place of the comparison" {
  Env.arguments = ["--customers", "5", "--show", "birch-5"]
  expect main() == 0
  expect Stdout.out.contains("\nbirch-5 ") and Stdout.out.contains("\n2026-12 ")
  expect not Stdout.out.contains("Paying more")
}

test "--show refuses a customer who doesn't exist" {
  Env.arguments = ["--customers", "5", "--show", each("birch-6", "cedar-1")]
  expect main() == 2 and Stdout.out == ""
}

test "a mismatch stops the command" {
  OldBilling.birch.answer_next([0.01, 0.00])
  expect main() == 1 and Stdout.out == ""
  expect Stderr.bytes.contains("Birch's setting doesn't match")
}

// Birch's old function, but a cent out in the last month of one history.
type WrongAbout { history: History }

WrongAbout is OldBilling {
  fn birch(self, history: History) -> List<Usd> fails glue.LibraryError {
    var bills = OldBilling.birch(history)
    if history == @history { bills[bills.size - 1] += 0.01 }
    bills
  }

  forward alder
}

test "a cent of difference on either company's last customer stops the command" {
  (company, extra): (Company, Str) = each((:alder, ""), (:birch, "--show alder-1"))
  history = customers.made_up(7, Id { company, number: 4 }).history
  for word in "--customers 4 --seed 7 {extra}".words() { Env.arguments.push(word) }
  with OldBilling = WrongAbout { history } { expect main() == 1 and Stdout.out == "" }
  expect Stderr.bytes.contains("Birch's setting doesn't match")
}

type Broken {}

Broken is OldBilling {
  fn alder(self, _history: History) -> List<Usd> fails glue.LibraryError {
    fail glue.LibraryError { message: "division by zero" }
  }

  forward birch
}

test "an exception in Python stops the command" with OldBilling = Broken {} {
  expect main() == 1 and Stdout.out == ""
  expect Stderr.bytes == "prorate: an old function failed: division by zero\n"
}

test "a bad option is refused" {
  Env.arguments = each(
    ["--customers", "0"],
    ["--customers", "{Int.max_value()}"],
    ["--seed", "x"],
    ["--top", "-1"],
    ["--days", "31"],
    ["extra"],
  )
  expect main() == 2 and Stdout.out == ""
}
