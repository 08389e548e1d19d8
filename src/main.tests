// These run main with the real Python functions, unless a test sets an answer.
import system { FakeEnv, FakeLog, FakeStdout }
import unix { FakeStderr }
import ./history { History, Usd }
import ./old_billing { OldBilling }

with Env = FakeEnv.new(),
  Log = FakeLog.new(),
  Stderr = FakeStderr.new(),
  Stdout, Console = FakeStdout.new()

test "it says how many histories agreed, and then compares both sides" {
  Env.arguments = ["--customers", "5"]
  expect main() == 0
  expect Stdout.out.starts_with("""
    Both settings match their old Python functions to the cent on 6,410 histories.

    Common policy: real days, each bill rounded once,
      upgrades from the next day, downgrades from the next month.

    Alder's customers in 2026
    """)
  expect Stdout.out.contains("\n\nBirch's customers in 2026\n")
}

test "--show prints one customer in place of the comparison" {
  Env.arguments = ["--customers", "5", "--show", "birch-5"]
  expect main() == 0
  expect Stdout.out.contains("\nbirch-5 ") and Stdout.out.contains("\n2026-12 ")
  expect not Stdout.out.contains("Paying more")
}

test "--show refuses a customer who doesn't exist" {
  Env.arguments = ["--customers", "5", "--show", each("birch-6", "cedar-1")]
  expect main() == 2 and Stdout.out == ""
}

test "a mismatch stops the command" {
  OldBilling.birch.answer_next([0.01, 0.00])
  expect main() == 1 and Stdout.out == ""
  expect Stderr.bytes.contains("Birch's setting doesn't match")
}

type Broken {}

Broken is OldBilling {
  fn alder(self, _history: History) -> List<Usd> fails glue.LibraryError {
    fail glue.LibraryError { message: "division by zero" }
  }

  forward birch
}

test "an exception in Python stops the command" with OldBilling = Broken {} {
  expect main() == 1 and Stdout.out == ""
  expect Stderr.bytes == "prorate: an old function failed: division by zero\n"
}

test "a bad option is refused" {
  Env.arguments = each(["--customers", "0"], ["--seed", "x"], ["--top", "-1"], ["extra"])
  expect main() == 2 and Stdout.out == ""
}
