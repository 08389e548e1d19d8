// What the command does when an old function goes wrong, or its output is lost.
import glue
import ../company { Company }
import ../edge_cases
import ../history { History, Usd }
import ../made_up_customers
import ../main { run_with, save_rows }
import ../old_billing { OldBilling }
import ../samples { exported }

with main

// Both old functions, except that one company's goes wrong on one history.
type Misbehaving { company: Company, history: History, fault: Fault }
type Fault = last_bill_a_cent_out | bills(List<Usd>) | raises(message: Text)

Misbehaving is OldBilling {
  fn alder(self, history: History) -> List<Usd> fails glue.LibraryError {
    @answer(:alder, history, OldBilling.alder(history))
  }

  fn birch(self, history: History) -> List<Usd> fails glue.LibraryError {
    @answer(:birch, history, OldBilling.birch(history))
  }
}

fn Misbehaving.answer(
  self,
  company: Company,
  history: History,
  take bills: List<Usd>,
) -> List<Usd> {
  if company != @company or history != @history { return bills }
  match @fault {
    :last_bill_a_cent_out => bills[bills.size - 1] += 0.01
    :bills(wrong) => bills = wrong
    :raises(message) => fail glue.LibraryError { message }
  }

  bills
}

test "a mismatch stops the command" {
  history = edge_cases.histories()[0]
  with OldBilling = Misbehaving { company: :birch, history, fault: :bills([0.01, 0.00]) } {
    expect run_with("") == 1 and Stdout.out == ""
  }

  expect Stderr.bytes.contains("Birch's setting doesn't match")
}

test "a cent of difference on either company's last customer stops the command" {
  (company, extra): (Company, Str) = each((:alder, ""), (:birch, "--show alder-1"))
  history = made_up_customers.from_seed(7, company, 4).history
  with OldBilling = Misbehaving { company: :birch, history, fault: :last_bill_a_cent_out } {
    expect run_with("--customers 4 --seed 7 {extra}") == 1 and Stdout.out == ""
  }

  expect Stderr.bytes.contains("Birch's setting doesn't match")
}

test "an exception in Python stops the command" {
  history = edge_cases.histories()[0]
  with OldBilling = Misbehaving { company: :alder, history, fault: :raises("division by zero") } {
    expect run_with("") == 1 and Stdout.out == ""
  }

  expect Stderr.bytes == "prorate: an old function failed: division by zero\n"
}

test "nothing about a real customer is printed if their check fails" {
  rows = "alder,1,2026-01-01,Basic,10\nbirch,2,2026-01-01,Secret,3.49\n"
  save_rows(rows)
  history = exported(rows).customer(:birch, 0).history
  (fault, options, problem): (Fault, Str, Str) = each(
    (:bills([0.01]), "", "Birch's setting doesn't match its old function"),
    (:bills([0.01]), "--csv", "Birch's setting doesn't match its old function"),
    (:raises("can't bill Secret ($3.49)"), "--show alder-1", "an old function failed"),
  )
  with OldBilling = Misbehaving { company: :birch, history, fault } {
    expect run_with("--histories export.csv {options}") == 1 and Stdout.out == ""
  }

  expect Stderr.bytes == "prorate: {problem} on a history from the file, which is withheld\n"
  expect Log.lines.is_empty()
}

test "lost output is reported" {
  Stdout.lost = true
  expect run_with("--customers 1") == 3
    and Log.lines.any(line => line.contains("the output is incomplete"))
}
