// What --show prints, and whom it refuses.
import ../main { run_with, save_rows }
import ./expected { alder_rules, birch_rules, common_policy, matched_on }

with main

test "--show prints one customer in place of the comparison" {
  expect run_with("--customers 5 --show birch-5") == 0
  expect Stdout.out.contains("\nbirch-5 ") and Stdout.out.contains("\n2026-12 ")
  expect not Stdout.out.contains("Paying more")
}

test "--show finds a made-up customer by their number, however it's written" {
  settings = "--days thirty --upgrades next-day --downgrades next-day --rounding each-line"
  expect run_with("--customers 5 --seed -3 {settings} --show birch-005") == 0
  expect Stdout.out == """
    {matched_on("6,410")}

    Trial policy: thirty-day months, each credit and charge rounded,
      upgrades from the next day, downgrades from the next day.

    birch-5 undoes an upgrade that day, and starts on Family ($5.49).
    {birch_rules}

    Month       Old     New  Change
    2026-01   $5.49   $5.49   $0.00
    2026-02   $5.49   $5.49   $0.00
    2026-03   $6.77   $5.49  -$1.28
    2026-04   $5.49   $5.49   $0.00
    2026-05   $5.49   $5.49   $0.00
    2026-06   $5.49   $5.49   $0.00
    2026-07   $5.49   $5.49   $0.00
    2026-08   $5.49   $5.49   $0.00
    2026-09   $6.12   $5.49  -$0.63
    2026-10   $5.49   $5.49   $0.00
    2026-11   $5.49   $5.49   $0.00
    2026-12   $5.49   $5.49   $0.00
    Total    $67.79  $65.88  -$1.91

    2026-03-16 asks for Studio ($7.99)
    2026-03-16 asks for Family ($5.49)
      old: Family 1-15, Studio 16-31
      new: Family 1-31

    2026-09-28 asks for Max ($11.99)
    2026-09-28 asks for Family ($5.49)
      old: Family 1-27, Max 28-30
      new: Family 1-30

    """
}

test "--show prints a real customer" {
  save_rows("""
    alder,AC-7,2026-10-21,Cancelled,0
    alder,AC-7,2026-06-16,Pro,36.00
    alder,AC-7,2026-02-15,Pro,30.00
    alder,AC-7,2026-08-05,Business,90.00
    birch,AC-7,2025-02-15,Solo,3.49
    alder,AC-7,2026-08-05,Pro,36.00

    """)
  expect run_with("--histories export.csv --show alder-AC-7") == 0
  expect Stdout.out == """
    {matched_on("6,402")}
    Rows: 6 read, 0 after 2026.

    {common_policy}

    alder-AC-7 upgrades and downgrades, and starts on No plan ($0.00).
    {alder_rules}

    Month        Old      New   Change
    2026-01    $0.00    $0.00    $0.00
    2026-02   $16.00   $13.93   -$2.07
    2026-03   $30.00   $30.00    $0.00
    2026-04   $30.00   $30.00    $0.00
    2026-05   $30.00   $30.00    $0.00
    2026-06   $33.00   $32.80   -$0.20
    2026-07   $36.00   $36.00    $0.00
    2026-08   $36.00   $36.00    $0.00
    2026-09   $36.00   $36.00    $0.00
    2026-10   $24.00   $36.00  +$12.00
    2026-11    $0.00    $0.00    $0.00
    2026-12    $0.00    $0.00    $0.00
    Total    $271.00  $280.73   +$9.73

    2026-02-15 asks for Pro ($30.00)
      old: No plan 1-14, Pro 15-28
      new: No plan 1-15, Pro 16-28

    2026-06-16 asks for Pro ($36.00)
      old: Pro 1-15, Pro 16-30
      new: Pro 1-16, Pro 17-30

    2026-08-05 asks for Business ($90.00)
    2026-08-05 asks for Pro ($36.00)
      old: Pro 1-31
      new: Pro 1-31

    2026-10-21 asks for Cancelled ($0.00)
      old: Pro 1-20, Cancelled 21-31
      new: Pro 1-31

    """
}

test "--show finds a real customer whose name is a number beyond --customers" {
  save_rows("""
    alder,5000,2025-06-01,No plan,0.00
    alder,5000,2026-01-01,Pro,40.00
    alder,5000,2026-01-01,Basic,10.00
    alder,5000,2026-04-30,Pro,40.00
    alder,5000,2026-05-01,Basic,10.00

    """)
  expect run_with("--histories export.csv --show alder-5000") == 0
  expect Stdout.out == """
    {matched_on("6,401")}
    Rows: 5 read, 0 after 2026.

    {common_policy}

    alder-5000 upgrades and downgrades, and starts on No plan ($0.00).
    {alder_rules}

    Month        Old      New   Change
    2026-01   $10.00    $9.68   -$0.32
    2026-02   $10.00   $10.00    $0.00
    2026-03   $10.00   $10.00    $0.00
    2026-04   $11.00   $10.00   -$1.00
    2026-05   $10.00   $40.00  +$30.00
    2026-06   $10.00   $10.00    $0.00
    2026-07   $10.00   $10.00    $0.00
    2026-08   $10.00   $10.00    $0.00
    2026-09   $10.00   $10.00    $0.00
    2026-10   $10.00   $10.00    $0.00
    2026-11   $10.00   $10.00    $0.00
    2026-12   $10.00   $10.00    $0.00
    Total    $121.00  $149.68  +$28.68

    2026-01-01 asks for Pro ($40.00)
    2026-01-01 asks for Basic ($10.00)
      old: Basic 1-31
      new: No plan 1, Basic 2-31

    2026-04-30 asks for Pro ($40.00)
      old: Basic 1-29, Pro 30
      new: Basic 1-30

    2026-05-01 asks for Basic ($10.00)
      old: Basic 1-31
      new: Pro 1-31

    """
}

test "--show refuses a customer who doesn't exist" {
  (id, problem) = each(
    ("birch-6", "names a customer beyond --customers"),
    ("cedar-1", "isn't valid"),
    ("alder-0", "isn't valid"),
    ("alder-x", "isn't valid"),
  )
  expect run_with("--customers 5 --show {id}") == 2 and Stdout.out == ""
  expect Log.lines == ["prorate: --show {problem} (see --help)"]
}

test "--show refuses a number beyond the default count of customers" {
  expect run_with("--show alder-1001") == 2 and Stdout.out == ""
  expect Log.lines == ["prorate: --show names a customer beyond --customers (see --help)"]
}

test "--show refuses somebody who isn't billed" {
  save_rows("alder,1,2026-03-01,Basic,29.00\nbirch,3,2029-01-01,Solo,3.49\n")
  id = each("birch-3", "birch-1", "alder-01", "alder-")
  expect run_with("--histories export.csv --show {id}") == 2 and Stdout.out == ""
  expect Stderr.bytes == "prorate: --show names somebody who isn't billed in 2026\n"
}
