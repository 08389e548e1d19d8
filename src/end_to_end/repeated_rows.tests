// How the command skips and counts the rows that an export holds more than once.
import ../main { run_with, save_export, save_rows }
import ./expected { alder_rules, birch_rules, common_policy, matched_on, upgrade_in_april }

with main

const retried = """
  company,customer,date,plan,price,note
  alder,C9,2025-12-01,Pro,40,
  alder,C9,2026-04-16,Basic,10,web
  birch,C9,2025-05-05,Solo,3.49,
  alder,C9,2026-04-16,Basic,10.00,retry
  birch,C9,2026-06-11,Family,5.49,
  "alder","C9","2026-04-16","Basic","10.0",retry
  birch,C9,2025-05-05,Solo,3.49,
  birch,C9,2027-02-01,Solo,3.49,
  birch,C9,2027-02-01,Solo,3.49,

  """

test "repeats are skipped and counted, however they're written" {
  save_export(retried)
  expect run_with("--histories export.csv") == 0
  expect Stdout.out == """
    {matched_on("6,402")}
    Rows: 9 read, 2 after 2026, 3 repeated.

    {common_policy}

    Alder's customers in 2026
    {alder_rules}

    Paying more: 1 of 1, by $15.00 in all.
    Paying less: 0, by $0.00 in all.

    A customer who  More  Same  Less      Old      New   Change
    downgrades         1     0     0  $225.00  $240.00  +$15.00
    Everyone           1     0     0  $225.00  $240.00  +$15.00

    Largest increases  Habit           Old      New   Change
    alder-C9           downgrades  $225.00  $240.00  +$15.00

    Birch's customers in 2026
    {birch_rules}

    Paying more: 0 of 1, by $0.00 in all.
    Paying less: 1, by $0.13 in all.

    A customer who  More  Same  Less     Old     New  Change
    upgrades           0     0     1  $55.28  $55.15  -$0.13
    Everyone           0     0     1  $55.28  $55.15  -$0.13

    """
}

test "a later year's repeats are counted when that year is billed" {
  save_export(retried)
  expect run_with("--histories export.csv --year 2027") == 0
  expect Stdout.out == """
    {matched_on("6,402")}
    Rows: 9 read, 0 after 2027, 4 repeated.

    {common_policy}

    Alder's customers in 2027
    {alder_rules}

    Paying more: 0 of 1, by $0.00 in all.
    Paying less: 0, by $0.00 in all.

    A customer who       More  Same  Less      Old      New  Change
    never changes price     0     1     0  $120.00  $120.00   $0.00
    Everyone                0     1     0  $120.00  $120.00   $0.00

    Birch's customers in 2027
    {birch_rules}

    Paying more: 0 of 1, by $0.00 in all.
    Paying less: 0, by $0.00 in all.

    A customer who  More  Same  Less     Old     New  Change
    downgrades         0     1     0  $45.88  $45.88   $0.00
    Everyone           0     1     0  $45.88  $45.88   $0.00

    """
}

test "--csv skips repeats, and prints no count" {
  save_export(retried)
  expect run_with("--histories export.csv --csv") == 0
  expect Stdout.out == """
    company,customer,old,new,change,worst_month,worst_increase
    alder,C9,225.00,240.00,15.00,2026-04,15.00
    birch,C9,55.28,55.15,-0.13,,

    """
}

test "--show lists a repeated request once, and counts the whole file's repeats" {
  save_rows("""
    alder,C17,2026-04-16,Pro,40
    alder,C17,2025-11-20,Basic,10
    alder,C17,2026-09-21,Basic,10
    alder,C17,2026-04-16,Pro,40.00
    birch,7,2026-03-02,Solo,3.49
    birch,7,2026-03-02,Solo,3.49

    """)
  expect run_with("--histories export.csv --show alder-C17") == 0
  expect Stdout.out == """
    {matched_on("6,402")}
    Rows: 6 read, 0 after 2026, 2 repeated.

    {common_policy}

    alder-C17 upgrades and downgrades, and starts on Basic ($10.00).
    {alder_rules}

    Month        Old      New   Change
    2026-01   $10.00   $10.00    $0.00
    2026-02   $10.00   $10.00    $0.00
    2026-03   $10.00   $10.00    $0.00
    2026-04   $25.00   $24.00   -$1.00
    2026-05   $40.00   $40.00    $0.00
    2026-06   $40.00   $40.00    $0.00
    2026-07   $40.00   $40.00    $0.00
    2026-08   $40.00   $40.00    $0.00
    2026-09   $30.00   $40.00  +$10.00
    2026-10   $10.00   $10.00    $0.00
    2026-11   $10.00   $10.00    $0.00
    2026-12   $10.00   $10.00    $0.00
    Total    $275.00  $284.00   +$9.00

    2026-04-16 asks for Pro ($40.00)
      old: Basic 1-15, Pro 16-30
      new: Basic 1-16, Pro 17-30

    2026-09-21 asks for Basic ($10.00)
      old: Pro 1-20, Basic 21-30
      new: Pro 1-30

    """
}

test "rows that differ in any of the five columns aren't repeats" {
  save_rows("""
    alder,7,2025-06-01,Basic,10
    alder,7,2026-04-16,Pro,40
    birch,7,2026-04-16,Pro,40
    alder,007,2026-04-16,Pro,40
    alder,7,2026-04-17,Pro,40
    alder,7,2026-06-11,Plus,60
    alder,7,2026-06-11,plus,60
    alder,7,2026-09-21,Max,70
    alder,7,2026-09-21,Max,90

    """)
  expect run_with("--histories export.csv --show alder-7") == 0
  expect Stdout.out == """
    {matched_on("6,403")}
    Rows: 9 read, 0 after 2026.

    {common_policy}

    alder-7 upgrades, and starts on Basic ($10.00).
    {alder_rules}

    Month        Old      New  Change
    2026-01   $10.00   $10.00   $0.00
    2026-02   $10.00   $10.00   $0.00
    2026-03   $10.00   $10.00   $0.00
    2026-04   $25.00   $24.00  -$1.00
    2026-05   $40.00   $40.00   $0.00
    2026-06   $53.33   $52.67  -$0.66
    2026-07   $60.00   $60.00   $0.00
    2026-08   $60.00   $60.00   $0.00
    2026-09   $70.00   $69.00  -$1.00
    2026-10   $90.00   $90.00   $0.00
    2026-11   $90.00   $90.00   $0.00
    2026-12   $90.00   $90.00   $0.00
    Total    $608.33  $605.67  -$2.66

    2026-04-16 asks for Pro ($40.00)
    2026-04-17 asks for Pro ($40.00)
      old: Basic 1-15, Pro 16-30
      new: Basic 1-16, Pro 17-30

    2026-06-11 asks for Plus ($60.00)
    2026-06-11 asks for plus ($60.00)
      old: Pro 1-10, plus 11-30
      new: Pro 1-11, plus 12-30

    2026-09-21 asks for Max ($70.00)
    2026-09-21 asks for Max ($90.00)
      old: plus 1-20, Max 21-30
      new: plus 1-21, Max 22-30

    """
}

test "a repeat of the opening plan isn't a request" {
  save_rows("""
    birch,new,2026-01-01,Duo,4.49
    birch,new,2026-01-01,Duo,4.49

    """)
  expect run_with("--histories export.csv --show birch-new") == 0
  expect Stdout.out == """
    {matched_on("6,401")}
    Rows: 2 read, 0 after 2026, 1 repeated.

    {common_policy}

    birch-new never changes price, and starts on Duo ($4.49).
    {birch_rules}

    Month       Old     New  Change
    2026-01   $4.49   $4.49   $0.00
    2026-02   $4.49   $4.49   $0.00
    2026-03   $4.49   $4.49   $0.00
    2026-04   $4.49   $4.49   $0.00
    2026-05   $4.49   $4.49   $0.00
    2026-06   $4.49   $4.49   $0.00
    2026-07   $4.49   $4.49   $0.00
    2026-08   $4.49   $4.49   $0.00
    2026-09   $4.49   $4.49   $0.00
    2026-10   $4.49   $4.49   $0.00
    2026-11   $4.49   $4.49   $0.00
    2026-12   $4.49   $4.49   $0.00
    Total    $53.88  $53.88   $0.00

    """
}

test "a change that's undone by a repeat costs nothing, and the repeat is still counted" {
  save_rows("""
    alder,1,2025-01-01,Basic,10
    alder,1,2026-04-16,Pro,40
    alder,1,2026-04-16,Max,90
    alder,1,2026-04-16,Pro,40

    """)
  expect run_with("--histories export.csv --show alder-1") == 0
  expect Stdout.out.contains("\nRows: 4 read, 0 after 2026, 1 repeated.\n")
  expect Stdout.out.ends_with("""
    Total    $375.00  $374.00  -$1.00

    2026-04-16 asks for Pro ($40.00)
    2026-04-16 asks for Max ($90.00)
    2026-04-16 asks for Pro ($40.00)
      old: Basic 1-15, Pro 16-30
      new: Basic 1-16, Pro 17-30

    """)
}

test "a repeat that undoes a change of name puts the customer back on their plan" {
  save_rows("""
    alder,a,2025-01-01,Basic,10
    alder,a,2026-04-16,Pro,40
    alder,a,2026-04-16,Twin,40
    alder,a,2026-04-16,Pro,40

    """)
  expect run_with("--histories export.csv --show alder-a") == 0
  expect Stdout.out == """
    {matched_on("6,401")}
    Rows: 4 read, 0 after 2026, 1 repeated.
    {upgrade_in_april(2026)}
    2026-04-16 asks for Pro ($40.00)
    2026-04-16 asks for Twin ($40.00)
    2026-04-16 asks for Pro ($40.00)
      old: Basic 1-15, Pro 16-30
      new: Basic 1-16, Pro 17-30

    """
}

test "a repeat that undoes a change of name before the year gives the opening plan" {
  save_rows("""
    birch,b,2025-04-16,Duo,4.49
    birch,b,2025-04-16,Pair,4.49
    birch,b,2025-04-16,Duo,4.49
    birch,b,2025-04-16,Duo,4.49

    """)
  expect run_with("--histories export.csv --show birch-b") == 0
  expect Stdout.out.contains("\nRows: 4 read, 0 after 2026, 2 repeated.\n")
  expect Stdout.out.contains("\nbirch-b never changes price, and starts on Duo ($4.49).\n")
  expect Stdout.out.ends_with("\nTotal    $53.88  $53.88   $0.00\n")
}
