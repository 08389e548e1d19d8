// The report that compares both companies' customers.
import ../main { run_with, save_rows }
import ./expected { alder_rules, birch_rules, common_policy, matched_on }

with main

test "the report says how many histories agreed, and then compares both sides" {
  expect run_with("--customers 5") == 0
  expect Stdout.out.starts_with("""
    {matched_on("6,410")}

    {common_policy}

    Alder's customers in 2026
    """)
  expect Stdout.out.contains("\n\nBirch's customers in 2026\n")
}

test "five increases are listed by default" {
  expect run_with("--customers 50") == 0 and Stdout.out.utf8_lossy().count("\nalder-") == 5
}

test "--top says how many increases are listed" {
  expect run_with("--customers 50 --top 7") == 0 and Stdout.out.utf8_lossy().count("\nalder-") == 7
}

test "real customers are compared" {
  save_rows("""
    alder,C9,2026-04-16,Basic,10
    birch,C9,2026-06-11,Family,5.49
    alder,C10,2025-11-20,Pro,40.00
    alder,C9,2024-03-02,Basic,10.00
    alder,C9,2025-12-31,Pro,40
    alder,C10,2026-04-16,Basic,10.00
    alder,new,2026-09-21,Plus,30.00
    alder,steady,2026-01-01,Basic,10.00
    alder,steady,2027-01-01,Pro,40.00
    alder,later,2027-02-03,Pro,40.00
    birch,C9,2025-05-05,Solo,3.49
    birch,gone,2025-07-01,Duo,4.49
    birch,gone,2026-03-10,Cancelled,0
    birch,slip,2025-01-09,Solo,3.49
    birch,slip,2026-11-06,Max,11.99
    birch,slip,2026-11-06,Solo,3.49

    """)
  expect run_with("--histories export.csv") == 0
  expect Stdout.out == """
    {matched_on("6,407")}
    Rows: 16 read, 2 after 2026.

    {common_policy}

    Alder's customers in 2026
    {alder_rules}

    Paying more: 2 of 4, by $30.00 in all.
    Paying less: 1, by $1.00 in all.

    A customer who       More  Same  Less      Old      New   Change
    never changes price     0     1     0  $120.00  $120.00    $0.00
    upgrades                0     0     1  $100.00   $99.00   -$1.00
    downgrades              2     0     0  $450.00  $480.00  +$30.00
    Everyone                2     1     1  $670.00  $699.00  +$29.00

    Largest increases  Habit           Old      New   Change
    alder-C10          downgrades  $225.00  $240.00  +$15.00
    alder-C9           downgrades  $225.00  $240.00  +$15.00

    Birch's customers in 2026
    {birch_rules}

    Paying more: 0 of 3, by $0.00 in all.
    Paying less: 2, by $7.13 in all.

    A customer who           More  Same  Less      Old      New  Change
    upgrades                    0     0     1   $55.28   $55.15  -$0.13
    downgrades                  0     1     0   $13.47   $13.47   $0.00
    upgrades and downgrades     0     0     1   $48.88   $41.88  -$7.00
    Everyone                    0     1     2  $117.63  $110.50  -$7.13

    """
}

test "a file with no rows has no customers" {
  save_rows("")
  expect run_with("--histories export.csv") == 0
  expect Stdout.out.contains(" 6,400 histories.\nRows: 0 read, 0 after 2026.\n")
  expect Stdout.out.ends_with(
    "\n\nAlder has no customers in 2026.\n\nBirch has no customers in 2026.\n"
  )
}

test "the report shows an invisible mark in an id, so it isn't taken for another customer's" {
  save_rows("""
    alder,C17,2025-01-01,Basic,10
    alder,C17\u{200e},2025-01-01,Pro,40
    alder,C17\u{200e},2026-04-16,Basic,10
    alder,\u{200f}C18,2025-01-01,Pro,40
    alder,\u{200f}C18,2026-04-21,Basic,10
    alder,C\u{61c}19,2025-01-01,Pro,40
    alder,C\u{61c}19,2026-04-26,Basic,10

    """)
  expect run_with("--histories export.csv") == 0
  expect Stdout.out == """
    {matched_on("6,404")}
    Rows: 7 read, 0 after 2026.

    {common_policy}

    Alder's customers in 2026
    {alder_rules}

    Paying more: 3 of 4, by $30.00 in all.
    Paying less: 0, by $0.00 in all.

    A customer who       More  Same  Less      Old      New   Change
    never changes price     0     1     0  $120.00  $120.00    $0.00
    downgrades              3     0     0  $690.00  $720.00  +$30.00
    Everyone                3     1     0  $810.00  $840.00  +$30.00

    Largest increases  Habit           Old      New   Change
    alder-C17\u{fffd}         downgrades  $225.00  $240.00  +$15.00
    alder-\u{fffd}C18         downgrades  $230.00  $240.00  +$10.00
    alder-C\u{fffd}19         downgrades  $235.00  $240.00   +$5.00

    Birch has no customers in 2026.

    """
}
