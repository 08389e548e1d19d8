// The report that compares both companies' customers.
import ../main { run_with, save_rows }
import ./expected { alder_rules, birch_rules, common_policy, matched_on }

with main

test "the report says how many histories agreed, and then compares both sides" {
  expect run_with("--customers 5") == 0
  expect Stdout.out.starts_with("""
    {matched_on("6,410")}

    {common_policy}

    Alder's customers in 2026
    """)
  expect Stdout.out.contains("\n\nBirch's customers in 2026\n")
}

test "made-up customers are compared, habit by habit" {
  expect run_with("--customers 25 --seed 7 --top 2") == 0
  expect Stdout.out == """
    {matched_on("6,450")}

    {common_policy}

    Alder's customers in 2026
    {alder_rules}

    Paying more: 11 of 25, by $98.44 in all.
    Paying less: 4, by $2.52 in all.

    A customer who              More  Same  Less         Old         New   Change
    never changes plan             0     7     0   $3,756.00   $3,756.00    $0.00
    upgrades                       0     0     3   $1,588.84   $1,586.35   -$2.49
    downgrades                     3     0     0     $687.01     $744.00  +$56.99
    upgrades for a few days        2     0     0     $820.32     $849.99  +$29.67
    undoes an upgrade that day     0     3     0     $984.00     $984.00    $0.00
    undoes a downgrade later       4     0     0     $904.53     $912.00   +$7.47
    changes at a month's end       2     0     1   $1,486.66   $1,490.94   +$4.28
    Everyone                      11    10     4  $10,227.36  $10,323.28  +$95.92

    Largest increases  Habit           Old      New   Change
    alder-12           downgrades  $192.83  $223.00  +$30.17
    alder-6            downgrades  $344.84  $368.00  +$23.16

    Birch's customers in 2026
    {birch_rules}

    Paying more: 1 of 25, by $0.04 in all.
    Paying less: 11, by $10.24 in all.

    A customer who              More  Same  Less        Old        New   Change
    never changes plan             0     5     0    $353.40    $353.40    $0.00
    upgrades                       1     0     6    $656.23    $655.31   -$0.92
    downgrades                     0     6     0    $250.78    $250.78    $0.00
    undoes an upgrade that day     0     0     3    $266.50    $257.64   -$8.86
    undoes a downgrade later       0     2     0    $131.76    $131.76    $0.00
    changes at a month's end       0     0     2    $223.39    $222.97   -$0.42
    Everyone                       1    13    11  $1,882.06  $1,871.86  -$10.20

    Largest increases  Habit        Old     New  Change
    birch-9            upgrades  $59.23  $59.27  +$0.04

    """
}

test "five increases are listed by default" {
  expect run_with("--customers 50") == 0 and Stdout.out.utf8_lossy().count("\nalder-") == 5
}

test "--top says how many increases are listed" {
  expect run_with("--customers 50 --top 7") == 0 and Stdout.out.utf8_lossy().count("\nalder-") == 7
}

test "real customers are compared" {
  save_rows("""
    alder,C9,2026-04-16,Basic,10
    birch,C9,2026-06-11,Family,5.49
    alder,C10,2025-11-20,Pro,40.00
    alder,C9,2024-03-02,Basic,10.00
    alder,C9,2025-12-31,Pro,40
    alder,C10,2026-04-16,Basic,10.00
    alder,new,2026-09-21,Plus,30.00
    alder,steady,2026-01-01,Basic,10.00
    alder,steady,2027-01-01,Pro,40.00
    alder,later,2027-02-03,Pro,40.00
    birch,C9,2025-05-05,Solo,3.49
    birch,gone,2025-07-01,Duo,4.49
    birch,gone,2026-03-10,Cancelled,0
    birch,slip,2025-01-09,Solo,3.49
    birch,slip,2026-11-06,Max,11.99
    birch,slip,2026-11-06,Solo,3.49

    """)
  expect run_with("--histories export.csv") == 0
  expect Stdout.out == """
    {matched_on("6,407")}
    Rows: 16 read, 2 after 2026.

    {common_policy}

    Alder's customers in 2026
    {alder_rules}

    Paying more: 2 of 4, by $30.00 in all.
    Paying less: 1, by $1.00 in all.

    A customer who       More  Same  Less      Old      New   Change
    never changes price     0     1     0  $120.00  $120.00    $0.00
    upgrades                0     0     1  $100.00   $99.00   -$1.00
    downgrades              2     0     0  $450.00  $480.00  +$30.00
    Everyone                2     1     1  $670.00  $699.00  +$29.00

    Largest increases  Habit           Old      New   Change
    alder-C10          downgrades  $225.00  $240.00  +$15.00
    alder-C9           downgrades  $225.00  $240.00  +$15.00

    Birch's customers in 2026
    {birch_rules}

    Paying more: 0 of 3, by $0.00 in all.
    Paying less: 2, by $7.13 in all.

    A customer who           More  Same  Less      Old      New  Change
    upgrades                    0     0     1   $55.28   $55.15  -$0.13
    downgrades                  0     1     0   $13.47   $13.47   $0.00
    upgrades and downgrades     0     0     1   $48.88   $41.88  -$7.00
    Everyone                    0     1     2  $117.63  $110.50  -$7.13

    """
}

test "a real customer's habit is one of four, and --top 0 lists nobody" {
  save_rows("""
    alder,both,2025-03-01,Plus,20.00
    alder,both,2026-04-11,Pro,40.00
    alder,both,2026-04-21,Basic,10.00
    alder,down,2025-03-01,Pro,40.00
    alder,down,2026-01-31,Basic,10.00
    alder,up,2025-03-01,Basic,10.00
    alder,up,2026-02-28,Pro,40.00
    alder,same,2025-03-01,Pro,40.00
    alder,same,2026-06-09,Twin,40.00
    birch,left,2024-03-01,Solo,3.49
    birch,left,2025-08-01,No plan,0.00

    """)
  expect run_with("--histories export.csv --days thirty --top 0") == 0
  expect Stdout.out == """
    {matched_on("6,405")}
    Rows: 11 read, 0 after 2026.

    Trial policy: thirty-day months, each bill rounded once,
      upgrades from the next day, downgrades from the next month.

    Alder's customers in 2026
    {alder_rules}

    Paying more: 2 of 4, by $10.33 in all.
    Paying less: 1, by $3.00 in all.

    A customer who           More  Same  Less        Old        New  Change
    never changes price         0     1     0    $480.00    $480.00   $0.00
    upgrades                    0     0     1    $423.00    $420.00  -$3.00
    downgrades                  1     0     0    $149.00    $150.00  +$1.00
    upgrades and downgrades     1     0     0    $163.34    $172.67  +$9.33
    Everyone                    2     1     1  $1,215.34  $1,222.67  +$7.33

    Birch's customers in 2026
    {birch_rules}

    Paying more: 0 of 1, by $0.00 in all.
    Paying less: 0, by $0.00 in all.

    A customer who       More  Same  Less    Old    New  Change
    never changes price     0     1     0  $0.00  $0.00   $0.00
    Everyone                0     1     0  $0.00  $0.00   $0.00

    """
}

test "a file with no rows has no customers" {
  save_rows("")
  expect run_with("--histories export.csv") == 0
  expect Stdout.out == """
    {matched_on("6,400")}
    Rows: 0 read, 0 after 2026.

    {common_policy}

    Alder has no customers in 2026.

    Birch has no customers in 2026.

    """
}

test "the report shows an invisible mark in an id, so it isn't taken for another customer's" {
  save_rows("""
    alder,C17,2025-01-01,Basic,10
    alder,C17\u{200e},2025-01-01,Pro,40
    alder,C17\u{200e},2026-04-16,Basic,10
    alder,\u{200f}C18,2025-01-01,Pro,40
    alder,\u{200f}C18,2026-04-21,Basic,10
    alder,C\u{61c}19,2025-01-01,Pro,40
    alder,C\u{61c}19,2026-04-26,Basic,10

    """)
  expect run_with("--histories export.csv") == 0
  expect Stdout.out == """
    {matched_on("6,404")}
    Rows: 7 read, 0 after 2026.

    {common_policy}

    Alder's customers in 2026
    {alder_rules}

    Paying more: 3 of 4, by $30.00 in all.
    Paying less: 0, by $0.00 in all.

    A customer who       More  Same  Less      Old      New   Change
    never changes price     0     1     0  $120.00  $120.00    $0.00
    downgrades              3     0     0  $690.00  $720.00  +$30.00
    Everyone                3     1     0  $810.00  $840.00  +$30.00

    Largest increases  Habit           Old      New   Change
    alder-C17\u{fffd}         downgrades  $225.00  $240.00  +$15.00
    alder-\u{fffd}C18         downgrades  $230.00  $240.00  +$10.00
    alder-C\u{fffd}19         downgrades  $235.00  $240.00   +$5.00

    Birch has no customers in 2026.

    """
}
