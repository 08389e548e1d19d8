// Which year the command bills, and how a customer opens it.
import ../main { run_with, save_rows }
import ./expected { alder_rules, matched_on, upgrade_in_april }

with main

test "--year chooses the year to bill" {
  save_rows("""
    alder,1,2026-03-01,Basic,29.00
    alder,1,2028-02-15,Pro,58.00
    alder,2,2027-12-31,Pro,58.00
    alder,2,2028-02-29,Basic,29.00
    birch,3,2029-01-01,Solo,3.49

    """)
  expect run_with("--histories export.csv --year 2028 --downgrades next-day") == 0
  expect Stdout.out == """
    {matched_on("6,402")}
    Rows: 5 read, 1 after 2028.

    Trial policy: real days, each bill rounded once,
      upgrades from the next day, downgrades from the next day.

    Alder's customers in 2028
    {alder_rules}

    Paying more: 1 of 2, by $1.94 in all.
    Paying less: 1, by $1.46 in all.

    A customer who  More  Same  Less        Old        New  Change
    upgrades           0     0     1    $653.46    $652.00  -$1.46
    downgrades         1     0     0    $404.06    $406.00  +$1.94
    Everyone           1     0     1  $1,057.52  $1,058.00  +$0.48

    Largest increases  Habit           Old      New  Change
    alder-2            downgrades  $404.06  $406.00  +$1.94

    Birch has no customers in 2028.

    """
}

test "the first and last years can be billed" {
  year = each(1900, 9999)
  save_rows("birch,1,{year}-12-31,Max,1000000")
  expect run_with("--histories export.csv --year {year} --show birch-1") == 0
  expect Stdout.out.contains("\n{year}-12  $32,258.06  $0.00  -$32,258.06\n")
}

test "a customer who joins on January 1 opens on that day's last row" {
  save_rows("""
    alder,gone,2026-01-01,Pro,40
    alder,gone,2026-01-01,No plan,0
    alder,down,2026-01-01,Max,90
    alder,down,2026-01-01,Basic,10
    alder,up,2026-01-01,Basic,10
    alder,up,2026-01-01,Max,90
    alder,held,2025-12-31,Max,90
    alder,held,2026-01-01,Basic,10
    alder,next,2026-01-01,Pro,40
    alder,next,2026-01-02,No plan,0
    birch,gone,2026-01-01,Duo,4.49
    birch,gone,2026-01-01,No plan,0

    """)
  expect run_with("--histories export.csv --csv") == 0
  expect Stdout.out == """
    company,customer,old,new,change,worst_month,worst_increase
    alder,down,120.00,120.00,0.00,,
    alder,gone,0.00,0.00,0.00,,
    alder,held,120.00,200.00,80.00,2026-01,80.00
    alder,next,1.33,40.00,38.67,2026-01,38.67
    alder,up,1080.00,1080.00,0.00,,
    birch,gone,0.00,0.00,0.00,,

    """
}

test "a new customer's rows of January 1 aren't requests, and don't count toward their habit" {
  save_rows("""
    alder,a,2028-04-16,Pro,40
    alder,a,2028-01-01,Basic,10
    alder,a,2028-01-01,Max,90
    alder,a,2028-01-01,Basic,10

    """)
  expect run_with("--histories export.csv --year 2028 --show alder-a") == 0
  expect Stdout.out == """
    {matched_on("6,401")}
    Rows: 4 read, 0 after 2028, 1 repeated.
    {upgrade_in_april(2028)}
    2028-04-16 asks for Pro ($40.00)
      old: Basic 1-15, Pro 16-30
      new: Basic 1-16, Pro 17-30

    """
}
