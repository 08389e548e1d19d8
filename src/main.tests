import ./end_to_end/expected {
  alder_rules, birch_rules, common_policy, matched_on, upgrade_in_april,
}

with main

test "the report says how many histories agreed, and then compares both sides" {
  expect run_with("--customers 5") == 0
  expect Stdout.out.starts_with("""
    {matched_on("6,410")}

    {common_policy}

    Alder's customers in 2026
    """)
  expect Stdout.out.contains("\n\nBirch's customers in 2026\n")
}

test "--top says how many increases are listed" {
  expect run_with("--customers 50 --top 7") == 0 and Stdout.out.utf8_lossy().count("\nalder-") == 7
}

test "five increases are listed by default" {
  expect run_with("--customers 50") == 0 and Stdout.out.utf8_lossy().count("\nalder-") == 5
}

test "--show prints one customer in place of the comparison" {
  expect run_with("--customers 5 --show birch-5") == 0
  expect Stdout.out.contains("\nbirch-5 ") and Stdout.out.contains("\n2026-12 ")
  expect not Stdout.out.contains("Paying more")
}

test "--show refuses a customer who doesn't exist" {
  (id, problem) = each(
    ("birch-6", "names a customer beyond --customers"),
    ("cedar-1", "isn't valid"),
    ("alder-0", "isn't valid"),
    ("alder-x", "isn't valid"),
  )
  expect run_with("--customers 5 --show {id}") == 2 and Stdout.out == ""
  expect Log.lines == ["prorate: --show {problem} (see --help)"]
}

test "a bad option is refused" {
  options = each(
    "--customers 0",
    "--customers {Int.max_value()}",
    "--seed x",
    "--top -1",
    "--days 31",
    "extra",
  )
  expect run_with(options) == 2 and Stdout.out == ""
}

test "a negative --customers is told the real minimum" {
  expect run_with("--customers -1") == 2
  expect Log.lines == ["prorate: --customers must be at least 1, and not too large (see --help)"]
}

fn parsed(words: [Text]) -> Options {
  Env.arguments = words
  cli.read<Options>("prorate", prints_help: false)
}

fn help_text() -> Text {
  _ = parsed(["--help"]) catch e { return e.help.map(line => "{line}").join("\n") }

  panic("--help stops the parse")
}

test "each minimum that --help gives is the least that its option accepts" {
  var minimums = List<(Text, Int)>()
  for line in help_text().lines() {
    for rest in line.split_text("(at least ").list()[1..] {
      least = rest.cut(')').0.to_int() else panic("a minimum is a number")
      minimums.push((line.trim().cut(' ').0, least))
    }
  }

  expect not minimums.is_empty()
  for (option, least) in minimums {
    _ = parsed([option, "{least}"])
    expect parsed([option, "{least - 1}"]) fails cli.Error { .. }
  }
}

test "the defaults that --help gives are the ones that are used" {
  for (option, value) in [
    ("--year", default_year),
    ("--customers", default_count),
    ("--seed", default_seed),
  ] {
    expect help_text()
      .lines()
      .any(line => (line.trim().starts_with(option) and line.contains("({value} by default)")))
  }
}

test "real customers are compared" {
  save_rows("""
    alder,C9,2026-04-16,Basic,10
    birch,C9,2026-06-11,Family,5.49
    alder,C10,2025-11-20,Pro,40.00
    alder,C9,2024-03-02,Basic,10.00
    alder,C9,2025-12-31,Pro,40
    alder,C10,2026-04-16,Basic,10.00
    alder,new,2026-09-21,Plus,30.00
    alder,steady,2026-01-01,Basic,10.00
    alder,steady,2027-01-01,Pro,40.00
    alder,later,2027-02-03,Pro,40.00
    birch,C9,2025-05-05,Solo,3.49
    birch,gone,2025-07-01,Duo,4.49
    birch,gone,2026-03-10,Cancelled,0
    birch,slip,2025-01-09,Solo,3.49
    birch,slip,2026-11-06,Max,11.99
    birch,slip,2026-11-06,Solo,3.49

    """)
  expect run_with("--histories export.csv") == 0
  expect Stdout.out == """
    {matched_on("6,407")}
    Rows: 16 read, 2 after 2026.

    {common_policy}

    Alder's customers in 2026
    {alder_rules}

    Paying more: 2 of 4, by $30.00 in all.
    Paying less: 1, by $1.00 in all.

    A customer who       More  Same  Less      Old      New   Change
    never changes price     0     1     0  $120.00  $120.00    $0.00
    upgrades                0     0     1  $100.00   $99.00   -$1.00
    downgrades              2     0     0  $450.00  $480.00  +$30.00
    Everyone                2     1     1  $670.00  $699.00  +$29.00

    Largest increases  Habit           Old      New   Change
    alder-C10          downgrades  $225.00  $240.00  +$15.00
    alder-C9           downgrades  $225.00  $240.00  +$15.00

    Birch's customers in 2026
    {birch_rules}

    Paying more: 0 of 3, by $0.00 in all.
    Paying less: 2, by $7.13 in all.

    A customer who           More  Same  Less      Old      New  Change
    upgrades                    0     0     1   $55.28   $55.15  -$0.13
    downgrades                  0     1     0   $13.47   $13.47   $0.00
    upgrades and downgrades     0     0     1   $48.88   $41.88  -$7.00
    Everyone                    0     1     2  $117.63  $110.50  -$7.13

    """
}

test "--show prints a real customer" {
  save_rows("""
    alder,AC-7,2026-10-21,Cancelled,0
    alder,AC-7,2026-06-16,Pro,36.00
    alder,AC-7,2026-02-15,Pro,30.00
    alder,AC-7,2026-08-05,Business,90.00
    birch,AC-7,2025-02-15,Solo,3.49
    alder,AC-7,2026-08-05,Pro,36.00

    """)
  expect run_with("--histories export.csv --show alder-AC-7") == 0
  expect Stdout.out == """
    {matched_on("6,402")}
    Rows: 6 read, 0 after 2026.

    {common_policy}

    alder-AC-7 upgrades and downgrades, and starts on No plan ($0.00).
    {alder_rules}

    Month        Old      New   Change
    2026-01    $0.00    $0.00    $0.00
    2026-02   $16.00   $13.93   -$2.07
    2026-03   $30.00   $30.00    $0.00
    2026-04   $30.00   $30.00    $0.00
    2026-05   $30.00   $30.00    $0.00
    2026-06   $33.00   $32.80   -$0.20
    2026-07   $36.00   $36.00    $0.00
    2026-08   $36.00   $36.00    $0.00
    2026-09   $36.00   $36.00    $0.00
    2026-10   $24.00   $36.00  +$12.00
    2026-11    $0.00    $0.00    $0.00
    2026-12    $0.00    $0.00    $0.00
    Total    $271.00  $280.73   +$9.73

    2026-02-15 asks for Pro ($30.00)
      old: No plan 1-14, Pro 15-28
      new: No plan 1-15, Pro 16-28

    2026-06-16 asks for Pro ($36.00)
      old: Pro 1-15, Pro 16-30
      new: Pro 1-16, Pro 17-30

    2026-08-05 asks for Business ($90.00)
    2026-08-05 asks for Pro ($36.00)
      old: Pro 1-31
      new: Pro 1-31

    2026-10-21 asks for Cancelled ($0.00)
      old: Pro 1-20, Cancelled 21-31
      new: Pro 1-31

    """
}

test "--year chooses the year to bill" {
  save_rows("""
    alder,1,2026-03-01,Basic,29.00
    alder,1,2028-02-15,Pro,58.00
    alder,2,2027-12-31,Pro,58.00
    alder,2,2028-02-29,Basic,29.00
    birch,3,2029-01-01,Solo,3.49

    """)
  expect run_with("--histories export.csv --year 2028 --downgrades next-day") == 0
  expect Stdout.out == """
    {matched_on("6,402")}
    Rows: 5 read, 1 after 2028.

    Trial policy: real days, each bill rounded once,
      upgrades from the next day, downgrades from the next day.

    Alder's customers in 2028
    {alder_rules}

    Paying more: 1 of 2, by $1.94 in all.
    Paying less: 1, by $1.46 in all.

    A customer who  More  Same  Less        Old        New  Change
    upgrades           0     0     1    $653.46    $652.00  -$1.46
    downgrades         1     0     0    $404.06    $406.00  +$1.94
    Everyone           1     0     1  $1,057.52  $1,058.00  +$0.48

    Largest increases  Habit           Old      New  Change
    alder-2            downgrades  $404.06  $406.00  +$1.94

    Birch has no customers in 2028.

    """
}

test "--csv lists real customers" {
  lines: List<Text> = [
    "price,plan,note,customer,date,company",
    `1500.5,Fleet,"renewed, twice","Oak, ""Ash"" & Co",2025-06-01,alder`,
    `300.50,Team,,"Oak, ""Ash"" & Co",2026-06-21,alder`,
    "",
    "3.49,Solo,,7,2025-01-01,birch",
    "11.99,Max,,7,2026-04-16,birch",
    "60,Pro,,007,2025-01-01,alder",
    "30,Plus,,007,2026-04-21,alder",
    "60,Pro,,007,2026-05-01,alder",
    "30,Plus,,007,2026-09-21,alder",
  ]
  save_export("\u{feff}{lines.join("\r\n")}\r\n")
  expect run_with("--histories export.csv --csv") == 0
  expect Stdout.out == """
    company,customer,old,new,change,worst_month,worst_increase
    alder,007,610.00,629.03,19.03,2026-04,10.00
    alder,"Oak, \"\"Ash\"\" & Co",10406.00,10806.00,400.00,2026-06,400.00
    birch,7,114.08,113.85,-0.23,,

    """
}

test "--csv lists made-up customers by number" {
  expect run_with("--customers 10 --csv") == 0
  expect Stdout.out == """
    company,customer,old,new,change,worst_month,worst_increase
    alder,1,113.00,118.00,5.00,2026-02,5.00
    alder,2,228.00,228.00,0.00,,
    alder,3,168.00,168.00,0.00,,
    alder,4,147.00,148.00,1.00,2026-04,1.00
    alder,5,227.82,228.00,0.18,2026-07,0.18
    alder,6,345.66,348.00,2.34,2026-11,2.00
    alder,7,348.00,348.00,0.00,,
    alder,8,168.00,168.00,0.00,,
    alder,9,598.00,637.82,39.82,2026-01,26.03
    alder,10,727.00,726.39,-0.61,,
    birch,1,74.11,73.75,-0.36,,
    birch,2,81.12,80.85,-0.27,,
    birch,3,116.08,115.94,-0.14,,
    birch,4,31.88,31.88,0.00,,
    birch,5,55.56,55.47,-0.09,,
    birch,6,65.88,65.88,0.00,,
    birch,7,62.65,62.59,-0.06,,
    birch,8,95.88,95.88,0.00,,
    birch,9,51.88,51.88,0.00,,
    birch,10,65.88,65.88,0.00,,

    """
}

test "a file with no rows has no customers" {
  save_rows("")
  expect run_with("--histories export.csv") == 0
  expect Stdout.out.contains(" 6,400 histories.\nRows: 0 read, 0 after 2026.\n")
  expect Stdout.out.ends_with(
    "\n\nAlder has no customers in 2026.\n\nBirch has no customers in 2026.\n"
  )
}

test "the first and last years can be billed" {
  year = each(1900, 9999)
  save_rows("birch,1,{year}-12-31,Max,1000000")
  expect run_with("--histories export.csv --year {year} --show birch-1") == 0
  expect Stdout.out.contains("\n{year}-12  $32,258.06  $0.00  -$32,258.06\n")
}

test "--show refuses somebody who isn't billed" {
  save_rows("alder,1,2026-03-01,Basic,29.00\nbirch,3,2029-01-01,Solo,3.49\n")
  id = each("birch-3", "birch-1", "alder-01", "alder-")
  expect run_with("--histories export.csv --show {id}") == 2 and Stdout.out == ""
  expect Stderr.bytes == "prorate: --show names somebody who isn't billed in 2026\n"
}

test "options that don't go together are refused, even with their default values" {
  save_rows("")
  (options, blamed) = each(
    ("--histories export.csv --seed 1", "--seed"),
    ("--histories export.csv --customers 1000", "--customers"),
    ("--year 2026", "--year"),
    ("--csv --show alder-1", "--show"),
    ("--histories export.csv --year {each(1899, 10000)}", "--year"),
  )
  expect run_with(options) == 2 and Stdout.out == ""
  expect Log.lines.size == 1 and Log.lines[0].starts_with("prorate: {blamed} ")
}

test "a customer who joins on January 1 opens on that day's last row" {
  save_rows("""
    alder,gone,2026-01-01,Pro,40
    alder,gone,2026-01-01,No plan,0
    alder,down,2026-01-01,Max,90
    alder,down,2026-01-01,Basic,10
    alder,up,2026-01-01,Basic,10
    alder,up,2026-01-01,Max,90
    alder,held,2025-12-31,Max,90
    alder,held,2026-01-01,Basic,10
    alder,next,2026-01-01,Pro,40
    alder,next,2026-01-02,No plan,0
    birch,gone,2026-01-01,Duo,4.49
    birch,gone,2026-01-01,No plan,0

    """)
  expect run_with("--histories export.csv --csv") == 0
  expect Stdout.out == """
    company,customer,old,new,change,worst_month,worst_increase
    alder,down,120.00,120.00,0.00,,
    alder,gone,0.00,0.00,0.00,,
    alder,held,120.00,200.00,80.00,2026-01,80.00
    alder,next,1.33,40.00,38.67,2026-01,38.67
    alder,up,1080.00,1080.00,0.00,,
    birch,gone,0.00,0.00,0.00,,

    """
}

test "a new customer's rows of January 1 aren't requests, and don't count toward their habit" {
  save_rows("""
    alder,a,2028-04-16,Pro,40
    alder,a,2028-01-01,Basic,10
    alder,a,2028-01-01,Max,90
    alder,a,2028-01-01,Basic,10

    """)
  expect run_with("--histories export.csv --year 2028 --show alder-a") == 0
  expect Stdout.out == """
    {matched_on("6,401")}
    Rows: 4 read, 0 after 2028, 1 repeated.
    {upgrade_in_april(2028)}
    2028-04-16 asks for Pro ($40.00)
      old: Basic 1-15, Pro 16-30
      new: Basic 1-16, Pro 17-30

    """
}

test "the report shows an invisible mark in an id, so it isn't taken for another customer's" {
  save_rows("""
    alder,C17,2025-01-01,Basic,10
    alder,C17\u{200e},2025-01-01,Pro,40
    alder,C17\u{200e},2026-04-16,Basic,10
    alder,\u{200f}C18,2025-01-01,Pro,40
    alder,\u{200f}C18,2026-04-21,Basic,10
    alder,C\u{61c}19,2025-01-01,Pro,40
    alder,C\u{61c}19,2026-04-26,Basic,10

    """)
  expect run_with("--histories export.csv") == 0
  expect Stdout.out == """
    {matched_on("6,404")}
    Rows: 7 read, 0 after 2026.

    {common_policy}

    Alder's customers in 2026
    {alder_rules}

    Paying more: 3 of 4, by $30.00 in all.
    Paying less: 0, by $0.00 in all.

    A customer who       More  Same  Less      Old      New   Change
    never changes price     0     1     0  $120.00  $120.00    $0.00
    downgrades              3     0     0  $690.00  $720.00  +$30.00
    Everyone                3     1     0  $810.00  $840.00  +$30.00

    Largest increases  Habit           Old      New   Change
    alder-C17\u{fffd}         downgrades  $225.00  $240.00  +$15.00
    alder-\u{fffd}C18         downgrades  $230.00  $240.00  +$10.00
    alder-C\u{fffd}19         downgrades  $235.00  $240.00   +$5.00

    Birch has no customers in 2026.

    """
}
