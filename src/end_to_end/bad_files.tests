// Which exports are refused, and what the command says about them.
import ../main { run_with, save_export, save_rows }
import ../samples { header }

with main

test "a file that's missing, or fails to be read, is refused" {
  save_rows("")
  name = each("missing.csv", "export.csv")
  Fs.denied = ["export.csv"]
  expect run_with("--histories {name}") == 2 and Stdout.out == "" and Stderr.bytes.contains(name)
}

test "a header that names a column twice is refused" {
  save_export("{header.trim()},price\nalder,1,2026-04-16,Basic,10,12\n")
  expect run_with("--histories export.csv --csv") == 2 and Stdout.out == ""
  expect Stderr.bytes == "prorate: line 1: the header names price more than once\n"
}

test "bad rows are refused, even in another year" {
  save_rows("""
    alder,1,2025-02-30,Basic,10.00

    alder,2,2026-01-01,Basic,10.00
    birch,3,2027-05-01,Solo,3.499

    """)
  expect run_with("--histories export.csv") == 2 and Stdout.out == ""
  expect Stderr.bytes == """
    prorate: line 2: the date has to be a real one, written as YYYY-MM-DD
    prorate: line 5: the price has to be from 0 to 1000000, with two decimals at most

    """
}

test "each copy of a bad row is named by its own line" {
  save_rows("""
    alder,1,2026-02-30,Basic,10
    alder,2,2026-01-01,Basic,10
    alder,1,2026-02-30,Basic,10

    """)
  expect run_with("--histories export.csv") == 2 and Stdout.out == ""
  expect Stderr.bytes == """
    prorate: line 2: the date has to be a real one, written as YYYY-MM-DD
    prorate: line 4: the date has to be a real one, written as YYYY-MM-DD

    """
}

test "two stray quotes that take in other rows refuse the file" {
  (file, line) = each(
    (
      """
        company,customer,date,plan,price,note
        alder,a,2025-01-01,Pro,40,"urgent
        alder,a,2026-04-16,Basic,10,
        alder,b,2025-01-01,Pro,40,screen 27"

        """,
      2,
    ),
    (
      """
        note,customer,date,plan,price,company
        "two
        lines",a,2025-01-01,Pro,40,alder
        "urgent,b,2025-01-01,Solo,3.49,birch
        screen 27",c,2025-01-01,Duo,4.49,birch

        """.replace("\n", "\r\n"),
      4,
    ),
  )
  save_export(file)
  expect run_with("--histories export.csv {each("", "--csv")}") == 2 and Stdout.out == ""
  expect Stderr.bytes == "prorate: line {line}: a quote seems to run on into another row\n"
}

test "a note that takes in no other row may span lines, and mention a company" {
  save_export("""
    memo,company,customer,date,plan,price,note
    "called twice,
    no answer",alder,a,2025-01-01,Pro,40,
    ,alder,a,2026-04-16,Basic,10,"asked about birch,
    then stayed with alder, on Basic"
    "one
    two",birch,b,2025-01-01,Solo,3.49,"three

    four"

    """)
  expect run_with("--histories export.csv --csv") == 0
  expect Stdout.out == """
    company,customer,old,new,change,worst_month,worst_increase
    alder,a,225.00,240.00,15.00,2026-04,15.00
    birch,b,41.88,41.88,0.00,,

    """
}
