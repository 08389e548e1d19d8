// Reading the options, and --help. The command's other tests are in end_to_end/, by subject.
with main

test "a bad option is refused" {
  options = each(
    "--customers 0",
    "--customers {Int.max_value()}",
    "--seed x",
    "--top -1",
    "--days 31",
    "extra",
  )
  expect run_with(options) == 2 and Stdout.out == ""
}

test "a negative --customers is told the real minimum" {
  expect run_with("--customers -1") == 2
  expect Log.lines == ["prorate: --customers must be at least 1, and not too large (see --help)"]
}

test "options that don't go together are refused, even with their default values" {
  save_rows("")
  (options, blamed) = each(
    ("--histories export.csv --seed 1", "--seed"),
    ("--histories export.csv --customers 1000", "--customers"),
    ("--year 2026", "--year"),
    ("--csv --show alder-1", "--show"),
    ("--histories export.csv --year {each(1899, 10000)}", "--year"),
  )
  expect run_with(options) == 2 and Stdout.out == ""
  expect Log.lines.size == 1 and Log.lines[0].starts_with("prorate: {blamed} ")
}

fn parsed(words: [Text]) -> Options {
  Env.arguments = words
  cli.read<Options>("prorate", prints_help: false)
}

fn help_text() -> Text {
  _ = parsed(["--help"]) catch e { return e.help.map(line => "{line}").join("\n") }

  panic("--help stops the parse")
}

test "each minimum that --help gives is the least that its option accepts" {
  var minimums = List<(Text, Int)>()
  for line in help_text().lines() {
    for rest in line.split_text("(at least ").list()[1..] {
      least = rest.cut(')').0.to_int() else panic("a minimum is a number")
      minimums.push((line.trim().cut(' ').0, least))
    }
  }

  expect not minimums.is_empty()
  for (option, least) in minimums {
    _ = parsed([option, "{least}"])
    expect parsed([option, "{least - 1}"]) fails cli.Error { .. }
  }
}

test "the defaults that --help gives are the ones that are used" {
  for (option, value) in [
    ("--year", default_year),
    ("--customers", default_count),
    ("--seed", default_seed),
  ] {
    expect help_text()
      .lines()
      .any(line => (line.trim().starts_with(option) and line.contains("({value} by default)")))
  }
}
