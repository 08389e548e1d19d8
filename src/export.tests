import ./samples { header }

const good_line = "alder,1,2026-04-16,Basic,10\n"

const good_row = Row {
  id: Id { company: :alder, name: "1" },
  date: time.Date { year: 2026, month: 4, day: 16 },
  plan: Plan { name: "Basic", price: 10 },
}

fn complaints(file: [u8]) -> List<Text> {
  _ = read(file) catch refused { return refused.bad_lines.map(bad => "{bad}") }
  []
}

fn blamed_lines(file: [u8]) -> List<Int> {
  _ = read(file) catch refused { return refused.bad_lines.map(bad => bad.line) }
  []
}

expect read(header).is_empty()
expect read(header + good_line + good_line) == [good_row, good_row]

test "quotes, CRLF, blank lines, a byte-order mark and other columns make no difference" {
  file = each(
    "{header}alder,1,2026-04-16,Basic,10",
    "\u{feff}\"company\",customer,date,plan,price\r\n\r\n\"alder\",1,2026-04-16,Basic,\"10\"\r\n\r\n",
    "\u{feff}\n\n{header}\n\n{good_line}\n",
    "price,note,plan,date,note,,customer,company\n10,\"a,\r\n\n\"\"b\",Basic,2026-04-16,,,1,alder\n",
  )
  expect read(file) == [good_row]
}

test "a row may be of any length" {
  expect read("note,{header}{"x".repeat(2 << 20)},{good_line}") == [good_row]
}

test "any row that's written reads back" (row: Row) {
  var file = "{header}"
  cells: List<Text> = [
    row.id.company.name,
    row.id.name,
    "{row.date}",
    row.plan.name,
    "{row.plan.price}",
  ]
  csv.add_exact_row(edit file, cells, ',')
  if cells.any(cell => (cell == "" or cell.contains("\n") or cell.contains("\r"))) {
    expect blamed_lines(file) == [2]
  } else {
    expect read(file) == [row]
  }
}

expect ["0", "0.5", "007.05", "1000000.00"].map(text => read_price(text) else panic("a price"))
  == [0, 0.50, 7.05, 1_000_000]

test "a price has plain digits, and two decimals at most" {
  text = each(
    "",
    ".",
    ".5",
    "5.",
    "-1",
    "-0",
    "+5",
    "1e3",
    "1.e1",
    "3.499",
    "3.490",
    "1.2.3",
    " 5",
    "5 ",
    "$5",
    "1,000",
    "1_000",
    "1000000.01",
    "99999999999999999999999",
    "NaN",
    "５",
  )
  expect read_price(text) is none
}

test "a bad header is refused" {
  (file, complaint) = each(
    ("", "line 1: there's no header"),
    (good_line, "line 1: the header doesn't name company"),
    ("\ncompany,customer,date,plan,Price\nbad\n", "line 2: the header doesn't name price"),
    ("date,{header}", "line 1: the header names date more than once"),
    ("\"{header}", "line 1: a quote isn't closed"),
  )
  expect complaints(file) == [complaint]
}

test "a bad row is refused with its reason" {
  bad_date = "the date has to be a real one, written as YYYY-MM-DD"
  (line, reason) = each(
    ("alder,1,2026-04-16,Basic", "the row has 4 fields, and the header has 5"),
    ("alder,1,2026-04-16,Basic,10,", "the row has 6 fields, and the header has 5"),
    (each(" ", "\"\""), "the row has 1 field, and the header has 5"),
    ("{each("Alder", "cedar", "")},1,2026-04-16,Basic,10", "the company has to be alder or birch"),
    ("alder,,2026-04-16,Basic,10", "the customer has to be nonempty text on one line"),
    ("alder,1,2026-04-16,\"a\rb\",10", "the plan has to be nonempty text on one line"),
    ("alder,1,{each("2027-02-29", "2026-4-16", "2026-04-16 ")},Basic,10", bad_date),
    (
      "alder,1,2026-04-16,Basic,",
      "the price has to be from 0 to 1000000, with two decimals at most",
    ),
  )
  expect complaints("{header}{good_line}{line}\n{good_line}") == ["line 3: {reason}"]
}

test "a malformed row doesn't hide the bad rows after it" {
  malformed: List<u8> = each(
    concat(["alder,\"1,2026-04-16,Basic,10"]),
    concat(["alder,1\",2026-04-16,Basic,10"]),
    concat(["alder,\"1\"x,2026-04-16,Basic,10"]),
    concat(["alder,1\r,2026-04-16,Basic,10"]),
    concat(["alder,", [u8(0xff)], ",2026-04-16,Basic,10"]),
  )
  later = each(good_line, "\"alder\",1,2026-04-16,Basic,10\n")
  expect blamed_lines(concat([header, malformed, "\n", later, "bad\n", later])) == [2, 4]
}

test "a file that ends inside quotes is refused" {
  expect blamed_lines("{header}{good_line}alder,1,2026-04-16,Basic,\"10") == [3]
}

test "blank lines and lines inside quotes are counted, and a row is named by its first" {
  file = "\r\nnote,{header}\"a\nb\",{good_line}\nbad\n\"a\n\nb\",bad\nbad"
  expect blamed_lines(file) == [6, 7, 10]
}

test "only the first twenty bad rows are named" {
  count = each(19, 20, 21, 100)
  expect blamed_lines(header + "{good_line}bad\n".repeat(count))
    == List.filled_by(min(count, 20), index => 3 + 2 * index)
}

test "one changed byte never loses a row" (at: Size, byte: u8) {
  var file = concat([header, good_line.repeat(3)])
  file[at % file.size] = byte
  rows = read(file) catch _ { return }
  expect rows.size == 3
}

table Ending | characters: Str {
  lf         | "\n"
  crlf       | "\r\n"
}

// A note as a careless exporter writes it, with nothing escaped.
table Note   | written: Str {
  empty      | ""
  opening    | "\"urgent"
  closing    | "screen 27\""
  lone_quote | "\""
  two_lines  | "\"one,\ntwo\""
}

type Column = Int where 0 <= it < 6

// The last column is the note, until they're all moved left by `turn`.
fn turned(cells: List<Text>, turn: Column) -> Text { (cells[turn..] + cells[..turn]).join(",") }

test "whatever quotes its notes have, a file gives all of its rows or is refused" (
  noted: List<(Company, Note)>,
  turn: Column,
  ending: Ending,
) {
  // In a long list, some quote is nearly always malformed, so each short stretch is a file.
  for start in 0..noted.size {
    var lines: List<Text> = [turned(["company", "customer", "date", "plan", "price", "note"], turn)]
    var written = List<Row>()
    for index, (company, note) in noted[start..].first_items(3) {
      lines.push(turned([company.name, "{index}", "2026-04-16", "Basic", "10", note.written], turn))
      written.push(Row { ..good_row, id: Id { company, name: "{index}" } })
    }

    rows = read(lines.join(ending.characters)) catch _ { continue }
    expect rows == written
  }
}

table Piece | written: Str    | is_company: Bool {
  alder     | "alder"         | true
  birch     | "birch"         | true
  capital   | "Alder"         | false
  spaced    | " birch"        | false
  longer    | "alders"        | false
  quoted    | "\"\"alder\"\"" | false
  with_cr   | "birch\r "      | false
  empty     | ""              | false
}

test "a note that spans lines is bad just if a second line has a company between commas" (
  inner: List<List<Piece>>,
  turn: Column,
  ending: Ending,
) {
  lines = inner.map(pieces => pieces.map(piece => piece.written).join(",") + ending.characters)
  note = "\"from{ending.characters}{lines.join("")}to\""
  file = [
    turned(["company", "customer", "date", "plan", "price", "note"], turn),
    "",
    turned(["alder", "1", "2026-04-16", "Basic", "10", note], turn),
  ].join(ending.characters)

  if inner.any(pieces => pieces.any(piece => piece.is_company)) {
    expect blamed_lines(file) == [3]
  } else {
    expect read(file) == [good_row]
  }
}

test "one line may name a company any number of times" {
  expect read("note,{header}\"a,alder,birch,b\",{good_line}") == [good_row]
  expect read("note,{header}\"a\n,alder,birch,b\",{good_line}") == [good_row]
}

test "a stray quote in the header can't take in two rows" {
  expect blamed_lines("{header.trim()},\"note\n{good_line}{good_line.trim()},27\"") == [1]
}

test "a row that takes in others is named among the other bad rows" {
  row = good_line.trim()
  file = "{header.trim()},note\nbad\n{row},\"a\n{row},b\"\n{row},\"c\n{row},\"d\n{row},e\"\nbad\n"
  expect blamed_lines(file) == [2, 3, 5, 6, 8]
}
