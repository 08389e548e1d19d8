// Reads the rows of a billing export, which is a CSV file.
import csv
import system
import time
import ./company { Company }
import ./customers { Id }
import ./history { Plan, Price, Usd }

// On that date, the customer asked for that plan.
pub data Row { id: Id, date: time.Date, plan: Plan }

// This has the bad header, or else the first of the bad rows.
pub data Refused { bad_lines: List<BadLine> }
pub data BadLine { line: Int, reason: Text }

// A reason never quotes the file, since nobody in it has been checked against the old functions.
data Fault { reason: Text }

const max_bad_lines = 20

// Returns all of the file's rows, in its order, or fails if any is bad.
pub fn read(file: [u8]) -> List<Row> {
  // No row that was found to be bad is skipped, and the file is read to its end.
  claim if succeeds { read_row never failed and last read_row returned none }
  claim if succeeds { result.size == read_row.calls.size - 1 }

  var records = Records.new(file)
  columns = read_header(edit records) catch fault {
    fail Refused { bad_lines: [records.blame(fault)] }
  }

  var rows = List<Row>(), bad_lines = List<BadLine>()
  while bad_lines.size < max_bad_lines {
    invariant rows.size + bad_lines.size == read_row.calls.size

    row = read_row(edit records, columns) catch fault {
      bad_lines.push(records.blame(fault))
      continue
    }

    rows.push(row else break)
  }

  if not bad_lines.is_empty() { fail Refused { bad_lines } }
  rows
}

// The position of each column that's used, and how many there are in all.
data Columns { company: Int, customer: Int, date: Int, plan: Int, price: Int, count: Int }

fn read_header(edit records: Records) -> Columns {
  if not records.next() { fail Fault { reason: "there's no header" } }

  names = records.reader.row
  Columns {
    company: position(names, "company"),
    customer: position(names, "customer"),
    date: position(names, "date"),
    plan: position(names, "plan"),
    price: position(names, "price"),
    count: names.size,
  }
}

fn position(names: [Text], column: Str) -> Int {
  if names.count(name => name == column) > 1 {
    fail Fault { reason: "the header names {column} more than once" }
  }

  names.find_where(name => name == column)
    else fail Fault { reason: "the header doesn't name {column}" }
}

// Returns none at the end of the file.
fn read_row(edit records: Records, columns: Columns) -> Row? {
  if not records.next() { return none }

  fields = records.reader.row
  if fields.size != columns.count {
    found = fields.size.with_noun("field", "fields")
    fail Fault { reason: "the row has {found}, and the header has {columns.count}" }
  }

  company = Company.from_name(fields[columns.company])
    else fail Fault { reason: "the company has to be alder or birch" }
  customer = one_line("customer", fields[columns.customer])
  date = time.Date.read(fields[columns.date])
    else fail Fault { reason: "the date has to be a real one, written as YYYY-MM-DD" }
  name = one_line("plan", fields[columns.plan])
  price = read_price(fields[columns.price])
    else fail Fault { reason: "the price has to be from 0 to 1000000, with two decimals at most" }
  Row { id: Id { company, name: customer }, date, plan: Plan { name, price } }
}

fn one_line(column: Str, field: Str) -> Text {
  if field.is_empty() or field.has('\n') or field.has('\r') {
    fail Fault { reason: "the {column} has to be nonempty text on one line" }
  }

  field
}

// By itself, `Usd.read` would also take a sign, an exponent and further zeros.
fn read_price(field: Str) -> Price? {
  (dollars, cents) = field.cut('.')
  if not is_digits(dollars) { return none }
  if cents is some(digits) and (digits.size > 2 or not is_digits(digits)) { return none }
  Price.of(try Usd.read(field))
}

fn is_digits(text: Str) -> Bool {
  not text.is_empty() and text.bytes.all(byte => byte.is_digit())
}

// Steps through a file's records. Unlike a csv.Reader, it can go on after one that's malformed.
type Records { lines: List<[u8]>, lines_added: Size = 0, reader: csv.LineReader }

fn Records.new(file: [u8]) -> Records {
  var reader = csv.line_reader(',')
  reader.max_row_bytes = system.no_limit

  // Without this, a quote that's left open would hide the bad rows after it.
  reader.reread_after_error = true
  Records { lines: file.split_inclusive('\n'), reader }
}

// Puts the next record's fields in `reader.row`, or returns false at the end of the file.
fn Records.next(edit self) -> Bool {
  loop {
    step = if @reader.reread_next() is some(again) {
      again
    } else if @lines_added < @lines.size {
      @lines_added += 1
      @reader.add_line(@lines[@lines_added - 1])
    } else if @reader.is_mid_row() {
      @reader.end()
    } else {
      return false
    }

    match step {
      :row if holds_several_rows(@reader.raw_lines()) => {
        fail Fault { reason: "a quote seems to run on into another row" }
      }
      :row => return true
      :need_input => {}
      :invalid(kind) => fail Fault { reason: "{kind.message()}" }
    }
  }
}

// Two stray quotes make one field of all that's between them, which is valid CSV. What tells that
// from a real note is that each row had a company of its own.
fn holds_several_rows(record: [u8]) -> Bool {
  lines = record.lines()
  lines.size > 1 and lines.count(names_company) > 1
}

fn names_company(line: [u8]) -> Bool {
  line.split(',').any(piece => Company.all.any(company => piece == company.name.bytes))
}

// Names the line on which the current record starts. An empty file has no record, and is line 1.
fn Records.blame(self, fault: Fault) -> BadLine {
  BadLine { line: max(@reader.line, 1), reason: fault.reason }
}

pub BadLine is Shown {
  fn text(self) -> Text { "line {@line}: {@reason}" }
}
