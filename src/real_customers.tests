import ./model
import ./policy
import ./samples { large, medium, small, twin_of }

fn row(name: Str, date: Str, plan: Plan) -> Row {
  Row { id: Id { company: :alder, name }, date: time.Date.read(date) else panic("a date"), plan }
}

// Returns the one customer who has these rows.
fn only(rows: [(Str, Plan)]) -> Customer {
  [found] = from_rows(rows.map(((date, plan)) => row("1", date, plan)), :alder, 2026)
    else panic("one customer")
  found
}

fn story(rows: [(Str, Plan)]) -> Text {
  history = only(rows).history
  var text = history.first_plan.name
  for month in history.months {
    for request in month.requests { text.add(", {month.date_of(request)} {request.plan.name}") }
  }

  text
}

test "a customer opens on their last row before the year" {
  expect story([("2025-12-31", large), ("2025-12-31", small), ("0000-01-01", medium)]) == "Small"
  expect story([("2026-01-01", large), ("2025-01-01", small)]) == "Small, 2026-01-01 Large"
}

test "a customer with no row before the year opens on their last row of January 1" {
  expect story([("2026-01-01", large), ("2026-01-01", small)]) == "Small"
  expect story([("2026-01-01", large), ("2026-01-02", small)]) == "Large, 2026-01-02 Small"
  expect story([("2026-01-02", large)]) == "No plan, 2026-01-02 Large"
  expect story([("2026-02-01", large)]) == "No plan, 2026-02-01 Large"
}

test "later years have no effect, and someone with only those is left out" {
  expect story([("2027-01-01", large), ("2026-12-31", small)]) == "No plan, 2026-12-31 Small"
  expect from_rows([row("1", each("2027-01-01", "9999-12-31"), small)], :alder, 2026).is_empty()
}

test "a habit compares each request with the price that was wanted before it" {
  expect only([("2024-05-01", large), ("2025-05-01", small), ("2026-05-01", twin_of(small))]).habit
    == :same_price
  expect only([("2026-01-01", small)]).habit == :same_price
  expect only([("2026-01-02", small)]).habit == :growing
  expect only([("2026-01-01", large), ("2026-01-01", small)]).habit == :same_price
  expect only([("2025-12-31", large), ("2026-01-01", small)]).habit == :shrinking

  // Medium is cheaper than the plan in force, but dearer than the one that's waiting.
  expect only([("2025-05-01", large), ("2026-05-01", small), ("2026-05-02", medium)]).habit
    == :both_ways
}

test "repeats are skipped before the opening plan and the habit are found" {
  expect story([("2026-01-01", large), ("2026-01-01", large)]) == "Large"
  expect story([("2026-03-01", large), ("2026-03-02", large), ("2026-03-01", large)])
    == "No plan, 2026-03-01 Large, 2026-03-02 Large"
  expect only([small, large, small, large].map(plan => ("2026-03-01", plan))).habit == :growing
}

test "an undo still counts when it repeats a row from before the year, or the opening plan" {
  expect story([small, large, small].map(plan => ("2025-06-01", plan))) == "Small"
  expect story([small, large, small].map(plan => ("2026-01-01", plan))) == "Small"
}

test "customers come in the byte order of their ids" {
  rows = ["é", "a", "C9", "C10", "7", "007", "C1"].map(name => row(name, "2026-01-01", small))
  expect from_rows(rows, :alder, 2026).map(found => found.id.name)
    == ["007", "7", "C1", "C10", "C9", "a", "é"]
}

// There are few names and dates, so that generated rows often share them.
const names = ["10", "9", "a"]

const dates = [
  "2025-01-01", "2025-12-31", "2026-01-01", "2026-01-02", "2026-02-01", "2026-02-28", "2026-12-31",
  "2027-01-01",
]

type NameIndex = Int where 0 <= it < 3
type DateIndex = Int where 0 <= it < 8
type Dollars = Int where 0 <= it < 3
data RowSketch { company: Company, name: NameIndex, date: DateIndex, price: Dollars }

fn RowSketch.row(self, plan_name: Str) -> Row {
  plan = Plan { name: plan_name, price: history.Usd.units(100 * @price) }
  Row { ..row("", dates[@date], plan), id: Id { company: @company, name: names[@name] } }
}

// A row, and then further requests from its customer on its date.
data Burst { first: RowSketch, further: List<(Bool, Dollars)> }

// Every generated test takes one of these. A single row's plan has a name of its own, so it shows
// if that row is lost or moved. The bursts share two names, so they have many repeats, and many of
// those undo a change.
data ExportSketch { singles: List<RowSketch>, bursts: List<Burst> }

fn ExportSketch.rows(self) -> List<Row> {
  var rows = List<Row>()
  for index, single in @singles { rows.push(single.row("Plan {index}")) }
  for burst in @bursts {
    rows.push(burst.first.row("Plan 0"))
    for (is_twin, price) in burst.further {
      rows.push(RowSketch { ..burst.first, price }.row(if is_twin { "Twin" } else { "Plan 0" }))
    }
  }

  rows
}

// One date's rows without their repeats, unless the last is needed to end on the right plan.
fn made_once(rows: [Row]) -> List<Row> {
  var once = List<Row>()
  for index, own in rows {
    is_undo = index == rows.size - 1 and index > 0 and own.plan != once[once.size - 1].plan
    if is_undo or not rows[..index].has(own) { once.push(own) }
  }

  once
}

// A plain version for 2026, which looks through the whole file for each date in turn.
fn modeled(rows: [Row], id: Id) -> Customer? {
  var wanted: Plan? = none, first_plan = Plan { name: "No plan", price: 0 }
  var requests = List.filled(12, List<Request>()), moves = List<history.Usd>()
  for date in dates.filter(date => date < "2027") {
    is_opening = date < "2026" or (wanted is none and date == "2026-01-01")
    for own in made_once(rows.filter(own => (own.id == id and "{own.date}" == date))) {
      if is_opening {
        first_plan = own.plan
      } else {
        requests[own.date.month - 1].push(Request { day: own.date.day, plan: own.plan })
        moves.push(own.plan.price - (wanted?.price else 0))
      }

      wanted = own.plan
    }
  }

  if wanted is none { return none }
  habit: Habit = if moves.all(move => move == 0) {
    :same_price
  } else if moves.all(move => move >= 0) {
    :growing
  } else if moves.all(move => move <= 0) {
    :shrinking
  } else {
    :both_ways
  }

  months = List.filled_by(12, index => {
    Month { period: time.YearMonth { year: 2026, month: index + 1 }, requests: requests[index] }
  })

  Customer { id, habit, history: History { first_plan, months } }
}

test "the customers are the plain version's" (sketch: ExportSketch, company: Company) {
  rows = sketch.rows()
  expect from_rows(rows, company, 2026)
    == names.filter_map(name => modeled(rows, Id { company, name }))
}

test "the order of the rows matters only within a customer's date" (
  sketch: ExportSketch,
  company: Company,
  swaps: List<Size>,
) {
  rows = sketch.rows()
  if rows.size < 2 { return }

  var shuffled = copy rows
  for swap in swaps {
    at = swap % (rows.size - 1)
    if (shuffled[at].id, shuffled[at].date) != (shuffled[at + 1].id, shuffled[at + 1].date) {
      shuffled.swap(at, at + 1)
    }
  }

  expect from_rows(shuffled, company, 2026) == from_rows(rows, company, 2026)
}

test "writing a row twice in succession changes no customer" (
  sketch: ExportSketch,
  company: Company,
) {
  rows = sketch.rows()
  original = from_rows(rows, company, 2026)
  for at in 0..rows.size {
    expect from_rows(rows[..at + 1] + rows[at..], company, 2026) == original
  }
}

fn common_bills(rows: [Row], company: Company) -> List<List<history.Usd>> {
  from_rows(rows, company, 2026).map(found => model.bills(found.history, policy.common))
}

test "skipping repeats changes no bill under the common policy" (
  sketch: ExportSketch,
  company: Company,
) {
  rows = sketch.rows()

  // With a name for each row's plan, none is a repeat.
  unskipped = List.filled_by(rows.size, index => {
    Row { ..rows[index], plan: Plan { name: "{index}", price: rows[index].plan.price } }
  })

  expect common_bills(rows, company) == common_bills(unskipped, company)
}

fn last_of_each_date(rows: [Row]) -> List<Row> {
  var last = Map<(Id, time.Date), Row>()
  for own in rows { last[(own.id, own.date)] = own }
  last.values()
}

test "under the common policy, only a customer's last row of each date affects their bills" (
  sketch: ExportSketch,
  company: Company,
) {
  rows = sketch.rows()
  expect common_bills(rows, company) == common_bills(last_of_each_date(rows), company)
}

test "each month opens on the plan in the customer's last row before it" (
  sketch: ExportSketch,
  company: Company,
) {
  rows = sketch.rows()
  for found in from_rows(rows, company, 2026) {
    ordered = rows.filter(own => own.id == found.id).sorted_by(own => own.date)
    for index, lived in model.months(found.history, policy.common) {
      first_day = time.Date { year: 2026, month: index + 1, day: 1 }
      if ordered.last_where(own => own.date < first_day) is some(latest) {
        expect lived.opening == latest.plan
      }
    }
  }
}

// A sort that isn't stable may still seem so on a short list.
test "many rows of two dates keep their order" {
  rows = List.filled_by(500, index => {
    row("1", if index % 2 == 0 { "2026-02-28" } else { "2026-02-01" }, Plan {
      name: "{index}",
      price: 1,
    })
  })

  expect from_rows(rows, :alder, 2026) == [modeled(rows, rows[0].id) else panic("they have rows")]
}
