// The customers that a run is about, whether they're made up or real.
import time
import ./company { Company }
import ./customers { Customer, Id }
import ./export { Row }
import ./export_rules
import ./made_up_customers
import ./real_customers
import ./repeats

// Made-up customers are made again whenever they're needed, so they take no memory.
pub type Roster = made_up(seed: Int, count: Size) | real(BilledYear)

pub data BilledYear {
  year: time.Year,
  alder: List<Customer>,
  birch: List<Customer>,
  rows_read: Int,
  rows_later: Int,
  rows_repeated: Int,
}

pub fn Roster.of_export(rows: [Row], year: time.Year) -> Roster {
  claim result.year() == year
  claim every company: Company {
    result is :real(billed)
      and billed.side(company) == real_customers.from_rows(rows, company, year)
  }

  claim result is :real(billed)
    and billed.rows_read == rows.size
    and billed.rows_repeated == export_rules.repeat_count(rows, year)

  :real(BilledYear {
    year,
    alder: real_customers.from_rows(rows, :alder, year),
    birch: real_customers.from_rows(rows, :birch, year),
    rows_read: rows.size,
    rows_later: rows.count(row => row.date.year > year),
    rows_repeated: repeats.count(rows, year),
  })
}

fn BilledYear.side(self, company: Company) -> [Customer] {
  match company {
    :alder => @alder
    :birch => @birch
  }
}

pub fn Roster.year(self) -> time.Year {
  match self {
    :made_up(_, _) => made_up_customers.year
    :real(billed) => billed.year
  }
}

pub fn Roster.count(self, company: Company) -> Size {
  // The claims about the check and the comparison rely on this and on `customer`.
  claim if self is :made_up(_, count) { result == count }
  claim if self is :real(billed) { result == billed.side(company).size }

  match self {
    :made_up(_, count) => count
    :real(billed) => billed.side(company).size
  }
}

// A company's customers are in the order in which equal increases are listed.
pub fn Roster.customer(self, company: Company, index: Int) -> Customer {
  require 0 <= index < @count(company)

  claim if self is :made_up(seed, _) {
    result == made_up_customers.from_seed(seed, company, index + 1)
  }

  claim if self is :real(billed) { result == billed.side(company)[index] }

  match self {
    :made_up(seed, _) => made_up_customers.from_seed(seed, company, index + 1)
    :real(billed) => billed.side(company)[index]
  }
}

// Returns the customer's index within their company, or none if they aren't billed.
pub fn Roster.find(self, id: Id) -> Int? {
  claim if self is :real(billed) {
    side = billed.side(id.company)
    if result is some(index) {
      side[index].id == id
    } else {
      every other in side { other.id != id }
    }
  }

  claim if self is :made_up(_, _) and result is some(index) {
    made_up_customers.number_of(id) == index + 1
  }

  match self {
    :made_up(_, count) => if made_up_customers.number_of(id) is some(number) and number <= count {
      number - 1
    } else {
      none
    }
    :real(billed) => billed.side(id.company).find_where(customer => customer.id == id)
  }
}
