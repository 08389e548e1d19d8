// What a customer is, whether they come from src/made_up_customers or src/real_customers.
import ./company { Company }
import ./history { History }

pub data Customer { id: Id, habit: Habit, history: History }

// A real customer's name is exactly as the export has it, and a made-up customer's is their number.
pub data Id { company: Company, name: Text }

pub Id is Shown, FromText {
  fn text(self) -> Text { "{@company.name}-{@name}" }

  fn read(text: Str) -> Id? {
    (company, some(name)) = text.cut('-') else return none
    Id { company: try Company.from_name(company), name }
  }
}

// The report groups customers by habit, in this order.
pub table Habit | description: Str {
  steady        | "never changes plan"
  same_price    | "never changes price"
  growing       | "upgrades"
  shrinking     | "downgrades"
  both_ways     | "upgrades and downgrades"
  borrowing     | "upgrades for a few days"
  slipping      | "undoes an upgrade that day"
  wavering      | "undoes a downgrade later"
  last_minute   | "changes at a month's end"
}
