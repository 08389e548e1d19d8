expect Company.all.all(company => plans_of(company).map(plan => plan.price).is_sorted())
expect Role.all.sum(role => role.share) == 100

expect ["", "0", "-1"].all(name => number_of(Id { company: :alder, name }) is none)
expect number_of(Id { company: :alder, name: "007" }) == 7

test "any customer has a whole year, and only a steady one never asks for another plan" (
  seed: Int,
  company: Company,
  number: Number,
) {
  customer = from_seed(seed, company, number)
  months = customer.history.months
  requests = months.flat_map(month => month.requests)

  expect months.size == 12 and months[0].period == time.YearMonth { year, month: 1 }
  expect requests.any(request => request.plan != customer.history.first_plan)
    == (customer.habit != :steady)
}

test "each company has its own customers, in every role" {
  alder = List.filled_by(100, index => from_seed(1, :alder, index + 1))
  birch = List.filled_by(100, index => from_seed(1, :birch, index + 1))

  expect alder.map(customer => customer.history) != birch.map(customer => customer.history)
  for role in Role.all {
    expect alder.any(customer => customer.habit == role.habit)
    expect birch.any(customer => customer.habit == role.habit)
  }
}

test "the seed decides the history" {
  expect from_seed(1, :alder, 1) == from_seed(1, :alder, 1)
  expect from_seed(1, :alder, 1) != from_seed(2, :alder, 1)
}

// One customer may have the same history under two seeds by chance, but not twenty of them.
fn first_customers(seed: Int, company: Company) -> List<Customer> {
  List.filled_by(20, index => from_seed(seed, company, index + 1))
}

test "the seed -1 doesn't make up the largest seed's customers" {
  expect first_customers(-1, :alder) != first_customers(Int.max_value(), :alder)
}

test "every bit of the seed counts" (seed: Int, company: Company) {
  original = first_customers(seed, company)
  for bit in 0..64 {
    other = Int.wrap(u64.wrap(seed) ^ (u64(1) << bit))
    expect first_customers(other, company) != original
  }
}

// The report's rows are labeled by habit. One who has run out of plans asks for the same one again.
test "each month's requests are what the customer's habit says" (
  seed: Int,
  company: Company,
  number: Number,
) {
  customer = from_seed(seed, company, number)
  role = Role.from_name(customer.habit.name) else panic("a role is named for its habit")
  var held = customer.history.first_plan
  for month in customer.history.months {
    final = month.requests.last() else continue
    first = month.requests[0]
    is_single = month.requests.size == 1
    goes_back = month.requests.size == 2 and final.plan == held
    expect match role {
      :steady => false
      :growing => is_single and first.plan.price >= held.price
      :shrinking => is_single and first.plan.price <= held.price
      :borrowing => goes_back and first.plan.price > held.price and first.day < final.day
      :slipping => goes_back and first.plan.price > held.price and first.day == final.day
      :wavering => goes_back and first.plan.price < held.price and first.day < final.day
      :last_minute => is_single and first.day > days_in(month.period) - 3
    }

    held = final.plan
  }
}
