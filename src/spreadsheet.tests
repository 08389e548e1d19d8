import ./history { Usd }
import ./made_up_customers
import ./model
import ./samples { exported }

const csv_header = "company,customer,old,new,change,worst_month,worst_increase\n"

expect of(exported(""), policy.common) == csv_header

test "a name is written as it was read, and quoted only if it needs to be" {
  name = each("=1+1", " a b ", "a\tb", "é", `"a,b"`, `"a""b"`)
  expect of(exported("birch,{name},2026-01-01,Max,1000000"), policy.common)
    == "{csv_header}birch,{name},12000000.00,12000000.00,0.00,,\n"
}

test "someone who pays less over the year may still have a worst month" {
  roster = exported("""
    alder,1,2026-01-01,Plus,30
    alder,1,2026-04-30,Free,0
    alder,1,2026-06-01,Fleet,37065
    """)

  expect of(roster, policy.common)
    == "{csv_header}alder,1,259574.00,258339.50,-1234.50,2026-04,1.00\n"
}

test "each row's figures are the model's, under any policy" (seed: Int, proposed: Policy) {
  var expected = "{csv_header}"
  for company in Company.all {
    for number in 1..=3 {
      history = made_up_customers.from_seed(seed, company, number).history
      before = model.bills(history, company.settings)
      after = model.bills(history, proposed)
      var worst = ",", most: Usd = 0
      for index, month in history.months {
        if after[index] - before[index] > most {
          most = after[index] - before[index]
          worst = "{month.period},{most}"
        }
      }

      totals = "{before.sum()},{after.sum()},{after.sum() - before.sum()}"
      expected.add("{company.name},{number},{totals},{worst}\n")
    }
  }

  expect of(:made_up(seed, 3), proposed) == expected
}
