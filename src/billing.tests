import ./model
import ./old_billing { OldBilling }
import ./policy { Timing, alder, birch, common }
import ./samples {
  Sketch, april, every_policy, february, january, large, leap_february, medium, small, two_months,
}

test "Alder's setting matches its Python function" (sketch: Sketch) {
  history = sketch.history()
  expect bills(history, alder) == OldBilling.alder(history)
}

test "Birch's setting matches its Python function" (sketch: Sketch) {
  history = sketch.history()
  expect bills(history, birch) == OldBilling.birch(history)
}

test "the common policy charges each real day once" {
  // (10.00 * 16 + 40.00 * 15) / 31
  expect bills(two_months(small, january, [(16, large)]), common) == [24.52, 40.00]
  expect bills(two_months(small, february, [(28, large)]), common) == [10.00, 40.00]
  expect bills(two_months(large, april, [(1, small)]), common) == [40.00, 10.00]
}

test "half a cent rounds up" {
  dearer = Plan { name: "Dearer", price: 10.01 }
  expect bills(two_months(small, april, [(15, dearer)]), common) == [10.01, 10.01]
  expect bills(two_months(small, april, [(16, dearer)]), common) == [10.00, 10.01]
}

test "a change that's undone in time is free under the common policy" {
  tiny = Plan { name: "Tiny", price: 5.00 }
  requests: List<(Int, Plan)> = each(
    [(9, large), (9, medium)],
    [(1, small), (30, medium)],
    [(3, small), (12, tiny), (30, medium)],
    [(9, large), (9, small), (9, large), (9, medium)],
    [(3, small), (9, large), (9, tiny), (20, medium)],
  )
  expect bills(two_months(medium, april, requests), common) == [20.00, 20.00]
}

// The common policy, put another way: a day costs its share of the highest price that the customer
// wanted at any midnight of the month so far.
fn common_model(history: History) -> List<Usd> {
  var totals = List<Usd>(), wanted = history.first_plan.price
  for month in history.months {
    days = month.period.last_day().day
    var highest = wanted, sum: Usd = 0
    for day in 1..=days {
      if wanted > highest { highest = wanted }
      sum += highest
      for request in month.requests {
        if request.day == day { wanted = request.plan.price }
      }
    }

    totals.push(sum.div(days, :half_up))
  }

  totals
}

test "the common policy matches a day-by-day model" (sketch: Sketch) {
  history = sketch.history()
  expect bills(history, common) == common_model(history)
}

test "any settings put each day on the plan that the model does" (sketch: Sketch) {
  history = sketch.history()
  for settings in every_policy() {
    expect invoices(history, settings).map(invoice => invoice.plans)
      == model.months(history, settings).map(month => month.plans)
  }
}

test "any settings bill what the model does" (sketch: Sketch) {
  history = sketch.history()
  for settings in every_policy() {
    expect bills(history, settings) == model.bills(history, settings)
  }
}

// Generated histories seldom have a change in the last days of a month.
test "any settings bill what the model does, for changes at the ends of a month" {
  period = each(january, february, leap_february, april)
  days = [1, 28, 29, 30, 31].filter(day => day <= period.last_day().day)
  for first in days {
    for second in days.filter(day => day >= first) {
      for (one, other) in [(large, small), (small, large)] {
        history = two_months(medium, period, [(first, one), (second, other)])
        for settings in every_policy() {
          expect bills(history, settings) == model.bills(history, settings)
        }
      }
    }
  }
}

test "each way to count days and to round gives the amount that was worked out by hand" {
  (days, rounding, amount): (DayCount, Rounding, Usd) = each(
    (:thirty, :once, 13.33),        // (10.00 * 20 + 20.00 * 10) / 30
    (:thirty, :each_line, 13.34),   // 10.00 - 3.33 + 6.67
    (:thirty, :daily_rate, 13.30),  // 10.00 + (0.66 - 0.33) * 10
    (:real, :once, 12.86),          // (10.00 * 20 + 20.00 * 8) / 28
    (:real, :each_line, 12.85),     // 10.00 - 2.86 + 5.71
    (:real, :daily_rate, 12.88),    // 10.00 + (0.71 - 0.35) * 8
  )
  history = two_months(small, february, [(20, medium)])
  expect bills(history, Policy { ..common, days, rounding }) == [amount, 20.00]
}

test "no mix of settings gives a negative bill, or changes a quiet month's" (
  sketch: Sketch,
  settings: Policy,
) {
  history = sketch.history()
  for index, invoice in invoices(history, settings) {
    expect invoice.total >= 0
    if history.months[index].requests.is_empty() { expect invoice.total == invoice.plans[0].price }
  }
}
