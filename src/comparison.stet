// Works out who would pay more under a new policy.
import time
import ./billing
import ./company { Company }
import ./customers { Customer, Habit, Id }
import ./history { Usd }
import ./policy { Policy }
import ./roster { Roster }

// What one customer pays in the year, under their company's old rules and under the new policy.
pub data Outcome { id: Id, habit: Habit, before: Usd, after: Usd }

pub fn Outcome.of(customer: Customer, proposed: Policy) -> Outcome {
  claim result.id == customer.id and result.habit == customer.habit
  claim result.after == billing.bills(customer.history, proposed).sum()
  claim match customer.id.company {
    :alder => result.before == billing.bills(customer.history, policy.alder).sum()
    :birch => result.before == billing.bills(customer.history, policy.birch).sum()
  }

  Outcome {
    id: customer.id,
    habit: customer.habit,
    before: billing.bills(customer.history, customer.id.company.settings).sum(),
    after: billing.bills(customer.history, proposed).sum(),
  }
}

pub fn Outcome.change(self) -> Usd {
  // The claims about the largest increases rely on this.
  claim @before + result == @after

  @after - @before
}

pub data Rise { period: time.YearMonth, increase: Usd }

// Returns the month whose bill rises most, and the earliest on a tie, or none if no bill rises.
pub fn worst_month(customer: Customer, proposed: Policy) -> Rise? {
  spec months = customer.history.months
  claim every index in 0..months.size {
    rise_in(index, customer, proposed) <= (result?.increase.units else 0)
  }

  claim if result is some(found) {
    found.increase > 0 and any index in 0..months.size {
      found.period == months[index].period
        and found.increase.units == rise_in(index, customer, proposed)
        and every earlier in 0..index {
          rise_in(earlier, customer, proposed) < found.increase.units
        }
    }
  }

  before = billing.bills(customer.history, customer.id.company.settings)
  after = billing.bills(customer.history, proposed)
  var worst: Rise? = none
  for index, month in customer.history.months {
    increase = after[index] - before[index]
    if increase > (worst?.increase else 0) { worst = Rise { period: month.period, increase } }
  }

  worst
}

spec fn rise_in(index: Int, customer: Customer, proposed: Policy) -> Int {
  before = billing.bills(customer.history, customer.id.company.settings)
  after = billing.bills(customer.history, proposed)
  after[index].units - before[index].units
}

pub fn outcomes(company: Company, roster: Roster, proposed: Policy) -> List<Outcome> {
  // Each of the company's customers is there once, with their own bills.
  claim result.size == roster.count(company)
  claim every index, outcome in result {
    outcome == Outcome.of(roster.customer(company, index), proposed)
  }

  claim if roster is :made_up(_, _) {
    every index, outcome in result { outcome.id == Id { company, name: "{index + 1}" } }
  }

  List.filled_by(roster.count(company), index => {
    Outcome.of(roster.customer(company, index), proposed)
  })
}

// `extra` is the total increase of those who pay more, and `saved` the total decrease of those who
// pay less.
pub data Tally {
  more: Int = 0,
  same: Int = 0,
  less: Int = 0,
  before: Usd = 0,
  after: Usd = 0,
  extra: Usd = 0,
  saved: Usd = 0,
}

pub fn Tally.of(group: [Outcome]) -> Tally {
  claim result.more == group.count(outcome => outcome.after > outcome.before)
  claim result.less == group.count(outcome => outcome.after < outcome.before)
  claim result.before == group.sum(outcome => outcome.before)
  claim result.after == group.sum(outcome => outcome.after)
  claim result.extra == group.sum(outcome => if outcome.after > outcome.before {
    outcome.after - outcome.before
  } else {
    0
  })

  // Every customer is counted once, and every cent of the change is somebody's.
  claim result.more + result.same + result.less == group.size
  claim result.after - result.before == result.extra - result.saved

  var tally = Tally {}
  for outcome in group {
    tally.before += outcome.before
    tally.after += outcome.after
    if outcome.change() > 0 {
      tally.more += 1
      tally.extra += outcome.change()
    } else if outcome.change() < 0 {
      tally.less += 1
      tally.saved -= outcome.change()
    } else {
      tally.same += 1
    }
  }

  tally
}

// Returns up to `limit` of those who pay more, with the largest increase first. Ties keep their
// order.
pub fn largest_increases(group: [Outcome], limit: Size) -> List<Outcome> {
  claim result.size == min(limit, group.count(outcome => outcome.after > outcome.before))
  claim every outcome in result { group.has(outcome) and outcome.after > outcome.before }
  claim every i in 1..result.size { result[i - 1].change() >= result[i].change() }

  // Nobody is listed again in place of someone else.
  claim every outcome in result {
    result.count(each => each == outcome) <= group.count(each => each == outcome)
  }

  // Nobody is left out for someone whose increase is smaller.
  claim every outcome in group {
    result.has(outcome) or every listed in result { listed.change() >= outcome.change() }
  }

  var increases = group.filter(outcome => outcome.change() > 0)
  increases.sort_by(outcome => -outcome.change())
  increases.truncate(limit)
  increases
}
