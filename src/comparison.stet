// Works out who would pay more under a new policy.
import ./billing
import ./company { Company }
import ./customers { Customer, Habit, Id }
import ./history { Usd }
import ./policy { Policy }

// What one customer pays in the year, under their company's old rules and under the new policy.
pub data Outcome { id: Id, habit: Habit, before: Usd, after: Usd }

pub fn Outcome.of(customer: Customer, proposed: Policy) -> Outcome {
  Outcome {
    id: customer.id,
    habit: customer.habit,
    before: billing.bills(customer.history, customer.id.company.settings).sum(),
    after: billing.bills(customer.history, proposed).sum(),
  }
}

pub fn Outcome.change(self) -> Usd { @after - @before }

pub fn outcomes(
  company: Company,
  seed: Int,
  customer_count: Size,
  proposed: Policy,
) -> List<Outcome> {
  List.filled_by(customer_count, index => {
    Outcome.of(customers.made_up(seed, Id { company, number: index + 1 }), proposed)
  })
}

// `extra` is the total increase of those who pay more, and `saved` the total decrease of those who
// pay less.
pub data Tally {
  more: Int = 0,
  same: Int = 0,
  less: Int = 0,
  before: Usd = 0,
  after: Usd = 0,
  extra: Usd = 0,
  saved: Usd = 0,
}

pub fn Tally.of(group: [Outcome]) -> Tally {
  claim result.more == group.count(outcome => outcome.after > outcome.before)
  claim result.less == group.count(outcome => outcome.after < outcome.before)
  claim result.before == group.sum(outcome => outcome.before)
  claim result.after == group.sum(outcome => outcome.after)

  // Every customer is counted once, and every cent of the change is somebody's.
  claim result.more + result.same + result.less == group.size
  claim result.after - result.before == result.extra - result.saved

  var tally = Tally {}
  for outcome in group {
    tally.before += outcome.before
    tally.after += outcome.after
    if outcome.change() > 0 {
      tally.more += 1
      tally.extra += outcome.change()
    } else if outcome.change() < 0 {
      tally.less += 1
      tally.saved -= outcome.change()
    } else {
      tally.same += 1
    }
  }

  tally
}

// Returns up to `limit` of those who pay more, with the largest increase first. Ties keep their
// order.
pub fn largest_increases(group: [Outcome], limit: Size) -> List<Outcome> {
  var increases = group.filter(outcome => outcome.change() > 0)
  increases.sort_by(outcome => -outcome.change())
  increases.truncate(limit)
  increases
}
