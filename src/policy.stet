// The settings of the single calculation, and the policies that are made from them.

pub table DayCount | description: Str {
  thirty           | "thirty-day months"
  real             | "real days"
}

// When a change takes effect.
pub table Timing | description: Str {
  at_once        | "at once"
  next_day       | "from the next day"
  next_month     | "from the next month"
}

// What's rounded to a whole cent.
pub table Rounding | description: Str {
  each_line        | "each credit and charge rounded"
  daily_rate       | "daily rates rounded down"
  once             | "each bill rounded once"
}

pub data Policy { days: DayCount, upgrades: Timing, downgrades: Timing, rounding: Rounding }

// These two reproduce the old functions.
pub const alder = Policy {
  days: :thirty,
  upgrades: :at_once,
  downgrades: :at_once,
  rounding: :each_line,
}

pub const birch = Policy {
  days: :real,
  upgrades: :at_once,
  downgrades: :next_month,
  rounding: :daily_rate,
}

// This is the proposal for the merged company.
pub const common = Policy {
  days: :real,
  upgrades: :next_day,
  downgrades: :next_month,
  rounding: :once,
}
