// What a customer asked for, and when. It says nothing about what that costs.
import time

pub type Usd = Decimal(2)
pub type Price = Usd where 0 <= it <= 1_000_000

// The price is for a whole month.
pub data Plan { name: Text, price: Price }

// A request to move to a plan, made on a day of the month.
pub data Request { day: time.Day, plan: Plan }

// Requests are listed in the order they were made.
pub data Month { period: time.YearMonth, requests: List<Request> = [] }
  where every request in requests { request.day <= days_in(period) },
    every i in 1..requests.size { requests[i - 1].day <= requests[i].day }

pub data History { first_plan: Plan, months: List<Month> }
  where months.size >= 1,
    every i in 1..months.size { months[i - 1].period.months_until(months[i].period) == 1 }

pub fn days_in(period: time.YearMonth) -> Int {
  // The claims about bills rely on this too, so it has its own, from the calendar.
  claim result == match period.month {
    2 if period.year % 4 == 0 and (period.year % 100 != 0 or period.year % 400 == 0) => 29
    2 => 28
    4 | 6 | 9 | 11 => 30
    else => 31
  }

  time.days_in_month(period.year, period.month)
}

pub fn Month.date_of(self, request: Request) -> Text { "{@period}-{request.day.zero_pad(2)}" }

pub Plan is Shown {
  fn text(self) -> Text { "{@name} (${@price})" }
}
