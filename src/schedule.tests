import ./policy { alder, birch, common }
import ./samples {
  april, february, january, large, leap_february, medium, month_with, small, twin_of,
}

// Describes April for a customer who begins it on Medium, as in "10 Medium, 20 Large".
fn runs(settings: Policy, requests: [(Int, Plan)]) -> Text {
  plans = daily_plans(medium, month_with(april, requests), settings)
  plans.chunks_by(plan => plan.name).map(run => "{run.size} {run[0].name}").join(", ")
}

test "there's a plan for each real day, however the days are counted" {
  (period, days) = each((january, 31), (february, 28), (leap_february, 29), (april, 30))
  expect daily_plans(small, Month { period }, each(alder, birch, common))
    == List.filled(days, small)
}

test "an upgrade starts when the policy says" {
  expect runs(each(alder, birch), [(11, large)]) == "10 Medium, 20 Large"
  expect runs(common, [(11, large)]) == "11 Medium, 19 Large"
  expect runs(common, [(30, large)]) == "30 Medium"
}

test "an upgrade can wait for the next month" {
  expect runs(Policy { ..common, upgrades: :next_month }, [(1, large)]) == "30 Medium"
}

test "a downgrade starts when the policy says" {
  expect runs(alder, [(1, small)]) == "30 Small"
  expect runs(each(birch, common), [(1, small)]) == "30 Medium"
  expect runs(Policy { ..common, downgrades: :next_day }, [(1, small)]) == "1 Medium, 29 Small"
}

test "a move to a plan with the same price is treated as an upgrade" {
  expect runs(common, [(11, twin_of(medium))]) == "11 Medium, 19 Twin"
}

test "a request replaces the change that's waiting" {
  expect runs(common, [(11, large), (11, medium)]) == "30 Medium"
  expect runs(common, [(5, small), (11, large)]) == "11 Medium, 19 Large"
  expect runs(common, [(11, large), (11, small), (20, large)]) == "20 Medium, 10 Large"
}

test "going back after an upgrade has started is a downgrade" {
  expect runs(common, [(11, large), (12, medium)]) == "11 Medium, 19 Large"
  expect runs(birch, [(11, large), (11, medium)]) == "10 Medium, 20 Large"
}

test "the next month begins with the last plan that was asked for" {
  expect closing_plan(medium, month_with(april, [(2, large), (30, small)])) == small
  expect closing_plan(medium, Month { period: april }) == medium
}
