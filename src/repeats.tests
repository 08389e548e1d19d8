import ./history { Plan }
import ./samples { header, large, medium, small, twin_of }

// Returns the plans that are left when one customer asks for these on one date.
fn kept_of(plans: [Plan]) -> List<Plan> {
  [row] = export.read("{header}alder,1,2026-04-16,Any,0") else panic("one row")
  skip(plans.map(plan => Row { ..row, plan })).map(kept => kept.plan)
}

test "a repeat is skipped, whether or not it's next to the first copy" {
  expect kept_of([]).is_empty()
  expect kept_of([small, small, small]) == [small]
  expect kept_of([small, large, small, large]) == [small, large]
  expect kept_of([small, large, small, medium]) == [small, large, medium]
}

test "another name or another price isn't a repeat" {
  plans: List<Plan> = [
    small,
    twin_of(small),
    Plan { ..small, name: "small" },
    Plan { ..small, price: 10.01 },
  ]
  expect kept_of(plans) == plans
}

test "a repeat that undoes a change of price is kept, once" {
  expect kept_of([medium, large, medium]) == [medium, large, medium]
  expect kept_of([medium, small, medium, medium]) == [medium, small, medium]
  expect kept_of([large, small, medium, large, small]) == [large, small, medium, small]
}

test "a repeat that undoes only a change of name is kept" {
  expect kept_of([small, twin_of(small), small]) == [small, twin_of(small), small]
}
