// These run the real Python. Each amount was worked out by hand.
import ./samples {
  april, december, february, january, large, leap_february, medium, small, two_months,
}

test "Alder credits unused time, for an upgrade or a downgrade" {
  expect OldBilling.alder(two_months(small, april, [(16, large)])) == [25.00, 40.00]
  expect OldBilling.alder(two_months(large, december, [(16, small)])) == [25.00, 10.00]
}

test "Alder gives every month thirty days" {
  // Three days are left on February 28, and one on both January 30 and 31.
  expect OldBilling.alder(two_months(small, february, [(28, large)])) == [13.00, 40.00]
  expect OldBilling.alder(two_months(small, january, [(each(30, 31), large)])) == [11.00, 40.00]
}

test "Alder rounds the credit and the charge separately" {
  // 10.00 - 0.33 + 0.67, where the exact amount is 10.333.
  expect OldBilling.alder(two_months(small, april, [(30, medium)])) == [10.34, 20.00]
}

test "Birch charges an upgrade by real days, at daily rates that are rounded down" {
  // 10.00 + (1.29 - 0.32) * 16
  expect OldBilling.birch(two_months(small, january, [(16, large)])) == [25.52, 40.00]

  // 10.00 + (1.37 - 0.34) * 2
  expect OldBilling.birch(two_months(small, leap_february, [(28, large)])) == [12.06, 40.00]
}

test "Birch postpones a downgrade, and a later request replaces it" {
  expect OldBilling.birch(two_months(large, december, [(1, small)])) == [40.00, 10.00]
  expect OldBilling.birch(two_months(large, april, [(1, small), (9, medium)])) == [40.00, 20.00]
  expect OldBilling.birch(two_months(large, april, [(1, small), (9, large)])) == [40.00, 40.00]
}

test "Birch charges for an upgrade that's undone the same day" {
  // 10.00 + (1.33 - 0.33) * 15
  expect OldBilling.birch(two_months(small, april, [(16, large), (16, small)])) == [25.00, 10.00]
}
