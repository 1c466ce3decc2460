import math

fn totals(values: [F64]) -> Totals {
  Totals.of(values.map(value => Reading { time: 0, batch: 1, value: value.bits() }))
}

fn columns(values: List<F64>) -> Text { totals(values).columns() }

test columns {
  [10.0, 12.0, 14.0]       => "3 10 14 12"
  [-1.5, 0.5]              => "2 -1.5 0.5 -0.5"
  [0.1, 0.1, 0.1]          => "3 0.1 0.1 0.1"
  [1.5e308, 1.5e308]       => "2 1.5e+308 1.5e+308 1.5e+308"
  [1e300, 3.0, -1e300]     => "3 -1e+300 1e+300 1"
  [5e-324, 5e-324, 1e-323] => "3 5e-324 1e-323 5e-324"
  [-5e-324, -0.0, 0.0]     => "3 -5e-324 0 0"
}

test "the mean lies from the least to the greatest, and grouping changes nothing" (
  some_values: List<F64>,
  other_values: List<F64>,
) {
  left = some_values.filter(value => value.is_finite())
  right = other_values.filter(value => value.is_finite())
  if left.is_empty() or right.is_empty() { return }

  whole = totals(left + right)
  expect totals(left).plus(totals(right)) == whole and totals(right).plus(totals(left)) == whole
  expect (left + right).any(value => value <= whole.mean())
  expect (left + right).any(value => value >= whole.mean())
}

test "the sum agrees with the library's" (values: List<F64>) {
  finite = values.filter(value => value.is_finite())
  expected = math.exact_sum(finite)
  if finite.is_empty() or not expected.is_finite() { return }
  expect Totals { ..totals(finite), count: 1 }.mean() == expected
}

test "any number of equal values have that mean" (value: F64) {
  if not value.is_finite() { return }
  expect totals(List.filled(each(1, 3, 5000), value)).mean() == value
}
