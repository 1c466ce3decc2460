fn at(time: Time, batch: BatchNumber) -> Reading { Reading { time, batch, value: u64(batch) } }

test "the later batch wins, whichever side it's on" {
  left = [at(1, 1), at(2, 5), at(4, 1)]
  right = [at(2, 3), at(3, 3), at(4, 3)]
  expected = [at(1, 1), at(2, 5), at(3, 3), at(4, 3)]
  expect overlay(left, right) == expected and overlay(right, left) == expected
  expect overlay(left, []) == left
}

test "a deletion hides only its sensor's earlier batches, in its period" {
  deletion = Deletion { sensor: "az", period: Period { first: 2, last: 3 }, batch: 5 }
  expect deletion.hides("az", at(2, 4)) and deletion.hides("az", at(3, 4))
  expect not deletion.hides("az", at(1, 4)) and not deletion.hides("az", at(4, 4))
  expect not deletion.hides("az", at(2, 5)) and not deletion.hides("el", at(2, 4))
  expect Deletion { ..deletion, sensor: none }.hides("el", at(2, 4))
}

test "a deletion with a limit blanks only its sensor's earlier readings in its period, past the limit" {
  period = Period { first: 2, last: 3 }
  deletion = Deletion { sensor: "az", period, batch: 5, selection: :above(Level(900.0)) }
  spike = Reading { time: 2, batch: 4, value: F64(999).bits() }
  expect deletion.blanks("az", spike) and not deletion.hides("az", spike)
  expect not deletion.blanks("el", spike)
  expect not deletion.blanks("az", Reading { ..spike, time: each(1, 4) })
  expect not deletion.blanks("az", Reading { ..spike, batch: 5 })
  expect not deletion.blanks("az", Reading { ..spike, value: each(900.0, -999.0).bits() })
}

test "a value that equals a limit isn't past it, and -0 equals 0" {
  (value, limit, is_above, is_below) = each(
    (900.0, 900.0, false, false),
    (900.0000000000001, 900.0, true, false),
    (-0.0, 0.0, false, false),
    (0.0, -0.0, false, false),
    (-5e-324, 0.0, false, true),
    (-999.0, -40.5, false, true),
    (-1.0, -40.5, true, false),
    (F64.max_value(), -F64.max_value(), true, false),
  )

  expect Selection.above(Level(limit)).has(0, value.bits()) == is_above
  expect Selection.below(Level(limit)).has(0, value.bits()) == is_below
}
