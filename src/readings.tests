fn at(time: Time, batch: BatchNumber) -> Reading { Reading { time, batch, value: u64(batch) } }

test "the later batch wins, whichever side it's on" {
  left = [at(1, 1), at(2, 5), at(4, 1)]
  right = [at(2, 3), at(3, 3), at(4, 3)]
  expected = [at(1, 1), at(2, 5), at(3, 3), at(4, 3)]
  expect overlay(left, right) == expected and overlay(right, left) == expected
  expect overlay(left, []) == left
}

test "a deletion hides only its sensor's earlier batches, in its period" {
  deletion = Deletion { sensor: "az", period: Period { first: 2, last: 3 }, batch: 5 }
  expect deletion.hides("az", at(2, 4)) and deletion.hides("az", at(3, 4))
  expect not deletion.hides("az", at(1, 4)) and not deletion.hides("az", at(4, 4))
  expect not deletion.hides("az", at(2, 5)) and not deletion.hides("el", at(2, 4))
  expect Deletion { ..deletion, sensor: none }.hides("el", at(2, 4))
}
