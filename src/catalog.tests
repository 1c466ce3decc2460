fn entry(number: FileNumber, first: Time, last: Time, clean_through: BatchNumber) -> Entry {
  Entry { number, bytes: 100, readings: 2, period: Period { first, last }, clean_through }
}

const deletion = Deletion { sensor: none, period: Period { first: 5, last: 15 }, batch: 3 }

fn two_files() -> Catalog {
  Catalog.empty()
    .after(:saved(1, entry(1, 0, 9, 1), [], none))
    .after(:saved(2, entry(2, 10, 19, 2), [], none))
}

test "a deletion is listed until the last file that it touches is rewritten" {
  deleted = two_files().after(:saved(3, none, [deletion], none))
  half_done = deleted.after(:merged([1], entry(3, 0, 4, 3)))
  expect half_done.deletions == [deletion]
  expect half_done.after(:merged([2], none))
    == Catalog { last_batch: 3, next_file: 4, files: [entry(3, 0, 4, 3)], deletions: [] }
}

test "a merge that began before a deletion doesn't clear it" {
  deleted = two_files().after(:saved(3, none, [deletion], none))
  expect deleted.after(:merged([1, 2], entry(3, 0, 19, 2))).deletions == [deletion]
}

test "a batch is accepted once, and numbers may have gaps" {
  expect not two_files().accepts(1) and not two_files().accepts(2)
  expect two_files().accepts(3) and two_files().accepts(70)
}
