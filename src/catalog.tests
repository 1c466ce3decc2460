import ./readings { Level, Selection }

fn entry(number: FileNumber, first: Time, last: Time, clean_through: BatchNumber) -> Entry {
  Entry { number, bytes: 100, readings: 2, period: Period { first, last }, clean_through }
}

const deletion = Deletion { sensor: none, period: Period { first: 5, last: 15 }, batch: 3 }

fn two_files() -> Catalog {
  Catalog.empty()
    .after(:saved(1, entry(1, 0, 9, 1), [], none))
    .after(:saved(2, entry(2, 10, 19, 2), [], none))
}

test "a deletion is listed until the last file that it touches is rewritten" {
  deleted = two_files().after(:saved(3, none, [deletion], none))
  half_done = deleted.after(:merged([1], entry(3, 0, 4, 3)))
  expect half_done.deletions == [deletion]
  expect half_done.after(:merged([2], none))
    == Catalog { last_batch: 3, next_file: 4, files: [entry(3, 0, 4, 3)], deletions: [] }
}

test "a merge that began before a deletion doesn't clear it" {
  deleted = two_files().after(:saved(3, none, [deletion], none))
  expect deleted.after(:merged([1, 2], entry(3, 0, 19, 2))).deletions == [deletion]
}

test "a batch is accepted once, and numbers may have gaps" {
  expect not two_files().accepts(1) and not two_files().accepts(2)
  expect two_files().accepts(3) and two_files().accepts(70)
}

type Tick = Int where 0 <= it <= 2
type Sensor = az | el
type Side = above | below
data Line { sensor: Sensor?, ends: (Tick, Tick), limit: (Side, Tick)? }

fn Line.in_batch(self, batch: BatchNumber) -> Deletion {
  (a, b) = @ends
  Deletion {
    sensor: @sensor.map(sensor => copy sensor.name),
    period: Period { first: min(a, b), last: max(a, b) },
    batch,
    selection: @limit.map(((side, level)) => match side {
      :above => Selection.above(Level(F64(level)))
      :below => Selection.below(Level(F64(level)))
    }),
  }
}

// Whether the one hides each reading that the other does, and removes each that it blanks.
fn does_all_of(one: Deletion, other: Deletion) -> Bool {
  readings =
    List.filled_by(15, i => Reading { time: i % 3, batch: 1, value: F64(i / 3 - 1).bits() })
  ["az", "el"].all(sensor => readings.all(reading => {
    one.hides(sensor, reading)
      or (not other.hides(sensor, reading)
        and (one.blanks(sensor, reading) or not other.blanks(sensor, reading)))
  }))
}

test "a deletion stays listed just until a later one does all that it does" (lines: List<Line>) {
  var list = two_files(), sent = List<Deletion>()
  for done, line in lines {
    sent.push(line.in_batch(done + 3))
    list = list.after(:saved(done + 3, none, sent[done..], none))
  }

  expect list.deletions == sent.filter(each => {
    not sent.any(later => later.batch > each.batch and does_all_of(later, each))
  })
}
