import ./periods { Time }
import ./readings { Deletion }

const planner = Planner.new(64_000)
const plenty = 1_000_000

// Each file is given as its size and its first and last times. They're numbered from 1.
fn list_of(files: [(Size, Time, Time)]) -> Catalog {
  var list = Catalog.empty()
  for (bytes, first, last) in files {
    period = Period { first, last }
    entry = Entry { number: list.next_file, bytes, readings: 1, period, clean_through: 1 }
    list = list.after(:saved(list.last_batch + 1, entry, [], none))
  }

  list
}

fn in_a_row(count: Int, bytes: Size) -> List<(Size, Time, Time)> {
  List.filled_by(count, i => (bytes, Time(i * 10), Time(i * 10 + 9)))
}

fn chosen(
  list: Catalog,
  lane: Lane = :general,
  room: Int = plenty,
  busy: [FileNumber] = [],
) -> List<Int> {
  (planner.choose(list, Set.of(busy), lane, room) else []).map(file => Int(file.number))
}

test "four files of a size are merged, but not three, and not full ones" {
  expect chosen(list_of(in_a_row(4, 100))) == [1, 2, 3, 4]
  expect chosen(list_of(in_a_row(3, 100) + [(5000, 50, 59)])) == []
  expect chosen(list_of(in_a_row(4, 16_000))) == [1, 2, 3, 4]
  expect chosen(list_of(in_a_row(4, 16_001))) == []
}

test "a merge takes as many neighbors in time as it has room for" {
  expect chosen(list_of(in_a_row(20, 100))).size == 16
  expect chosen(list_of(in_a_row(6, 100).reversed()), room: 599) == [6, 5, 4, 3, 2]
  expect chosen(list_of(in_a_row(6, 100)), room: 399) == []
  expect chosen(list_of(in_a_row(6, 16_000))) == [1, 2, 3, 4]
}

test "busy files are left alone, and the quick lane leaves large ones" {
  expect chosen(list_of(in_a_row(5, 100)), busy: [2]) == [1, 3, 4, 5]
  expect chosen(list_of(in_a_row(4, 1000)), :quick) == [1, 2, 3, 4]
  expect chosen(list_of(in_a_row(4, 1001)), :quick) == []
}

test "two files of a size are merged early if they mostly overlap" {
  expect chosen(list_of([(100, 0, 10), (100, 5, 15)])) == [1, 2]
  expect chosen(list_of([(100, 7, 7), (100, 7, 7)])) == [1, 2]
  expect chosen(list_of([(100, 0, 10), (100, 6, 16)])) == []
  expect chosen(list_of([(100, 0, 10), (5000, 0, 10)])) == []
  expect chosen(list_of([(32_000, 0, 10), (32_001, 0, 10)])) == []
}

test "late files are merged with each other, and not with current ones" {
  old_and_current = in_a_row(3, 100) + [(60_000, -100, -1), (100, -50, -50)]
  expect chosen(list_of(old_and_current)) == []
  expect chosen(list_of(old_and_current + [(100, -9, -9), (100, -7, -7), (100, -5, -5)]))
    == [5, 6, 7, 8]
}

test "a file with deleted readings is rewritten, even if it's over the largest size" {
  deletion = Deletion { sensor: none, period: Period { first: 12, last: 13 }, batch: 9 }
  list = list_of(in_a_row(3, 70_000)).after(:saved(9, none, [deletion], none))
  expect chosen(list) == [2]
  expect chosen(list, room: 69_999) == [] and chosen(list, busy: [2]) == []
}

type Bytes = Int where 1 <= it <= 70_000
type Tick = Int where 0 <= it <= 30

// Intake may be waiting for the backlog, so no other work can come before it.
test "whenever there's a backlog, the next merge makes it smaller" (
  files: List<(Bytes, Tick, Tick)>,
  deleted: List<(Tick, Tick)>,
) {
  saved = list_of(files.map(((bytes, a, b)) => (Size(bytes), Time(min(a, b)), Time(max(a, b)))))
  batch = saved.last_batch + 1
  deletions = deleted.map(((a, b)) => {
    Deletion { sensor: none, period: Period { first: min(a, b), last: max(a, b) }, batch }
  })

  list = saved.after(:saved(batch, none, deletions, none))
  backlog = planner.backlog(list, Set())
  if backlog > 0 {
    inputs = chosen(list, room: planner.max_file_bytes).map(number => FileNumber(number))
    expect inputs.size >= 4 and planner.backlog(list, Set.of(inputs)) <= backlog - inputs.size
  }
}

test "only piles count as a backlog" {
  list = list_of(in_a_row(5, 100) + in_a_row(3, 5000))
  expect planner.backlog(list, Set()) == 5 and planner.backlog(list, Set.of([1, 2])) == 0
}
