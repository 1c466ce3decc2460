import codec
import system { FakeDisk }
import ./periods { hour_micros }
import ./totals { Totals }

with Fs, Disk, FileInfo, FileControl = FakeDisk.new()

type Contents = List<(Text, Reading)>

fn run_of(sensor: Str, times: [Int]) -> Contents {
  times.map(time => (copy sensor, Reading { time, batch: 3, value: u64.wrap(time * 7) }))
}

fn encode(contents: Contents) -> List<u8> {
  var encoder = Encoder.new(), out = List<u8>()
  for (sensor, reading) in contents { encoder.add(sensor, [reading], edit out) }
  if encoder.finish(edit out) is some(description) {
    expect description.bytes == out.size and description.readings == contents.size
    expect description.period.first == contents.map(((_, reading)) => reading.time).min()
    expect description.period.last == contents.map(((_, reading)) => reading.time).max()
  }

  out
}

// Reads a file that's listed as having the `expected` readings' count and period.
fn decode(take bytes: List<u8>, expected: Contents) -> Contents {
  times = expected.map(((_, reading)) => reading.time).sorted()
  period = Period { first: times[0], last: times[times.size - 1] }
  Fs.files["data"] = bytes
  file = io.open("data")
  var contents = Contents()
  for (sensor, block) in list_blocks(file, expected.size, period, none) {
    for reading in read_block(file, block) { contents.push((sensor, reading)) }
  }

  contents
}

fn count_up(from: Int, count: Int) -> List<Int> { List.filled_by(count, i => from + i) }

test "a file reads back, however its blocks are filled" {
  count = each(1, block_readings - 1, block_readings, 2 * block_readings + 1)
  contents = run_of("az", count_up(-5, count)) + run_of("elevación", [-9, 4])
  expect decode(encode(contents), contents) == contents
}

// Folders are kept for years, and a round trip wouldn't notice a change to both directions.
test "a file that an earlier build saved is still read, and written the same" {
  hex = "ffffffffffffffff03000000000000000000000000c04440"
    + "40420f0000000000030000000000000000000000000000c0"
    + "000000000000000003000000000000000000000000000000"
    + "0200000000000000617a0200ffffffffffffffff40420f00000000008f38384c"
    + "0300000000000000c3a96c0100000000000000000000000000000000001d8c0397"
    + "4100000000000000d0a0b95c544d455247453031"
  saved = codec.from_hex(hex) else panic("it's hex")
  contents: Contents = [
    ("az", Reading { time: -1, batch: 3, value: F64(41.5).bits() }),
    ("az", Reading { time: 1_000_000, batch: 3, value: F64(-2.0).bits() }),
    ("él", Reading { time: 0, batch: 3, value: 0 }),
  ]

  expect decode(saved, contents) == contents and encode(contents) == saved
}

test "a file with no readings isn't written" { expect encode([]) == [] }

test "a merged file is no larger than its inputs" {
  first = run_of("az", count_up(0, each(1, block_readings, block_readings + 1)))
  second = run_of("az", count_up(9000, each(1, block_readings - 1, block_readings)))
  expect encode(first + second).size <= encode(first).size + encode(second).size
}

test "a change to any byte is noticed, and so is a file that's cut short" {
  contents = run_of("az", [1, 2]) + run_of("el", [1])
  whole = encode(contents)
  for at in 0..whole.size {
    var changed = copy whole
    changed[at] ^= 1
    expect decode(changed, contents) fails Damaged { .. }
    expect decode(copy whole[..at], contents) fails Damaged { .. }
  }
}

test "a file has to have the count and the period that it's listed with" {
  listed = each(
    run_of("az", [2, 5]),
    run_of("az", [1, 3, 5]),
    run_of("az", [3, 4, 5]),
    run_of("az", [2, 3, 4]),
    run_of("az", [2, 3, 6]),
  )
  expect decode(encode(run_of("az", [2, 3, 5])), listed) fails Damaged { .. }
}

// A merge passes readings on in pieces of any size, and has only booked room for full blocks.
test "a file is the same, whatever pieces its readings come in" {
  contents = run_of("az", count_up(0, block_readings + 700))
  readings = contents.map(((_, reading)) => reading)
  var encoder = Encoder.new(), out = List<u8>()
  for piece in readings.chunks(each(7, 600, block_readings, block_readings + 1)) {
    encoder.add("az", piece, edit out)
    encoder.add("az", [], edit out)
  }

  expect encoder.finish(edit out)?.bytes == out.size and out == encode(contents)
}

fn hours_from(first: Int, count: Int) -> List<Hour> {
  count_up(first, count).map(number => {
    readings = List.filled_by(number % 3 + 1, i => Reading { time: 0, batch: 1, value: u64(i) })
    Hour { start: number * hour_micros, totals: Totals.of(readings) }
  })
}

// The file also has one raw reading, after all of the hours.
fn encode_hours(hours: [Hour]) -> (List<u8>, Description) {
  var encoder = Encoder.new(), out = List<u8>()
  encoder.add("az", [Reading { time: 9000 * hour_micros, batch: 1, value: 0 }], edit out)
  encoder.add_hours("az", hours, edit out)
  description = encoder.finish(edit out) else panic("it has a reading")
  expect description.bytes == out.size and description.readings == hours.size + 1
  expect description.condensed == Condensed { hours: hours.size, first_raw: 9000 * hour_micros }
  (out, description)
}

fn decode_all_hours(take bytes: List<u8>, listed: Description) -> List<Hour> {
  Fs.files["data"] = bytes
  file = io.open("data")
  var hours = List<Hour>()
  for (_, block) in list_blocks(file, listed.readings, listed.period, listed.condensed) {
    match block.kind {
      :raw => _ = read_block(file, block)
      :hours => hours += read_hours(file, block)
    }
  }

  hours
}

test "hours read back, however their blocks are filled, and only if they're listed" {
  hours = hours_from(5, each(1, block_readings, 2 * block_readings + 1))
  (bytes, description) = encode_hours(hours)
  expect decode_all_hours(bytes, description) == hours
  expect decode_all_hours(bytes, Description { ..description, condensed: none }) fails Damaged {
    ..,
  }
}

test "a change to any byte of a file with hours is noticed" {
  (whole, description) = encode_hours(hours_from(0, 3))
  for at in 0..whole.size {
    var changed = copy whole
    changed[at] ^= 1
    expect decode_all_hours(changed, description) fails Damaged { .. }
  }
}

test "a merged file of hours is no larger than its inputs" {
  first = hours_from(0, each(1, block_readings, block_readings + 1))
  second = hours_from(4000, each(1, block_readings - 1))
  expect encode_hours(first + second).0.size
    <= encode_hours(first).0.size + encode_hours(second).0.size
}

test "blanks and empty hours are counted, if there are any" {
  expect encode_hours(hours_from(0, 2)).1.blanks is none

  var encoder = Encoder.new(), out = List<u8>()
  reading = Reading { time: 9000 * hour_micros, batch: 1, value: 0 }
  encoder.add("az", [reading], edit out)
  encoder.add("el", [reading.blank()], edit out)
  hours = hours_from(0, 2) + [Hour { start: 2 * hour_micros, totals: none }]
  encoder.add_hours("az", hours, edit out)
  description = encoder.finish(edit out) else panic("it has a reading")
  expect description.readings == 5
    and description.blanks == 2
    and decode_all_hours(out, description) == hours
}
