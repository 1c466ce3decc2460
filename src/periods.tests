test parse_time {
  "1970-01-01T00:00:01Z"             => 1_000_000
  "1969-12-31T21:00:00.000001-03:00" => 1
  "1970-01-01T00:00:00.0000001Z"     => none
  "1970-01-01T00:00:00.0000000001Z"  => none
  "1972-06-30T23:59:60Z"             => 78_796_800_000_000
  "1972-07-01T00:00:00Z"             => 78_796_800_000_000
  "1970-01-01T00:00:00"              => none
  "2027-02-30T00:00:00Z"             => none
}

type Digit = Int where 0 <= it <= 9
type Micros = Int where 0 <= it <= 999_999
type Zeros = Int where 0 <= it <= 20

test "a time is read exactly, or refused" (micros: Micros, zeros: Zeros, last: Digit) {
  fraction = "{micros.zero_pad(6)}{"0".repeat(zeros)}{last}"
  text = each("1970-01-01T00:00:00.{fraction}Z", "1969-12-31T20:30:00.{fraction}-03:30")
  expect parse_time(text) == if last == 0 { Time(micros) } else { none }
}

test "a printed time reads back" (at: Time) { expect parse_time(format_time(at)) == at }

test "a period has its start, and not its end" {
  expect Period.between(5, 6) == Period { first: 5, last: 5 }
  expect Period.between(5, 5) is none
  expect Period.between(none, earliest_micros) is none
  expect Period.between(none, none) == Period { first: earliest_micros, last: latest_micros }
}

test "periods overlap only if they share a time" {
  period = Period { first: 1, last: 5 }
  expect period.overlaps(Period { first: 5, last: 9 })
  expect not period.overlaps(Period { first: 6, last: 9 })
  expect period.joined(Period { first: 6, last: 9 }) == Period { first: 1, last: 9 }
}
