// Times and periods, as they're typed, printed and saved.
import time

const earliest_micros = time.min_millis * 1000
const latest_micros = time.max_millis * 1000 + 999
pub const hour_micros = 3_600_000_000

// Microseconds since 1970, in the years that RFC 3339 can write.
pub type Time = Int where earliest_micros <= it <= latest_micros

// The times from `first` to `last`, including both.
pub data Period { first: Time, last: Time } where first <= last

// Reads an RFC 3339 time. One that's finer than a microsecond is refused, since rounding could turn
// two readings into one.
pub fn parse_time(text: Str) -> Time? {
  stamp = time.Timestamp.parse(text) catch _ { return none }
  if is_finer_than_micros(text) { return none }
  Time.of(stamp.moment().micros())
}

// This looks at the text, since a Timestamp drops the digits after the ninth.
fn is_finer_than_micros(text: [u8]) -> Bool {
  fraction = text.cut('.').1 else return false
  end = fraction.find_where(byte => not byte.is_digit()) else fraction.size
  end > 6 and fraction[6..end].any(digit => digit != '0')
}

pub fn format_time(at: Time) -> Text {
  time.format(Moment.checked_from_micros(at) else panic("every Time is a Moment"))
}

pub fn is_whole_hour(at: Time) -> Bool { at.floor_mod(hour_micros) == 0 }

// Returns the start of the UTC hour that the time is in.
pub fn hour_of(at: Time) -> Time {
  claim is_whole_hour(result) and result <= at < result + hour_micros

  at - at.floor_mod(hour_micros)
}

// With no boundary, nothing is before it.
pub fn is_before(at: Time, boundary: Time?) -> Bool { boundary is some(end) and at < end }

pub fn later(one: Time?, other: Time?) -> Time? {
  claim every at: Time {
    is_before(at, result) == (is_before(at, one) or is_before(at, other))
  }

  claim result == one or result == other

  if one is some(at) and not is_before(at, other) { one } else { other }
}

// Returns the period that begins at `from` and ends just before `until`, or none if that's empty.
// An end that's left out is open.
pub fn Period.between(from: Time?, until: Time?) -> Period? {
  claim every at: Time {
    (result is some(period) and period.has(at))
      == ((if from is some(start) { start <= at }) and (if until is some(end) { at < end }))
  }

  first = from else earliest_micros
  last = if until is some(end) { end - 1 } else { latest_micros }
  if first > last { return none }
  Period { first, last }
}

pub fn Period.all_time() -> Period { Period { first: earliest_micros, last: latest_micros } }

pub fn Period.has(self, at: Time) -> Bool { @first <= at <= @last }

// Returns the part that isn't before the boundary, if there is any.
pub fn Period.since(self, boundary: Time?) -> Period? {
  claim every at: Time {
    (result is some(part) and part.has(at))
      == (@has(at) and if boundary is some(start) { start <= at })
  }

  first = max(@first, boundary else @first)
  if first > @last { none } else { Period { first, last: @last } }
}

pub fn Period.overlaps(self, other: Period) -> Bool {
  claim every at: Time {
    if @has(at) and other.has(at) { result }
  }

  @first <= other.last and other.first <= @last
}

pub spec fn Period.covers(self, other: Period) -> Bool {
  @first <= other.first and other.last <= @last
}

// Returns the shortest period that covers both.
pub fn Period.joined(self, other: Period) -> Period {
  Period { first: min(@first, other.first), last: max(@last, other.last) }
}
