// Shares a write rate among the worker's tasks. They queue for short turns, so each of those that's
// writing gets an equal part, and what one doesn't use goes to the others.
import tasks

pub type BytesPerSecond = Int where it >= 1

const micros_per_second = 1_000_000
const turns_per_second = 100

// How much unused time a writer may make up. Without it, syncs and late wakeups would hold the
// worker well below its rate.
const catch_up_micros = 100_000

// Times are in microseconds since the worker started.
pub type Schedule { rate: BytesPerSecond, booked_until: Int = 0, booked_bytes: Size = 0 }
  // No more is booked than the rate allows in that time.
  claim @booked_bytes * micros_per_second <= @booked_until * @rate

// Books the next turn, and returns when it ends. The bytes may be written then.
fn Schedule.book(edit self, bytes: Size, now: Int) -> Int {
  claim result == @booked_until and @booked_bytes == old @booked_bytes + bytes

  // Every turn is paid for in full, and a quiet spell earns almost nothing.
  claim (result - old @booked_until) * @rate >= bytes * micros_per_second
  claim (result - (now - catch_up_micros)) * @rate >= bytes * micros_per_second

  start = max(@booked_until, now - catch_up_micros)
  @booked_until = start + (bytes * micros_per_second).ceil_div(@rate)
  @booked_bytes += bytes
  @booked_until
}

pub shared port Throttle = Limit { next_turn }

pub type Limit { schedule: Schedule?, started: MonotonicTime }

// With no rate, nobody ever waits.
pub fn Limit.new(rate: BytesPerSecond?, now: MonotonicTime) -> Limit {
  Limit { schedule: rate.map(limit => Schedule { rate: limit }), started: now }
}

// Returns how many of the bytes fit in a turn, and how long to wait before writing those.
fn Limit.next_turn(edit self, wanted: Size, now: MonotonicTime) -> (Size, Duration) {
  edit schedule = @schedule else return (wanted, 0s)
  bytes = min(wanted, schedule.rate.ceil_div(turns_per_second))
  elapsed = (now - @started).micros()
  (bytes, (schedule.book(bytes, elapsed) - elapsed) * 1us)
}

// Passes the bytes on to `write` as fast as the rate allows.
pub fn pace<E>(bytes: [u8], write: fn([u8]) fails E) {
  var done = 0
  while done < bytes.size {
    (size, wait) = Throttle.next_turn(bytes.size - done, Clock.monotonic())
    if wait > 0s { _ = tasks.sleep(wait) }
    if tasks.cancel_reason() is some(reason) { fail reason }
    write(bytes[done..done + size])
    done += size
  }
}
