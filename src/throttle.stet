// Shares a write rate among the worker's tasks. They queue for short turns, so each of those that's
// writing gets an equal part, and what one doesn't use goes to the others.
import io
import tasks

pub type BytesPerSecond = Int where it >= 1

const micros_per_second = 1_000_000
const turns_per_second = 100

// A writer gathers a whole turn in memory, so at a high rate the turns are shorter.
const max_turn_bytes = 64 * 1024

// How much unused time a writer may make up. Without it, syncs and late wakeups would hold the
// worker well below its rate.
const catch_up_micros = 100_000

// Times are in microseconds since the worker started.
pub type Schedule { rate: BytesPerSecond, booked_until: Int = 0, booked_bytes: Size = 0 }
  // No more is booked than the rate allows in that time.
  claim @booked_bytes * micros_per_second <= @booked_until * @rate

// Books the next turn, and returns when it ends. The bytes may be written then.
fn Schedule.book(edit self, bytes: Size, now: Int) -> Int {
  claim result == @booked_until and @booked_bytes == old @booked_bytes + bytes

  // Every turn is paid for in full, and a quiet spell earns almost nothing.
  claim (result - old @booked_until) * @rate >= bytes * micros_per_second
  claim (result - (now - catch_up_micros)) * @rate >= bytes * micros_per_second

  start = max(@booked_until, now - catch_up_micros)
  @booked_until = start + (bytes * micros_per_second).ceil_div(@rate)
  @booked_bytes += bytes
  @booked_until
}

pub shared port Throttle = RateLimit { turn_bytes, next_turn }

pub type RateLimit { schedule: Schedule?, started: MonotonicTime }

// With no rate, nobody ever waits.
pub fn RateLimit.new(rate: BytesPerSecond?, now: MonotonicTime) -> RateLimit {
  claim result.schedule?.rate == rate

  RateLimit { schedule: rate.map(limit => Schedule { rate: limit }), started: now }
}

fn RateLimit.turn_bytes(self) -> Int {
  schedule = @schedule else return max_turn_bytes
  min(schedule.rate.ceil_div(turns_per_second), max_turn_bytes)
}

// Returns how long to wait before writing the bytes.
fn RateLimit.next_turn(edit self, bytes: Size, now: MonotonicTime) -> Duration {
  // Every byte is booked, and the wait lasts until its turn has ended.
  claim if old @schedule is some(before) {
    @schedule is some(after)
      and after.rate == before.rate
      and after.booked_bytes == before.booked_bytes + bytes
      and result == (after.booked_until - (now - @started).micros()) * 1us
  }

  edit schedule = @schedule else return 0s
  elapsed = (now - @started).micros()
  (schedule.book(bytes, elapsed) - elapsed) * 1us
}

// Passes the bytes that `fill` gives on to `write`, as fast as the rate allows. They're gathered
// into whole turns, or a writer of small pieces would get a smaller part.
pub fn pace<E>(
  write: fn([u8]) fails io.Error,
  fill: fn(fn([u8]) fails io.Error | tasks.CancelReason) fails E | io.Error | tasks.CancelReason,
) {
  turn_bytes = Throttle.turn_bytes()
  var gathered = List<u8>()
  fill(bytes => {
    var rest = bytes
    while not rest.is_empty() {
      piece = rest.first_items(turn_bytes - gathered.size)
      gathered.extend(piece)
      rest = rest[piece.size..]
      if gathered.size == turn_bytes {
        write_in_turn(gathered, write)
        gathered.clear()
      }
    }
  })

  if not gathered.is_empty() { write_in_turn(gathered, write) }
}

fn write_in_turn(bytes: [u8], write: fn([u8]) fails io.Error) {
  wait = Throttle.next_turn(bytes.size, Clock.monotonic())
  if wait > 0s { _ = tasks.sleep(wait) }
  if tasks.cancel_reason() is some(reason) { fail reason }
  write(bytes)
}
