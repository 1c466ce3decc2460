import sim

// Returns how long after `since` the last of the bytes was written.
fn write(bytes: Size, since: MonotonicTime) -> Duration {
  var written = 0
  pace(piece => written += piece.size, add => add(List.filled(bytes, u8(0)))) catch e {
    panic("{e}")
  }

  expect written == bytes
  Clock.monotonic() - since
}

test "two writers get half each, and then one gets it all" {
  sim.set_max_delay(0ms)
  start = Clock.monotonic()
  with Throttle = RateLimit.new(1000, start) {
    (short, long) = tasks.all(() => write(1000, start), () => write(4000, start))
    expect 1990ms <= short <= 2s and long == 5s
  }
}

test "a quiet hour doesn't earn a burst" {
  sim.set_max_delay(0ms)
  with Throttle = RateLimit.new(1000, Clock.monotonic()) {
    _ = tasks.sleep(1h)
    expect write(1000, Clock.monotonic()) == 900ms
  }
}

test "with no rate, nobody waits" {
  sim.set_max_delay(0ms)
  with Throttle = RateLimit.new(none, Clock.monotonic()) {
    expect write(100_000, Clock.monotonic()) == 0s
  }
}
