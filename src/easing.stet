// How much intake gives way to merging. The backlog is the number of files in piles.
import ./planner { pile_size }

// Any lower limit would act like this one, since a smaller backlog isn't a pile.
pub type BacklogLimit = Int where it >= pile_size, "must be at least 4"

pub type Pace = full_speed | pause(milliseconds: Int) | stop

const longest_pause_ms = 1000

// Pauses begin at half of the limit and grow steadily, so that intake can settle at the speed that
// merging keeps up with, and seldom has to stop.
pub fn pace(backlog: Size, limit: BacklogLimit) -> Pace {
  claim (result is :stop) == (backlog >= limit)
  claim (result is :full_speed) == (backlog <= limit / 2)
  claim if result is :pause(milliseconds) { 0 < milliseconds <= 1000 }

  threshold = limit / 2
  if backlog >= limit { return :stop }
  if backlog <= threshold { return :full_speed }
  :pause(((backlog - threshold) * longest_pause_ms).ceil_div(limit - threshold))
}

test pace {
  0, 32  => :full_speed
  16, 32 => :full_speed
  17, 32 => :pause(63)
  24, 32 => :pause(500)
  31, 32 => :pause(938)
  32, 32 => :stop
  4, 4   => :stop
}
