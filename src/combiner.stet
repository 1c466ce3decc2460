// Works out a sensor's current readings from blocks that may overlap. Searches and merges both get
// their readings here.
import ./answers { is_scan }
import ./deletion_index { DeletionIndex }
import ./periods { Period, Time }
import ./readings { Deletion, Reading, has_as_new, is_ordered, overlay }

// Takes blocks in order of their starts. It holds on to a reading only while a block that's
// still to come could replace it, so its memory depends on how much they overlap, and not on how
// many there are.
pub type Combiner {
  pub readonly sensor: Text,
  pub readonly deletions: DeletionIndex,
  // Where the latest block began.
  pub readonly reached: Int = Int.min_value(),
  // The latest is first. One late reading can make a block span years, so a lot may be pending, and
  // this order lets `add` work at the end of the list and leave the rest alone.
  pending: List<Reading> = [],
  pub readonly given: ProofOnly<List<Reading>> = proof_only([]),
  pub readonly returned: ProofOnly<List<Reading>> = proof_only([]),
}
  claim is_scan(@returned + @pending.reversed(), @given, @sensor, @deletions.all)
  claim every reading in @returned { reading.time < @reached }

pub fn Combiner.new(sensor: Str, deletions: DeletionIndex) -> Combiner {
  claim result.given == [] and result.returned == []
  claim result.sensor == sensor and result.deletions.all == deletions.all

  Combiner { sensor, deletions }
}

// Adds a block that has nothing before `start`, and returns the readings that come before that,
// which are now final.
pub fn Combiner.add(edit self, start: Time, block: [Reading]) -> List<Reading> {
  proved require is_ordered(block)
  require start >= @reached and block.size > 0 and block[0].time >= start
  claim @given == old @given + block and @returned == old @returned + result
  claim @sensor == old @sensor and @deletions.all == old @deletions.all

  near = take_through(edit @pending, block[block.size - 1].time)
  split = near.find_where(reading => reading.time >= start) else near.size
  final = copy near[..split]
  kept = apply_deletions(block, @sensor, @deletions)
  joined = overlay(near[split..], kept)
  spec far = @pending.reversed()
  proof joining_keeps_the_answer(
    @returned + final,
    near[split..],
    far,
    @given,
    block,
    kept,
    joined,
    @sensor,
    @deletions.all,
  )
  @pending += joined.reversed()
  @reached = start
  @given = proof_only(@given + block)
  @returned = proof_only(@returned + final)
  final
}

// Returns the rest of the readings.
pub fn Combiner.finish(take self) -> List<Reading> {
  claim is_scan(
    (old self).returned + result,
    (old self).given,
    (old self).sensor,
    (old self).deletions.all,
  )

  @pending.reversed()
}

// Removes the readings up to `end` from a list that has the latest first, and returns them in
// order.
fn take_through(edit pending: List<Reading>, end: Time) -> List<Reading> {
  claim (old pending).reversed() == result + pending.reversed()
  claim every reading in result { reading.time <= end }
  claim if pending.last() is some(next) { next.time > end }

  kept = if pending.find_last_where(reading => reading.time > end) is some(at) { at + 1 } else { 0 }
  pending.split_off(kept).reversed()
}

// Leaves out the readings that are hidden, and blanks those that are deleted for their values.
pub fn apply_deletions(block: [Reading], sensor: Str, deletions: DeletionIndex) -> List<Reading> {
  proved require is_ordered(block) and block.size > 0
  claim is_scan(result, block, sensor, deletions.all)

  period = Period { first: block[0].time, last: block[block.size - 1].time }
  near = deletions.near(sensor, period)
  if near.is_empty() { return copy block }
  block.filter_map(reading => near.leaves(reading, :in_batch(reading.batch)))
}

// A block only has to be joined with the middle part of an answer, whose times it could share.
proof fn joining_keeps_the_answer(
  earlier: [Reading],
  middle: [Reading],
  later: [Reading],
  stored: [Reading],
  block: [Reading],
  kept: [Reading],
  joined: [Reading],
  sensor: Str,
  deletions: [Deletion],
) {
  require is_scan(earlier + middle + later, stored, sensor, deletions)
  require is_scan(kept, block, sensor, deletions)
  require every reading in kept {
    (every other in earlier { other.time < reading.time })
      and (every other in later { reading.time < other.time })
  }

  require is_ordered(joined)
  require every reading in joined { middle.has(reading) or kept.has(reading) }
  require every reading in middle { has_as_new(joined, reading) }
  require every reading in kept { has_as_new(joined, reading) }
  claim is_scan(earlier + joined + later, stored + block, sensor, deletions)
}
