// Works out a sensor's current readings from blocks that may overlap. Searches and merges both get
// their readings here.
import ./deletion_index { DeletionIndex }
import ./periods { Period, Time }
import ./readings { Deletion, Reading, covers, is_ordered, overlay }

pub spec fn is_hidden(reading: Reading, sensor: Str, deletions: [Deletion]) -> Bool {
  any deletion in deletions { deletion.hides(sensor, reading) }
}

// It's hidden, or it's deleted for its value, or it's the blank that such a reading left.
pub spec fn is_deleted(reading: Reading, sensor: Str, deletions: [Deletion]) -> Bool {
  reading.is_blank() or any deletion in deletions { deletion.removes(sensor, reading) }
}

// The reading was deleted, or was replaced by one that was.
pub spec fn is_buried(
  reading: Reading,
  all: [Reading],
  sensor: Str,
  deletions: [Deletion],
) -> Bool {
  any other in all {
    other.time == reading.time
      and other.batch >= reading.batch
      and is_deleted(other, sensor, deletions)
  }
}

// What a search of `stored` should return: for each time, the newest reading, unless it's deleted.
pub spec fn is_answer(
  answer: [Reading],
  stored: [Reading],
  sensor: Str,
  deletions: [Deletion],
) -> Bool {
  is_ordered(answer)
    and (every reading in answer {
      stored.has(reading) and not is_deleted(reading, sensor, deletions)
    })
    and (every reading in answer {
      every other in stored {
        if other.time == reading.time { other.batch <= reading.batch }
      }
    })
    and (every reading in stored {
      is_buried(reading, stored, sensor, deletions) or covers(answer, reading)
    })
}

// It's one of the readings, or the blank of one that's deleted.
pub spec fn comes_from(
  reading: Reading,
  all: [Reading],
  sensor: Str,
  deletions: [Deletion],
) -> Bool {
  if reading.is_blank() {
    any source in all {
      source.time == reading.time
        and source.batch == reading.batch
        and is_deleted(source, sensor, deletions)
    }
  } else {
    all.has(reading)
  }
}

// It comes from the readings, and the deletions have nothing more to do to it.
spec fn is_left(reading: Reading, all: [Reading], sensor: Str, deletions: [Deletion]) -> Bool {
  comes_from(reading, all, sensor, deletions)
    and not is_hidden(reading, sensor, deletions)
    and (reading.is_blank() or not is_deleted(reading, sensor, deletions))
}

// What a scan of `stored` should find: the answer, and a blank for each time whose newest reading
// is deleted for its value.
pub spec fn is_scan(
  found: [Reading],
  stored: [Reading],
  sensor: Str,
  deletions: [Deletion],
) -> Bool {
  is_ordered(found)
    and (every reading in found { is_left(reading, stored, sensor, deletions) })
    and (every reading in stored {
      is_hidden(reading, sensor, deletions) or covers(found, reading)
    })
}

// A search or a summary leaves the blanks out of a scan.
pub proof fn a_scan_without_blanks_is_the_answer(
  found: [Reading],
  stored: [Reading],
  sensor: Str,
  deletions: [Deletion],
) {
  require is_scan(found, stored, sensor, deletions)
  claim is_answer(found.filter(reading => not reading.is_blank()), stored, sensor, deletions)
}

// Takes blocks in order of their starts. It holds on to a reading only while a block that's
// still to come could replace it, so its memory depends on how much they overlap, and not on how
// many there are.
pub type Combiner {
  pub readonly sensor: Text,
  pub readonly deletions: DeletionIndex,
  // Where the latest block began.
  pub readonly reached: Int = Int.min_value(),
  // The latest is first. One late reading can make a block span years, so a lot may be pending, and
  // this order lets `add` work at the end of the list and leave the rest alone.
  pending: List<Reading> = [],
  pub readonly given: ProofOnly<List<Reading>> = proof_only([]),
  pub readonly returned: ProofOnly<List<Reading>> = proof_only([]),
}
  claim is_scan(@returned + @pending.reversed(), @given, @sensor, @deletions.all)
  claim every reading in @returned { reading.time < @reached }

pub fn Combiner.new(sensor: Str, deletions: DeletionIndex) -> Combiner {
  claim result.given == [] and result.returned == []
  claim result.sensor == sensor and result.deletions.all == deletions.all

  Combiner { sensor, deletions }
}

// Adds a block that has nothing before `start`, and returns the readings that come before that,
// which are now final.
pub fn Combiner.add(edit self, start: Time, block: [Reading]) -> List<Reading> {
  proved require is_ordered(block)
  require start >= @reached and block.size > 0 and block[0].time >= start
  claim @given == old @given + block and @returned == old @returned + result
  claim @sensor == old @sensor and @deletions.all == old @deletions.all

  near = take_through(edit @pending, block[block.size - 1].time)
  split = near.find_where(reading => reading.time >= start) else near.size
  final = copy near[..split]
  kept = apply_deletions(block, @sensor, @deletions)
  joined = overlay(near[split..], kept)
  spec far = @pending.reversed()
  proof joining_keeps_the_answer(
    @returned + final,
    near[split..],
    far,
    @given,
    block,
    kept,
    joined,
    @sensor,
    @deletions.all,
  )
  @pending += joined.reversed()
  @reached = start
  @given = proof_only(@given + block)
  @returned = proof_only(@returned + final)
  final
}

// Returns the rest of the readings.
pub fn Combiner.finish(take self) -> List<Reading> {
  claim is_scan(
    (old self).returned + result,
    (old self).given,
    (old self).sensor,
    (old self).deletions.all,
  )

  @pending.reversed()
}

// Removes the readings up to `end` from a list that has the latest first, and returns them in
// order.
fn take_through(edit pending: List<Reading>, end: Time) -> List<Reading> {
  claim (old pending).reversed() == result + pending.reversed()
  claim every reading in result { reading.time <= end }
  claim if pending.last() is some(next) { next.time > end }

  kept = if pending.find_last_where(reading => reading.time > end) is some(at) { at + 1 } else { 0 }
  pending.split_off(kept).reversed()
}

// Leaves out the readings that are hidden, and blanks those that are deleted for their values.
pub fn apply_deletions(block: [Reading], sensor: Str, deletions: DeletionIndex) -> List<Reading> {
  proved require is_ordered(block) and block.size > 0
  claim is_scan(result, block, sensor, deletions.all)

  period = Period { first: block[0].time, last: block[block.size - 1].time }
  near = deletions.near(sensor, period)
  if near.is_empty() { return copy block }
  block.filter_map(reading => near.leaves(reading, :in_batch(reading.batch)))
}

// A block only has to be joined with the middle part of an answer, whose times it could share.
proof fn joining_keeps_the_answer(
  earlier: [Reading],
  middle: [Reading],
  later: [Reading],
  stored: [Reading],
  block: [Reading],
  kept: [Reading],
  joined: [Reading],
  sensor: Str,
  deletions: [Deletion],
) {
  require is_scan(earlier + middle + later, stored, sensor, deletions)
  require is_scan(kept, block, sensor, deletions)
  require every reading in kept {
    (every other in earlier { other.time < reading.time })
      and (every other in later { reading.time < other.time })
  }

  require is_ordered(joined)
  require every reading in joined { middle.has(reading) or kept.has(reading) }
  require every reading in middle { covers(joined, reading) }
  require every reading in kept { covers(joined, reading) }
  claim is_scan(earlier + joined + later, stored + block, sensor, deletions)
}

// Merging some of the files doesn't change what a search returns, whatever is in the others, and
// whatever was deleted while the merge ran. history.stet adds what else it may leave out.
pub proof fn merging_keeps_the_answer(
  inputs: [Reading],
  merged: [Reading],
  others: [Reading],
  sensor: Str,
  deleted_before: [Deletion],
  deleted_since: [Deletion],
  answer: [Reading],
) {
  require is_scan(merged, inputs, sensor, deleted_before)
  claim if is_answer(answer, merged + others, sensor, deleted_before + deleted_since) {
    is_answer(answer, inputs + others, sensor, deleted_before + deleted_since)
  }
}

// A search has only one right answer, since a batch has one value for a sensor at each time.
pub proof fn the_answer_is_unique(
  stored: [Reading],
  sensor: Str,
  deletions: [Deletion],
  one: [Reading],
  other: [Reading],
) {
  require every a in stored {
    every b in stored {
      if a.time == b.time and a.batch == b.batch { a == b }
    }
  }

  require is_answer(one, stored, sensor, deletions) and is_answer(other, stored, sensor, deletions)
  claim every reading in one { other.has(reading) }
  claim every reading in other { one.has(reading) }
}

// Whether the deletion takes such a reading from its period. Claims use this, and the code doesn't,
// so a slip in one would show.
pub spec fn is_selected(deletion: Deletion, at: Time, value: u64) -> Bool {
  match deletion.selection {
    none => true
    some(:above(level)) => F64.from_bits(value) > F64.from_bits(level.bits)
    some(:below(level)) => F64.from_bits(value) < F64.from_bits(level.bits)
    some(:at(times)) => times.has(at)
  }
}

// Deleting a corrected reading doesn't uncover the value that it corrected, and nothing else does.
pub proof fn nothing_comes_back(
  stored: [Reading],
  sensor: Str,
  deletions: [Deletion],
  answer: [Reading],
) {
  require is_answer(answer, stored, sensor, deletions)
  claim every shown in answer {
    every other in stored {
      if other.time == shown.time { other.batch <= shown.batch }
    }
  }

  claim every shown in answer {
    every deletion in deletions {
      if (deletion.sensor is none or deletion.sensor == sensor)
          and deletion.period.first <= shown.time <= deletion.period.last
          and is_selected(deletion, shown.time, shown.value) {
        shown.batch >= deletion.batch
      }
    }
  }
}

// A reading is only ever left out for a later value, or for a later deletion that names it or
// the value that replaced it.
pub proof fn nothing_else_is_lost(
  stored: [Reading],
  sensor: Str,
  deletions: [Deletion],
  answer: [Reading],
) {
  require is_answer(answer, stored, sensor, deletions)
  claim every reading in stored {
    (any shown in answer { shown.time == reading.time and shown.batch >= reading.batch })
      or any latest in stored {
        latest.time == reading.time
          and latest.batch >= reading.batch
          and (latest.is_blank() or any deletion in deletions {
            (deletion.sensor is none or deletion.sensor == sensor)
              and deletion.period.first <= latest.time <= deletion.period.last
              and deletion.batch > latest.batch
              and is_selected(deletion, latest.time, latest.value)
          })
      }
  }
}
