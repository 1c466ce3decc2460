// Defines the right answer to a search, and shows that it's the one that a user expects. The claims
// in other modules are in these terms. Nothing here runs.
import ./periods { Time }
import ./readings { Deletion, Reading, has_as_new, is_ordered }

pub spec fn is_hidden(reading: Reading, sensor: Str, deletions: [Deletion]) -> Bool {
  any deletion in deletions { deletion.hides(sensor, reading) }
}

// It's hidden, or it's deleted for its value, or it's the blank that such a reading left.
pub spec fn is_deleted(reading: Reading, sensor: Str, deletions: [Deletion]) -> Bool {
  reading.is_blank() or any deletion in deletions { deletion.removes(sensor, reading) }
}

// The reading was deleted, or was replaced by one that was.
pub spec fn is_buried(
  reading: Reading,
  all: [Reading],
  sensor: Str,
  deletions: [Deletion],
) -> Bool {
  any other in all {
    other.time == reading.time
      and other.batch >= reading.batch
      and is_deleted(other, sensor, deletions)
  }
}

// What a search of `stored` should return: for each time, the newest reading, unless it's deleted.
pub spec fn is_answer(
  answer: [Reading],
  stored: [Reading],
  sensor: Str,
  deletions: [Deletion],
) -> Bool {
  is_ordered(answer)
    and (every reading in answer {
      stored.has(reading) and not is_deleted(reading, sensor, deletions)
    })
    and (every reading in answer {
      every other in stored {
        if other.time == reading.time { other.batch <= reading.batch }
      }
    })
    and (every reading in stored {
      is_buried(reading, stored, sensor, deletions) or has_as_new(answer, reading)
    })
}

// It's one of the readings, or the blank of one that's deleted.
pub spec fn comes_from(
  reading: Reading,
  all: [Reading],
  sensor: Str,
  deletions: [Deletion],
) -> Bool {
  if reading.is_blank() {
    any source in all {
      source.time == reading.time
        and source.batch == reading.batch
        and is_deleted(source, sensor, deletions)
    }
  } else {
    all.has(reading)
  }
}

// It comes from the readings, and the deletions have nothing more to do to it.
spec fn is_left(reading: Reading, all: [Reading], sensor: Str, deletions: [Deletion]) -> Bool {
  comes_from(reading, all, sensor, deletions)
    and not is_hidden(reading, sensor, deletions)
    and (reading.is_blank() or not is_deleted(reading, sensor, deletions))
}

// What a scan of `stored` should find: the answer, and a blank for each time whose newest reading
// is deleted for its value.
pub spec fn is_scan(
  found: [Reading],
  stored: [Reading],
  sensor: Str,
  deletions: [Deletion],
) -> Bool {
  is_ordered(found)
    and (every reading in found { is_left(reading, stored, sensor, deletions) })
    and (every reading in stored {
      is_hidden(reading, sensor, deletions) or has_as_new(found, reading)
    })
}

// A search or a summary leaves the blanks out of a scan.
pub proof fn a_scan_without_blanks_is_the_answer(
  found: [Reading],
  stored: [Reading],
  sensor: Str,
  deletions: [Deletion],
) {
  require is_scan(found, stored, sensor, deletions)
  claim is_answer(found.filter(reading => not reading.is_blank()), stored, sensor, deletions)
}

// A search has only one right answer, since a batch has one value for a sensor at each time.
pub proof fn the_answer_is_unique(
  stored: [Reading],
  sensor: Str,
  deletions: [Deletion],
  one: [Reading],
  other: [Reading],
) {
  require every a in stored {
    every b in stored {
      if a.time == b.time and a.batch == b.batch { a == b }
    }
  }

  require is_answer(one, stored, sensor, deletions) and is_answer(other, stored, sensor, deletions)
  claim every reading in one { other.has(reading) }
  claim every reading in other { one.has(reading) }
}

// Whether the deletion takes such a reading from its period. Claims use this, and the code doesn't,
// so a slip in one would show.
pub spec fn is_selected(deletion: Deletion, at: Time, value: u64) -> Bool {
  match deletion.selection {
    none => true
    some(:above(level)) => F64.from_bits(value) > F64.from_bits(level.bits)
    some(:below(level)) => F64.from_bits(value) < F64.from_bits(level.bits)
    some(:at(times)) => times.has(at)
  }
}

// Deleting a corrected reading doesn't uncover the value that it corrected, and nothing else does.
pub proof fn nothing_comes_back(
  stored: [Reading],
  sensor: Str,
  deletions: [Deletion],
  answer: [Reading],
) {
  require is_answer(answer, stored, sensor, deletions)
  claim every shown in answer {
    every other in stored {
      if other.time == shown.time { other.batch <= shown.batch }
    }
  }

  claim every shown in answer {
    every deletion in deletions {
      if (deletion.sensor is none or deletion.sensor == sensor)
          and deletion.period.first <= shown.time <= deletion.period.last
          and is_selected(deletion, shown.time, shown.value) {
        shown.batch >= deletion.batch
      }
    }
  }
}

// A reading is only ever left out for a later value, or for a later deletion that names it or
// the value that replaced it.
pub proof fn nothing_else_is_lost(
  stored: [Reading],
  sensor: Str,
  deletions: [Deletion],
  answer: [Reading],
) {
  require is_answer(answer, stored, sensor, deletions)
  claim every reading in stored {
    (any shown in answer { shown.time == reading.time and shown.batch >= reading.batch })
      or any latest in stored {
        latest.time == reading.time
          and latest.batch >= reading.batch
          and (latest.is_blank() or any deletion in deletions {
            (deletion.sensor is none or deletion.sensor == sensor)
              and deletion.period.first <= latest.time <= deletion.period.last
              and deletion.batch > latest.batch
              and is_selected(deletion, latest.time, latest.value)
          })
      }
  }
}
