// Readings and deletions, and which readings count when several files have something to say about
// the same sensor and time.
import json { Json }
import ./periods { Period, Time }

// Senders number their batches in rising order, so of two batches the higher is the later. 0 comes
// before any batch.
pub type BatchNumber = Int where it >= 0

// One reading of a sensor. It keeps its batch's number for good, which lets any files be merged, in
// any order. The value is the bits of an F64.
pub data Reading { time: Time, batch: BatchNumber, value: u64 }

// A reading that's deleted for its value may be a correction, and the value that it replaced may
// still be in another file. So it leaves a blank, which says that its time has no reading, and wins
// over earlier batches as the correction did. These bits are a NaN, which no sender can write.
const blank_value: u64 = 0xffff_ffff_ffff_ffff

pub fn Reading.blank(self) -> Reading { Reading { ..self, value: blank_value } }
pub fn Reading.is_blank(self) -> Bool { @value == blank_value }

pub fn without_blanks(readings: [Reading]) -> List<Reading> {
  readings.filter(reading => not reading.is_blank())
}

// The readings have to be in order.
pub fn within(readings: [Reading], period: Period) -> [Reading] {
  rest = readings[readings.partition_point(reading => reading.time < period.first)..]
  rest[..rest.partition_point(reading => reading.time <= period.last)]
}

// The bits of a finite F64, as in a Reading. The list has it as a number, for people to read.
pub data Level { bits: u64 } where F64.from_bits(bits).is_finite()

pub fn Level.new(value: F64) -> Level { Level { bits: value.bits() } }

pub Level is StandIn {
  fn stand_in(self) -> F64 { F64.from_bits(@bits) }
  fn from_stand_in(take value: F64) -> Level? {
    if value.is_finite() { Level(value) } else { none }
  }
}

pub type Times = List<Time> where it.is_sorted()

// Which of its period's readings a deletion takes. A sender's limit selects them by value. A batch
// selects them by time, to delete what its own spikes had corrected.
pub type Selection = above(Level) | below(Level) | at(Times)

pub fn Selection.has(self, at: Time, value: u64) -> Bool {
  match self {
    :above(level) => F64.from_bits(value) > F64.from_bits(level.bits)
    :below(level) => F64.from_bits(value) < F64.from_bits(level.bits)
    :at(times) => has_time(times, at)
  }
}

fn has_time(times: Times, at: Time) -> Bool {
  claim result == times.has(at)

  times.get(times.partition_point(each => each < at)) == at
}

// Whether it has every reading that the other has.
fn Selection.covers(self, other: Selection) -> Bool {
  match (self, other) {
    (:above(own), :above(level)) => F64.from_bits(own.bits) <= F64.from_bits(level.bits)
    (:below(own), :below(level)) => F64.from_bits(own.bits) >= F64.from_bits(level.bits)
    else => self == other
  }
}

// Removes what earlier batches said about a period, for one sensor or, with none, for all. With a
// selection, it removes only those readings.
pub data Deletion {
  sensor: Text?,
  period: Period,
  batch: BatchNumber,
  selection: Selection? = none,
}

pub Deletion is Json { selection as "limit" }

pub fn Deletion.applies_to(self, sensor: Str) -> Bool {
  if @sensor is some(name) { name == sensor } else { true }
}

// Whether it takes such a reading from its period.
pub fn Deletion.selects(self, at: Time, value: u64) -> Bool {
  if @selection is some(selection) { selection.has(at, value) } else { true }
}

fn Deletion.reaches(self, sensor: Str, reading: Reading) -> Bool {
  reading.batch < @batch and @period.has(reading.time) and @applies_to(sensor)
}

// A reading that's hidden can simply be dropped, since all that it replaced is hidden too.
pub fn Deletion.hides(self, sensor: Str, reading: Reading) -> Bool {
  @selection is none and @reaches(sensor, reading)
}

// Whether its selection has the reading, which then leaves a blank.
pub fn Deletion.blanks(self, sensor: Str, reading: Reading) -> Bool {
  @selection is not none and @reaches(sensor, reading) and @selects(reading.time, reading.value)
}

pub spec fn Deletion.removes(self, sensor: Str, reading: Reading) -> Bool {
  @hides(sensor, reading) or (@blanks(sensor, reading) and not reading.is_blank())
}

// Whether it does all that the other does.
pub fn Deletion.covers(self, other: Deletion) -> Bool {
  claim every sensor: Text {
    every reading: Reading {
      (if result and other.hides(sensor, reading) { @hides(sensor, reading) })
        and if result and other.removes(sensor, reading) { @removes(sensor, reading) }
    }
  }

  @batch >= other.batch
    and @period.first <= other.period.first
    and other.period.last <= @period.last
    and (@sensor is none or @sensor == other.sensor)
    and (@selection is none
      or (@selection is some(own) and other.selection is some(theirs) and own.covers(theirs)))
}

pub spec fn is_covered(deletion: Deletion, deletions: [Deletion]) -> Bool {
  any each in deletions { each.covers(deletion) }
}

// Returns a deletion that does all that both do, and perhaps more.
pub fn Deletion.joined(self, other: Deletion) -> Deletion {
  claim every each: Deletion {
    if @covers(each) or other.covers(each) { result.covers(each) }
  }

  claim result.covers(self) and result.covers(other)

  Deletion {
    sensor: if @sensor == other.sensor { @sensor } else { none },
    period: @period.joined(other.period),
    batch: max(@batch, other.batch),
    selection: match (@selection, other.selection) {
      (some(own), some(theirs)) if own.covers(theirs) => copy own
      (some(own), some(theirs)) if theirs.covers(own) => copy theirs
      else => none
    },
  }
}

// The readings are in order of time, with no time twice.
pub spec fn is_ordered(readings: [Reading]) -> Bool {
  every j in 0..readings.size {
    every i in 0..j { readings[i].time < readings[j].time }
  }
}

// One of the readings is for the same time as this one, and is at least as new.
pub spec fn has_as_new(readings: [Reading], reading: Reading) -> Bool {
  any other in readings { other.time == reading.time and other.batch >= reading.batch }
}

// Joins two ordered runs of a sensor's readings. Where both have a time, the later batch wins.
pub fn overlay(left: [Reading], right: [Reading]) -> List<Reading> {
  proved require is_ordered(left) and is_ordered(right)
  claim is_ordered(result)
  claim every reading in result { left.has(reading) or right.has(reading) }
  claim every reading in left { has_as_new(result, reading) }
  claim every reading in right { has_as_new(result, reading) }

  var joined = List<Reading>(), l: Size = 0, r: Size = 0
  while l < left.size or r < right.size {
    invariant every reading in joined {
      (l == left.size or reading.time < left[l].time)
        and (r == right.size or reading.time < right[r].time)
    }

    if r == right.size or (l < left.size and left[l].time < right[r].time) {
      joined.push(left[l])
      l += 1
    } else if l == left.size or right[r].time < left[l].time {
      joined.push(right[r])
      r += 1
    } else {
      joined.push(if left[l].batch > right[r].batch { left[l] } else { right[r] })
      l += 1
      r += 1
    }
  }

  joined
}
