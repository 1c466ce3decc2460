// Finds the values in a merge's input that later batches have corrected in other files. The merge
// can leave those out, since a correction is only ever replaced by a later one, or deleted along
// with all that it corrected.
import io
import ./catalog { Entry }
import ./folder { LockedFolder, Snapshot }
import ./lookups { Opened, read_current, try_open }
import ./periods { Period, Time }
import ./readings { Reading, within }
import ./scanning { Location, everything, give_way, locate }
import ./sorted_file { Damaged }

// For each sensor, the periods in which all of the input's readings are corrected. They're in
// order, and don't overlap.
pub type Corrected { runs: Map<Text, List<Period>> }

pub fn Corrected.is_empty(self) -> Bool { @runs.is_empty() }

// Returns the readings without the corrected ones.
pub fn Corrected.keep(self, sensor: Str, take readings: List<Reading>) -> List<Reading> {
  if @runs.get(sensor) is some(runs) {
    readings.retain(reading => {
      next = runs.partition_point(run => run.last < reading.time)
      not (runs.get(next) is some(run) and run.has(reading.time))
    })
  }

  readings
}

// A corrector that can't be read is passed over, so a value goes only if its correction was seen.
// They're opened one at a time, and only the blocks that share a sensor and a period are read.
pub fn find_corrected(folder: LockedFolder, input: Snapshot, correctors: [Entry]) -> Corrected {
  require input.files.size == 1

  own = locate(input.files, everything, :raw)
  var runs = Map<Text, List<Period>>()
  for file in correctors {
    give_way()
    other = try_open(folder, file, input.deletions) else continue
    for sensor, theirs in other.blocks {
      var found = List<Period>()
      for location in own.get(sensor) else [] {
        near = blocks_in(theirs, location.block.period)
        if near.is_empty() { continue }
        readings = read_current(input, sensor, location)
        for block in near { found += corrected_runs(readings, other, sensor, block) }
      }

      if not found.is_empty() { add_runs(edit runs.get_or_insert(sensor, []), found) }
    }
  }

  Corrected { runs }
}

// The blocks have to be one sensor's, from one file.
fn blocks_in(blocks: [Location], period: Period) -> [Location] {
  rest = blocks[blocks.partition_point(each => each.block.period.last < period.first)..]
  rest[..rest.partition_point(each => each.block.period.first <= period.last)]
}

// Returns the period of each run of the readings for which the block has later values or blanks.
fn corrected_runs(
  readings: [Reading],
  other: Opened,
  sensor: Str,
  location: Location,
) -> List<Period> {
  near = within(readings, location.block.period)
  if near.is_empty() { return [] }
  stored = read_current(other.snapshot, sensor, location) catch Damaged(_) | io.Error(_) {
    return []
  }

  near
    .chunks_by(reading => is_corrected(reading, stored))
    .filter(run => is_corrected(run[0], stored))
    .map(run => Period { first: run[0].time, last: run[run.size - 1].time })
}

fn is_corrected(reading: Reading, stored: [Reading]) -> Bool {
  claim if result {
    any other in stored { other.time == reading.time and other.batch > reading.batch }
  }

  at = stored.partition_point(other => other.time < reading.time)
  stored.get(at) is some(other) and other.time == reading.time and other.batch > reading.batch
}

fn add_runs(edit runs: List<Period>, more: [Period]) {
  all = (replace(edit runs, []) + more).sorted_by(run => run.first)
  for run in all {
    if edit runs.last() is some(last) and last.overlaps(run) {
      last = last.joined(run)
    } else {
      runs.push(run)
    }
  }
}
