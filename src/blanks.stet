// Finds out which of a merge's blanks are still needed. One is spare if no other file has an older
// value for its time. It then stays spare, since a batch only adds newer values, and a merge none.
import io
import ./catalog { Entry }
import ./folder { LockedFolder, Snapshot }
import ./lookups { Opened, read_current, try_open }
import ./periods { Period, Time }
import ./readings { Deletion, Reading, within, without_blanks }
import ./scanning { everything, give_way, locate, scan }
import ./sorted_file { Damaged }

// The times are by sensor.
pub type NeededBlanks = all | just(times: Map<Text, Set<Time>>)

spec fn NeededBlanks.has(self, sensor: Str, at: Time) -> Bool {
  if self is :just(times) { times.get(sensor) is some(needed) and needed.has(at) }
}

// Returns the readings without the spare blanks.
pub fn NeededBlanks.keep(self, sensor: Str, readings: [Reading]) -> List<Reading> {
  claim result == readings.filter(reading => not reading.is_blank() or @has(sensor, reading.time))

  :just(times) = self else return copy readings
  needed = times.get(sensor) else return without_blanks(readings)
  readings.filter(reading => not reading.is_blank() or needed.has(reading.time))
}

// This comes before a merge writes, so that it doesn't hold other files while it waits for --rate.
pub fn find_needed_blanks(
  folder: LockedFolder,
  inputs: Snapshot,
  overlapping: [Entry],
) -> NeededBlanks {
  if overlapping.is_empty() { return :just(Map()) }

  others = overlapping.map(file => OtherFile {
    period: file.period,
    opened: try_open(folder, file, inputs.deletions),
  })

  var times = Map<Text, Set<Time>>()
  for sensor, blocks in locate(inputs.files, everything, :raw) {
    for location in blocks {
      blanks = read_current(inputs, sensor, location).filter(reading => reading.is_blank())
      for other in others {
        for blank in other.needs(sensor, blanks) {
          times.get_or_insert(sensor, Set()).add(blank.time)
        }
      }
    }
  }

  :just(times)
}

// Whether a merge of the inputs would leave out any of their blanks.
pub fn NeededBlanks.leaves_out_any(self, inputs: Snapshot) -> Bool {
  if self is :all { return false }
  var has_spare = false
  scan(inputs, everything, (sensor, readings) => {
    if @keep(sensor, readings).size < readings.size { has_spare = true }
    give_way()
  })

  has_spare
}

pub fn may_have_blanks(file: Entry, deletions: [Deletion]) -> Bool {
  file.blanks is not none or deletions.any(each => each.selection is not none and file.awaits(each))
}

// A file that can't be read may have a value for any time in its period. So no merge fails because
// of one that's damaged, or that the other lane has just merged away.
type OtherFile { period: Period, opened: Opened? }

// Returns the blanks for which the file may have an older value that isn't deleted.
fn OtherFile.needs(self, sensor: Str, blanks: [Reading]) -> List<Reading> {
  inside = within(blanks, @period)
  if inside.is_empty() { return [] }
  opened = @opened else return copy inside
  needed_by(opened, sensor, inside) catch Damaged(_) | io.Error(_) { copy inside }
}

// Returns the blanks for which it does have one.
fn needed_by(file: Opened, sensor: Str, blanks: [Reading]) -> List<Reading> {
  blocks = file.blocks.get(sensor) else return []
  var needed = List<Reading>()
  for location in blocks {
    near = within(blanks, location.block.period)
    if near.is_empty() { continue }
    stored = read_current(file.snapshot, sensor, location)
    needed += near.filter(blank => {
      within(stored, Period { first: blank.time, last: blank.time })
        .any(other => other.batch < blank.batch and not other.is_blank())
    })
  }

  needed
}
