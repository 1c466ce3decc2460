// Reads a snapshot's current readings, in the order of a data file.
import ./combiner { Combiner }
import ./folder { Snapshot }
import ./periods { Period }
import ./readings { Reading, is_ordered }
import ./sorted_file { Block, list_blocks, read_block }

pub data Query { sensor: Text?, period: Period }

// `file` is a position in the snapshot's files.
data Location { file: Size, block: Block }

// Calls `visit` with a sensor's name and some of its readings, about a block at a time. It may be
// given none.
pub fn scan<E>(snapshot: Snapshot, query: Query, visit: fn(Str, [Reading]) fails E) {
  locations = locate(snapshot, query)
  for sensor in locations.keys().sorted() {
    blocks = locations.get(sensor) else panic("it's one of the keys")
    var combiner = Combiner.new(sensor, snapshot.deletions)
    for Location { file, block } in blocks.sorted_by(location => location.block.period.first) {
      wanted = inside(read_block(snapshot.files[file].file, block), query.period)
      if not wanted.is_empty() { visit(sensor, combiner.add(block.period.first, wanted)) }
    }

    visit(sensor, combiner.finish())
  }
}

// Finds each sensor's blocks that the query needs.
fn locate(snapshot: Snapshot, query: Query) -> Map<Text, List<Location>> {
  var locations = Map<Text, List<Location>>()
  for position, held in snapshot.files {
    for (sensor, block) in list_blocks(held.file, held.entry.readings, held.entry.period) {
      if (query.sensor is none or query.sensor == sensor) and block.period.overlaps(query.period) {
        locations.get_or_insert(sensor, []).push(Location { file: position, block })
      }
    }
  }

  locations
}

fn inside(take readings: List<Reading>, period: Period) -> List<Reading> {
  claim if is_ordered(old readings) { is_ordered(result) }

  readings.retain(reading => period.has(reading.time))
  readings
}
