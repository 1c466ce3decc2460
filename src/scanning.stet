// Reads a snapshot's current readings and condensed hours, in the order of a data file.
import tasks
import ./answers { is_scan }
import ./combiner { Combiner }
import ./deletion_index { Sent }
import ./folder { Held, Snapshot }
import ./periods { Period, Time }
import ./readings { Reading, is_ordered }
import ./sorted_file { Block, Kind, list_blocks, read_block, read_hours }
import ./totals { Hour }

pub data Query { sensor: Text?, period: Period }

pub const everything = Query { sensor: none, period: Period.all_time() }

pub spec fn Query.is_everything(self) -> Bool {
  @sensor is none and every at: Time { @period.has(at) }
}

// Lets the other tasks run during a long scan, and stops if one of them has failed.
pub fn give_way() {
  _ = tasks.yield_now()
  if tasks.cancel_reason() is some(reason) { fail reason }
}

// `file` is a position in the snapshot's files.
pub data Location { file: Size, block: Block }

pub type Locations = Map<Text, List<Location>>

// Calls `visit` with a sensor's name and some of its readings, about a block at a time. It may be
// given none, and some may be blanks.
pub fn scan<E>(snapshot: Snapshot, query: Query, visit: fn(Str, [Reading]) fails E) {
  // Each sensor that was located is scanned, with all of its blocks and the snapshot's deletions.
  claim before locate(files, asked, kind) {
    asked == query and kind is :raw and identical(files, snapshot.files)
  }

  claim before scan_sensor(scanned, sensor, blocks, period, _) {
    identical(scanned, snapshot)
      and period == query.period
      and any locate(_, _, _) returned locations {
        locations.get(sensor) is some(found) and found == blocks
      }
  }

  claim if succeeds {
    any locate(_, _, _) returned locations {
      every name, _ in locations { scan_sensor(sensor: name) returned _ }
    }
  }

  locations = locate(snapshot.files, query, :raw)
  sensors = locations.keys().sorted()
  for done, sensor in sensors {
    invariant every i in 0..done { scan_sensor(sensor: sensors[i]) returned _ }

    blocks = locations.get(sensor) else panic("it's one of the keys")
    scan_sensor(snapshot, sensor, blocks, query.period, visit)
  }

  prove every name, _ in locations { sensors.has(name) }
}

spec fn readings_read() -> [Reading] { read_block.calls.flat_map(call => call.result else []) }
spec fn readings_shown() -> [Reading] { show.calls.flat_map(call => call.result else []) }

pub fn scan_sensor<E>(
  snapshot: Snapshot,
  sensor: Str,
  blocks: [Location],
  period: Period,
  visit: fn(Str, [Reading]) fails E,
) {
  // What's shown is the answer for the period and its blanks, from what was read.
  claim if succeeds {
    stored = readings_read().filter(reading => period.has(reading.time))
    is_scan(readings_shown(), stored, sensor, snapshot.deletions.all)
  }

  claim before show(name, _, _) { name == sensor }

  // Every block is read, from its own file, and nothing else is.
  claim if succeeds {
    every location in blocks { was_read(location, snapshot.files) }
  }

  claim before read_block(file, block) {
    any location in blocks { is_at(location, snapshot.files, file.name, block) }
  }

  var combiner = Combiner.new(sensor, snapshot.deletions)
  by_start = blocks.sorted_by(location => location.block.period.first)
  for done, location in by_start {
    invariant every i in 0..done { was_read(by_start[i], snapshot.files) }
    invariant combiner.sensor == sensor and combiner.deletions.all == snapshot.deletions.all
    invariant combiner.given == readings_read().filter(reading => period.has(reading.time))
    invariant combiner.returned == readings_shown()

    wanted = inside(read_block(snapshot.files[location.file].file, location.block), period)
    if wanted.is_empty() { continue }
    spec earlier = readings_shown()
    final = show(sensor, combiner.add(location.block.period.first, wanted), visit)
    prove readings_shown() == earlier + final
  }

  prove every location in blocks { by_start.has(location) }
  spec before = readings_shown()
  rest = show(sensor, combiner.finish(), visit)
  prove readings_shown() == before + rest
}

spec fn was_read(location: Location, files: [Held]) -> Bool {
  any read_block(file, block) returned _ { is_at(location, files, file.name, block) }
}

spec fn is_at(location: Location, files: [Held], file_name: Str, block: Block) -> Bool {
  location.file < files.size
    and files[location.file].file.name == file_name
    and location.block == block
}

// `visit` is only called here. The readings are returned so that claims can speak of them.
fn show<E>(
  sensor: Str,
  take readings: List<Reading>,
  visit: fn(Str, [Reading]) fails E,
) -> List<Reading> {
  claim if succeeds { result == old readings }

  visit(sensor, readings)
  readings
}

// Returns the condensed hours in these blocks that start in the period and aren't deleted, in
// order.
pub fn stored_hours(
  snapshot: Snapshot,
  sensor: Str,
  blocks: [Location],
  period: Period,
) -> List<Hour> {
  var hours = List<Hour>()
  for location in blocks {
    held = snapshot.files[location.file]

    // Earlier deletions were counted in. A later one removes an hour whole, or not at all. One with
    // a limit is refused if it reaches a condensed hour.
    near = snapshot.deletions.near(sensor, location.block.period)
    sent = Sent.in_batch(held.entry.clean_through)
    for hour in take read_hours(held.file, location.block) {
      if period.has(hour.start) and not near.hides(hour.start, sent) { hours.push(hour) }
    }
  }

  in_order(hours)
}

// Of two hours with the same start, this keeps the one that came first.
pub fn in_order(take hours: List<Hour>) -> List<Hour> {
  hours.sort_by_int(hour => hour.start)
  hours.dedup_by(hour => hour.start)
  hours
}

// Finds each sensor's blocks of one kind that the query needs.
pub fn locate(files: [Held], query: Query, kind: Kind) -> Locations {
  claim if succeeds {
    every position in 0..files.size { was_located(result, files, position, query, kind) }
  }

  var locations = Locations()
  for position, held in files {
    invariant every earlier in 0..position { was_located(locations, files, earlier, query, kind) }
    invariant every sensor: Text {
      every location: Location {
        if is_located(locations, sensor, location) { location.file < position }
      }
    }

    blocks = list_blocks(held.file, held.entry.readings, held.entry.period, held.entry.condensed)
    add_locations(edit locations, position, blocks, query, kind)
  }

  locations
}

// The file's index was read, and its locations are just those of its blocks that are needed.
spec fn was_located(
  locations: Locations,
  files: [Held],
  position: Int,
  query: Query,
  kind: Kind,
) -> Bool {
  any list_blocks(file, _, _, _) returned blocks {
    files.get(position)?.file.name == file.name
      and has_just(locations, position, blocks, query, kind)
  }
}

spec fn has_just(
  locations: Locations,
  position: Int,
  blocks: [(Text, Block)],
  query: Query,
  kind: Kind,
) -> Bool {
  every sensor: Text {
    every location: Location {
      if location.file == position {
        is_located(locations, sensor, location)
          == (blocks.has((sensor, location.block))
            and is_needed(sensor, location.block, query, kind))
      }
    }
  }
}

spec fn is_located(locations: Locations, sensor: Str, location: Location) -> Bool {
  locations.get(sensor) is some(found) and found.has(location)
}

spec fn is_needed(sensor: Str, block: Block, query: Query, kind: Kind) -> Bool {
  block.kind == kind
    and (query.sensor is none or query.sensor == sensor)
    and max(block.period.first, query.period.first) <= min(block.period.last, query.period.last)
}

fn add_locations(
  edit locations: Locations,
  file: Size,
  blocks: [(Text, Block)],
  query: Query,
  kind: Kind,
) {
  claim every sensor: Text {
    every location: Location {
      is_located(locations, sensor, location)
        == (is_located(old locations, sensor, location)
          or (location.file == file
            and blocks.has((sensor, location.block))
            and is_needed(sensor, location.block, query, kind)))
    }
  }

  for (sensor, block) in blocks {
    if block.kind != kind { continue }
    if (query.sensor is none or query.sensor == sensor) and block.period.overlaps(query.period) {
      locations.get_or_insert(sensor, []).push(Location { file, block })
    }
  }
}

fn inside(take readings: List<Reading>, period: Period) -> List<Reading> {
  claim if is_ordered(old readings) { is_ordered(result) }
  claim result == (old readings).filter(reading => period.has(reading.time))

  readings.retain(reading => period.has(reading.time))
  readings
}
