// Works out the condensed hours that a merge writes.
//
// An hour's readings may be spread over several files, with a correction in one and the old value
// in another, and there may be no room to rewrite them all at once. So the first of them to be
// condensed gets the totals of the whole hour, from its neighbors too. A summary then ignores that
// hour's raw readings, and each neighbor drops them when its own turn comes.
import ./blanks { NeededBlanks }
import ./folder { Snapshot }
import ./periods { Period, Time, hour_of }
import ./scanning {
  Location, Query, everything, give_way, in_order, locate, scan_sensor, stored_hours,
}
import ./summaries { add_up_readings }
import ./totals { Hour }

// Calls `visit` with all of each sensor's hours that the inputs already have.
pub fn copy_hours<E>(inputs: Snapshot, visit: fn(Str, [Hour]) fails E) {
  if inputs.files.all(held => held.entry.condensed is none) { return }
  stored = locate(inputs.files, everything, :hours)
  for sensor in stored.keys().sorted() {
    visit(sensor, stored_hours(inputs, sensor, stored.get(sensor) else [], everything.period))
  }
}

// Does the same, and adds the hours that stand for the inputs' raw readings in the period. `around`
// has the inputs and their neighbors. Returns how many of the neighbors' readings those took in.
pub fn condense_hours<E>(
  inputs: Snapshot,
  around: Snapshot,
  blanks: NeededBlanks,
  period: Period,
  visit: fn(Str, [Hour]) fails E,
) -> Int {
  query = Query { sensor: none, period }
  own_hours = locate(inputs.files, everything, :hours)
  own_raw = locate(inputs.files, query, :raw)
  all_hours = locate(around.files, query, :hours)
  all_raw = locate(around.files, query, :raw)

  var taken_in = 0
  for sensor in Set.of(own_hours.keys() + own_raw.keys()).keys().sorted() {
    var counts = count_by_hour(inputs, blanks, sensor, own_raw.get(sensor) else [], period)

    // If an hour is already condensed, the other files may no longer have all of its readings.
    blocks = touching(all_hours.get(sensor) else [], counts)
    for hour in stored_hours(around, sensor, blocks, period) { _ = counts.swap_remove(hour.start) }

    var hours =
      add_up_readings(around, sensor, touching(all_raw.get(sensor) else [], counts), period)
    hours.retain(hour => counts.has(hour.start))
    taken_in += hours.sum(hour => Int(hour.totals?.count else 0)) - counts.values().sum()

    // An hour with nothing left is written too, since the blanks that emptied it are about to go.
    empty = counts.keys().map(start => Hour { start, totals: none })
    kept = stored_hours(inputs, sensor, own_hours.get(sensor) else [], everything.period)
    visit(sensor, in_order(kept + hours + empty))
  }

  taken_in
}

// Returns how many current readings the blocks have in each hour that has any, or has a blank
// that's needed.
fn count_by_hour(
  snapshot: Snapshot,
  blanks: NeededBlanks,
  sensor: Str,
  blocks: [Location],
  period: Period,
) -> Map<Time, Int> {
  var counts = Map<Time, Int>()
  scan_sensor(snapshot, sensor, blocks, period, (_, readings) => {
    kept = blanks.keep(sensor, readings)
    for run in kept.chunks_by(reading => hour_of(reading.time)) {
      counts.get_or_insert(hour_of(run[0].time), 0) += run.count(reading => not reading.is_blank())
    }

    give_way()
  })

  counts
}

// Returns the blocks that could have something in one of the hours. One late reading can make a
// file a neighbor of years of others, so the rest mustn't be read.
fn touching(blocks: [Location], hours: Map<Time, Int>) -> List<Location> {
  starts = hours.keys().sorted()
  blocks.filter(location => {
    period = location.block.period
    next = starts.partition_point(start => start < hour_of(period.first))
    starts.get(next) is some(start) and start <= period.last
  })
}
