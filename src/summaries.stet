// Works out the totals of each sensor's hours, and of the steps that those make up.
import ./folder { Snapshot }
import ./periods { Period, Time, hour_micros, hour_of }
import ./readings { without_blanks }
import ./scanning { Location, Query, give_way, in_order, locate, scan_sensor, stored_hours }
import ./totals { Hour, Totals, joined }

pub type StepHours = Int where it >= 1

// Steps of equal length, one after another from `origin`.
pub data Steps { origin: Time, hours: StepHours }

// Returns the start of the step that the time is in.
fn Steps.start_of(self, at: Time) -> Time {
  require @origin <= at
  claim result <= at < result + @hours * hour_micros
  claim result >= @origin and (result - @origin) % hour_micros == 0
  claim (result - @origin) / hour_micros % @hours == 0

  // This counts in hours, since a step's microseconds may not fit in an Int.
  elapsed = (at - @origin) / hour_micros
  @origin + (elapsed - elapsed % @hours) * hour_micros
}

// Calls `visit` for each sensor and step that has readings, in that order. The query's period and
// the steps are made of whole hours.
pub fn summarize<E>(
  snapshot: Snapshot,
  query: Query,
  steps: Steps,
  visit: fn(Str, Time, Totals) fails E,
) {
  raw = locate(snapshot.files, query, :raw)
  condensed = locate(snapshot.files, query, :hours)
  for sensor in Set.of(raw.keys() + condensed.keys()).keys().sorted() {
    // A condensed hour stands for all of its readings, though some may still be in other files.
    hours = in_order(
      stored_hours(snapshot, sensor, condensed.get(sensor) else [], query.period)
        + add_up_readings(snapshot, sensor, raw.get(sensor) else [], query.period)
    )

    for step in hours.chunks_by(hour => steps.start_of(hour.start)) {
      var totals = copy step[0].totals
      for hour in step[1..] { totals = joined(totals, hour.totals) }
      if totals is some(found) { visit(sensor, steps.start_of(step[0].start), found) }
    }
  }
}

// Returns the totals of the current readings in these blocks, for each hour in order.
pub fn add_up_readings(
  snapshot: Snapshot,
  sensor: Str,
  blocks: [Location],
  period: Period,
) -> List<Hour> {
  var hours = List<Hour>()
  scan_sensor(snapshot, sensor, blocks, period, (_, readings) => {
    values = without_blanks(readings)
    for run in values.chunks_by(reading => hour_of(reading.time)) {
      hour = Hour { start: hour_of(run[0].time), totals: Totals.of(run) }
      if edit hours.last() is some(last) and last.start == hour.start {
        last.totals = joined(last.totals, hour.totals)
      } else {
        hours.push(hour)
      }
    }

    give_way()
  })

  hours
}
