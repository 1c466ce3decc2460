// Reads the batches that the sender writes, a line at a time:
//
//     batch 17
//     reading az.current 2027-01-09T03:00:00Z 41.5
//     delete el.bearing 2027-01-02T00:00:00Z 2027-01-03T00:00:00Z
//     delete az.current 2027-01-08T00:00:00Z 2027-01-09T00:00:00Z above 900
//     condense 2026-01-01T00:00:00Z
//     end
import ./answers { is_selected }
import ./deletion_index { DeletionIndex }
import ./periods { Period, Time, hour_micros, is_before, is_whole_hour, later, parse_time }
import ./readings {
  BatchNumber, Deletion, Level, Reading, Selection, Times, is_ordered, without_blanks,
}

// A sensor's readings, in order of time and with no time twice. There's at least one.
pub data Series { sensor: Text, readings: List<Reading> }

// The series are in order of name. The deletions have already been applied to them. `boundary` is
// where the batch leaves the folder's.
pub type Batch {
  pub readonly number: BatchNumber,
  pub readonly series: List<Series>,
  pub readonly deletions: List<Deletion>,
  pub readonly boundary: Time? = none,
}
  claim every each in @series { is_ordered(each.readings) }
  claim every j in 0..@series.size {
    every i in 0..j { @series[i].sensor != @series[j].sensor }
  }
  // All that's in a batch has its number, which is how a deletion tells what came before it.
  claim every each in @series {
    every reading in each.readings { reading.batch == @number }
  }
  claim every deletion in @deletions { deletion.batch == @number }

pub table Problem | message: Str {
  not_utf8        | "the line isn't UTF-8"
  bad_start       | "expected `batch NUMBER`, with a number from 1 up"
  bad_line        | "expected `reading SENSOR TIME VALUE`, `delete SENSOR FROM UNTIL`, `condense UNTIL` or `end`"
  bad_sensor      | "a sensor's name can't have * or a control character in it"
  bad_time        | "expected a time like 2027-01-09T03:00:00Z, no finer than a microsecond"
  bad_value       | "expected a finite number as the value"
  bad_limit       | "expected `above LIMIT` or `below LIMIT` after the period, with a finite number"
  limit_for_all   | "a `delete` with a limit has to name one sensor"
  empty_period    | "the period has to end after it begins"
  not_whole_hour  | "expected a whole UTC hour to condense until"
  in_the_future   | "the time to condense until is later than the clock"
  no_end          | "the batch has no `end`"
}

pub data Mistake { line_number: Int, problem: Problem }

// A batch with a mistake in it is dropped whole. It has no number if its first line was wrong.
// One that's `too_early` has no mistake, but would change part of a condensed hour.
pub type Arrival =
  | whole(Batch)
  | malformed(number: BatchNumber?, Mistake)
  | too_early(number: BatchNumber, boundary: Time)

// A `reading` line, and how many of its batch's `delete` lines are above it.
data Line { time: Time, value: u64, deletes_above: Size }

fn Line.reading(self, batch: BatchNumber) -> Reading {
  Reading { time: @time, batch, value: @value }
}

// A saved deletion only reaches earlier batches, so a batch's are applied to its own lines when it
// ends.
type Draft {
  number: BatchNumber,
  by_sensor: Map<Text, List<Line>>,
  deletions: List<Deletion>,
  boundary: Time?,
  // The boundary as it was at the first line that came before it.
  crossed: Time? = none,
}
  claim every _, lines in @by_sensor {
    is_in_turn(lines) and every line in lines { line.deletes_above <= @deletions.size }
  }
  claim every deletion in @deletions { deletion.batch == @number }

spec fn is_in_turn(lines: [Line]) -> Bool {
  every j in 0..lines.size {
    every i in 0..j { lines[i].deletes_above <= lines[j].deletes_above }
  }
}

type State = between | drafting(Draft) | skipping(number: BatchNumber?, Mistake)

pub type Parser { state: State = :between, line_number: Int = 0 }

pub fn Parser.new() -> Parser { Parser {} }

// Returns a batch if this line ends one. `boundary` is where the saved batches have left it.
pub fn Parser.add_line(edit self, line: [u8], boundary: Time?) -> Arrival? {
  @line_number += 1
  text = line.utf8() else {
    @reject(:not_utf8)
    return none
  }

  words = text.words().list()
  match words {
    [] => {}
    ["batch", ..] => {
      unfinished = @finish()
      @begin(words, boundary)
      return unfinished
    }
    ["end"] => {
      if @state is :between { @reject(:bad_start) }
      return @take_batch()
    }
    else => match edit @state {
      :between => @reject(:bad_start)
      :drafting(draft) => draft.add(words) catch problem { @reject(problem) }
      :skipping(_, _) => {}
    }
  }

  none
}

// Returns the batch that was cut off, if the input ends in the middle of one.
pub fn Parser.finish(edit self) -> Arrival? {
  if @state is :drafting(_) { @reject(:no_end) }
  @take_batch()
}

fn Parser.begin(edit self, words: [Str], boundary: Time?) {
  if words is [_, digits] and digits.to_int() is some(number) and number >= 1 {
    @state = :drafting(Draft { number, by_sensor: Map(), deletions: [], boundary })
  } else {
    @reject(:bad_start)
  }
}

// Only a batch's first mistake is kept.
fn Parser.reject(edit self, problem: Problem) {
  mistake = Mistake { line_number: @line_number, problem }
  match @state {
    :between => @state = :skipping(none, mistake)
    :drafting(draft) => @state = :skipping(draft.number, mistake)
    :skipping(_, _) => {}
  }
}

fn Parser.take_batch(edit self) -> Arrival? {
  match replace(edit @state, :between) {
    :between => none
    :drafting(draft) => if draft.crossed is some(boundary) {
      :too_early(draft.number, boundary)
    } else {
      :whole(draft.into_batch().with_blanks_deleted())
    }
    :skipping(number, mistake) => :malformed(number, mistake)
  }
}

fn Draft.add(edit self, words: [Str]) {
  match words {
    ["reading", sensor, time, value] => {
      number = value.to_float() else fail Problem.bad_value
      at = read_time(time)
      if not @by_sensor.has(sensor) { check_sensor(sensor) }
      @reach(at)
      @read(sensor, at, number)
    }
    ["delete", sensor, from, until] => {
      (start, end) = (read_time(from), read_time(until))
      period = Period.between(start, end) else fail Problem.empty_period
      if sensor != "*" { check_sensor(sensor) }
      if not is_whole_hour(start) { @reach(start) }
      if not is_whole_hour(end) { @reach(end) }
      @delete(if sensor == "*" { none } else { sensor }, period, none)
    }
    ["delete", sensor, from, until, ..] => {
      limit = read_limit(words[4..])
      start = read_time(from)
      period = Period.between(start, read_time(until)) else fail Problem.empty_period
      if sensor == "*" { fail Problem.limit_for_all }
      check_sensor(sensor)
      @reach(start)
      @delete(sensor, period, limit)
    }
    ["condense", until] => @condense(read_time(until), Clock.now())
    else => fail Problem.bad_line
  }
}

// Notes a line that needs the raw readings at this time.
fn Draft.reach(edit self, at: Time) {
  claim @crossed
    == (old @crossed else if @boundary is some(end) and at < end { @boundary } else { none })

  if @crossed is none and is_before(at, @boundary) { @crossed = @boundary }
}

fn Draft.condense(edit self, until: Time, now: Moment) {
  claim succeeds == (until % 3_600_000_000 == 0 and until <= now.micros())
  claim @boundary == if succeeds { max(until, old @boundary else until) } else { old @boundary }

  if not is_whole_hour(until) { fail Problem.not_whole_hour }
  if until > now.micros() { fail Problem.in_the_future }
  @boundary = later(@boundary, until)
}

fn Draft.read(edit self, sensor: Str, time: Time, value: F64) {
  // No earlier `delete` reaches it.
  claim @by_sensor.get(sensor)?.last() is some(line)
    and (line.time, line.value) == (time, value.bits())
    and line.deletes_above == @deletions.size

  line = Line { time, value: value.bits(), deletes_above: @deletions.size }
  @by_sensor.get_or_insert(sensor, []).push(line)
}

fn Draft.delete(edit self, take sensor: Text?, period: Period, take selection: Selection?) {
  // It reaches every earlier line, and none is touched yet.
  claim identical(@by_sensor, old @by_sensor)
  claim @deletions.last() is some(added)
    and @deletions == old @deletions + [added]
    and (added.sensor, added.period, added.selection) == (old sensor, period, old selection)
    and every _, lines in @by_sensor {
      every line in lines { line.deletes_above < @deletions.size }
    }

  @deletions.push(Deletion { sensor, period, batch: @number, selection })
}

spec fn is_named(deletion: Deletion, sensor: Str, at: Time, value: u64) -> Bool {
  (deletion.sensor is none or deletion.sensor == sensor)
    and deletion.period.first <= at <= deletion.period.last
    and is_selected(deletion, at, value)
}

spec fn is_named_below(line: Line, sensor: Str, deletions: [Deletion]) -> Bool {
  any i in line.deletes_above..deletions.size {
    is_named(deletions[i], sensor, line.time, line.value)
  }
}

// A `delete` with no limit names the line from below, so it leaves no blank.
spec fn is_hidden_from_below(line: Line, sensor: Str, deletions: [Deletion]) -> Bool {
  any i in line.deletes_above..deletions.size {
    deletions[i].selection is none and is_named(deletions[i], sensor, line.time, line.value)
  }
}

// Each reading is its time's latest line, or a blank if a `delete` names that. No time is lost.
spec fn are_left(readings: [Reading], lines: [Line], sensor: Str, deletions: [Deletion]) -> Bool {
  (every reading in readings {
    any line in lines {
      line.time == reading.time
        and (every other in lines {
          other.time != line.time or other.deletes_above <= line.deletes_above
        })
        and not is_hidden_from_below(line, sensor, deletions)
        and if is_named_below(line, sensor, deletions) {
          reading.is_blank()
        } else {
          reading.value == line.value
        }
    }
  })
    and every line in lines {
      is_hidden_from_below(line, sensor, deletions)
        or any reading in readings { reading.time == line.time }
    }
}

fn Draft.into_batch(take self) -> Batch {
  claim result.number == (old self).number and result.boundary == (old self).boundary
  claim result.deletions == (old self).deletions

  claim every each in result.series {
    (old self).by_sensor.get(each.sensor) is some(lines)
      and are_left(each.readings, lines, each.sensor, (old self).deletions)
  }

  // No sensor is left out, unless all of its lines are deleted.
  claim every sensor, lines in (old self).by_sensor {
    are_left([], lines, sensor, (old self).deletions)
      or any each in result.series { each.sensor == sensor }
  }

  index = DeletionIndex(@deletions)
  var series = List<Series>()
  for sensor, edit lines in @by_sensor {
    // Each sensor comes once. The prover finds this by itself, but slowly.
    invariant every each in series { not _rest.has(each.sensor) }
    invariant every j in 0..series.size {
      every i in 0..j { series[i].sensor != series[j].sensor }
    }

    readings = settle(replace(edit lines, []), sensor, index, @number)
    if not readings.is_empty() { series.push(Series { sensor, readings }) }
  }

  series.sort_by(each => each.sensor[..])
  Batch { number: @number, series, deletions: @deletions, boundary: @boundary }
}

// Returns what the batch's deletions leave of a sensor's lines.
fn settle(
  take lines: List<Line>,
  sensor: Str,
  deletions: DeletionIndex,
  number: BatchNumber,
) -> List<Reading> {
  proved require is_in_turn(lines)
  claim is_ordered(result) and every reading in result { reading.batch == number }
  claim are_left(result, old lines, sensor, deletions.all)

  latest = last_for_each_time(lines)
  if latest.is_empty() { return [] }
  near =
    deletions.near(sensor, Period { first: latest[0].time, last: latest[latest.size - 1].time })
  if near.is_empty() { return latest.map(line => line.reading(number)) }
  latest.filter_map(line => near.leaves(line.reading(number), :below_deletions(line.deletes_above)))
}

// A line that its own batch deleted by value may have corrected an earlier batch. A blank would
// need room in a file, so the batch deletes that time instead.
fn Batch.with_blanks_deleted(self) -> Batch {
  claim result.number == @number and result.boundary == @boundary
  claim every kept in result.series {
    any each in @series {
      each.sensor == kept.sensor and kept.readings == without_blanks(each.readings)
    }
  }

  // Each value is kept, and the only new deletions are those of the blanks' times.
  claim every each in @series {
    every reading in each.readings {
      if reading.is_blank() {
        any deletion in result.deletions { clears(deletion, each.sensor, reading.time) }
      } else {
        any kept in result.series { kept.sensor == each.sensor and kept.readings.has(reading) }
      }
    }
  }

  claim every deletion in @deletions { result.deletions.has(deletion) }
  claim every deletion in result.deletions {
    @deletions.has(deletion) or any each in @series { clears_only_blanks(deletion, each) }
  }

  var series = List<Series>(), deletions = copy @deletions
  for each in @series {
    deletions += deletions_of_blanks(each, @number)
    readings = without_blanks(each.readings)
    if not readings.is_empty() { series.push(Series { sensor: each.sensor, readings }) }
  }

  Batch { number: @number, series, deletions, boundary: @boundary }
}

// It names the sensor's reading at that time, whatever its value.
spec fn clears(deletion: Deletion, sensor: Str, at: Time) -> Bool {
  deletion.sensor == sensor
    and deletion.period.first <= at <= deletion.period.last
    and (deletion.selection is none or (deletion.selection is some(:at(times)) and times.has(at)))
}

spec fn clears_only_blanks(deletion: Deletion, series: Series) -> Bool {
  deletion.sensor == series.sensor and every named: Reading {
    if is_named(deletion, series.sensor, named.time, named.value) {
      any reading in series.readings { reading.is_blank() and reading.time == named.time }
    }
  }
}

// An entry for each time would make the list huge, and one for all would have every file in between
// rewritten. So there's one for each day.
fn deletions_of_blanks(series: Series, batch: BatchNumber) -> List<Deletion> {
  claim every deletion in result {
    deletion.batch == batch and clears_only_blanks(deletion, series)
  }

  claim every reading in series.readings {
    if reading.is_blank() {
      any deletion in result { clears(deletion, series.sensor, reading.time) }
    }
  }

  blanks = series.readings.filter(reading => reading.is_blank())
  var deletions = List<Deletion>()
  days = blanks.group_by(reading => day_of(reading.time))
  for _, day in days {
    invariant every deletion in deletions {
      deletion.batch == batch and clears_only_blanks(deletion, series)
    }

    invariant every reading in blanks {
      _rest.has(day_of(reading.time))
        or any deletion in deletions { clears(deletion, series.sensor, reading.time) }
    }

    deletions.push(deletion_at(series.sensor, day.map(reading => reading.time), batch))
  }

  deletions
}

fn day_of(at: Time) -> Int { at.floor_div(24 * hour_micros) }

fn deletion_at(sensor: Str, times: Times, batch: BatchNumber) -> Deletion {
  require times.size > 0
  claim result.sensor == sensor and result.batch == batch
  claim every at in times { clears(result, sensor, at) }
  claim every named: Reading {
    if is_named(result, sensor, named.time, named.value) { times.has(named.time) }
  }

  period = Period { first: times[0], last: times[times.size - 1] }
  Deletion { sensor, period, batch, selection: if times.size == 1 { none } else { :at(times) } }
}

fn last_for_each_time(take lines: List<Line>) -> List<Line> {
  proved require is_in_turn(lines)
  claim every j in 0..result.size {
    every i in 0..j { result[i].time < result[j].time }
  }

  claim every line in result { (old lines).has(line) }
  claim every line in old lines { has_line_as_late(result, line) }

  // The sort is stable, so this keeps the last line for each time.
  lines.reverse()
  lines.sort_by_int(line => line.time)
  proof dedup_keeps_each_time(lines)
  lines.dedup_by(line => line.time)
  lines
}

// One of the lines is for the same time as this one, and is below as many deletes.
spec fn has_line_as_late(lines: [Line], line: Line) -> Bool {
  any other in lines {
    other.time == line.time and other.deletes_above >= line.deletes_above
  }
}

proof fn dedup_keeps_each_time(lines: [Line]) {
  require every j in 0..lines.size {
    every i in 0..j {
      lines[i].time != lines[j].time or lines[i].deletes_above >= lines[j].deletes_above
    }
  }

  claim every line in lines { has_line_as_late(lines.deduped_by(each => each.time), line) }

  if lines.size > 0 { dedup_keeps_each_time(lines[..lines.size - 1]) }
}

fn read_time(text: Str) -> Time { parse_time(text) else fail Problem.bad_time }

fn read_limit(words: [Str]) -> Selection {
  [side, number] = words else fail Problem.bad_limit
  level = Level(number.to_float() else fail Problem.bad_limit)
  match side {
    "above" => :above(level)
    "below" => :below(level)
    else => fail Problem.bad_limit
  }
}

// A * inside a name is refused so that `delete az.*` can't be acknowledged and delete nothing.
pub fn is_sensor_name(name: Str) -> Bool {
  not name.is_empty() and name.chars.all(c => c != '*' and c != ' ' and not c.is_unsafe_to_print())
}

fn check_sensor(name: Str) {
  if not is_sensor_name(name) { fail Problem.bad_sensor }
}
