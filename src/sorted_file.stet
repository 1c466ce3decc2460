// The format of a data file. Its readings are sorted by sensor and then by time, in blocks that
// each hold one sensor's. All numbers are little-endian.
//
//     each block     its readings: time (8 bytes), batch (8), value (8)
//     the index      for each block: the size of the sensor's name (8), the name, the number of
//                    readings (2), the first time (8), the last time (8), the block's CRC-32C (4)
//     the trailer    the size of the index (8), its CRC-32C (4), "TMERGE01"
//
// Blocks of condensed hours (hour_format.stet) come after the others, in the same order. In place
// of the number of readings, the index has a 0 (2), the number of hours (2) and the block's size
// (4).
//
// A reading or an hour keeps its size, and blocks are filled, so a merged file is never larger than
// its inputs. That's how a merge can reserve its space before it begins.
import crc
import cursor
import io
import ./catalog { Condensed }
import ./hour_format { put_hour, read_hour }
import ./periods { Period, Time }
import ./readings { BatchNumber, Reading, is_ordered }
import ./totals { Hour }

const block_readings = 2048
pub const reading_bytes = 24
const trailer_bytes = 20
const magic = "TMERGE01"

pub type Kind = raw | hours

// What the index says of a block.
pub data Block { kind: Kind, offset: Size, bytes: Size, count: u16, period: Period, checksum: u32 }

// What a finished file holds.
pub data Description {
  bytes: Size,
  readings: Size,
  period: Period,
  condensed: Condensed?,
  blanks: Size?,
}

// The description's period has all of these readings. So if there's no description, there are none.
pub spec fn spans(description: Description?, readings: [Reading]) -> Bool {
  every reading in readings { description is some(file) and file.period.has(reading.time) }
}

pub data Damaged { file: Text }

Damaged is Shown {
  fn text(self) -> LogLine { "{@file}: the file is damaged" }
}

pub type Encoder {
  sensor: Text = "",
  unfilled: List<Reading> = [],
  index: List<u8> = [],
  block_bytes: Size = 0,
  readings: Size = 0,
  hours: Size = 0,
  blanks: Size = 0,
  period: Period? = none,
  first_raw: Time? = none,
  pub readonly given: ProofOnly<List<Reading>> = proof_only([]),
}
  claim every reading in @given {
    @unfilled.has(reading) or (@period is some(period) and period.has(reading.time))
  }

pub fn Encoder.new() -> Encoder {
  claim result.given == []

  Encoder {}
}

// Takes readings in the file's order, and adds the blocks that they complete to `out`.
pub fn Encoder.add(edit self, sensor: Str, readings: [Reading], edit out: List<u8>) {
  claim @given == old @given + readings

  if sensor != @sensor {
    @end_block(edit out)
    @sensor = sensor
  }

  for reading in readings {
    @unfilled.push(reading)
    @given = proof_only(@given + [reading])
    if @unfilled.size == block_readings { @end_block(edit out) }
  }
}

// Takes all of a sensor's hours, in order, and adds their blocks to `out`.
pub fn Encoder.add_hours(edit self, sensor: Str, hours: [Hour], edit out: List<u8>) {
  claim @given == old @given

  @end_block(edit out)
  for block in hours.chunks(block_readings) {
    start = out.size
    for hour in block { put_hour(edit out, hour) }
    period = Period { first: block[0].start, last: block[block.size - 1].start }
    put_entry(edit @index, sensor, :hours, block.size, period, out[start..])
    @block_bytes += out.size - start
    @hours += block.size
    @blanks += block.count(hour => hour.totals is none)
    @period = (@period else period).joined(period)
  }
}

// Adds the rest of the file to `out`. Returns none if it has no readings, and so isn't needed.
pub fn Encoder.finish(edit self, edit out: List<u8>) -> Description? {
  claim spans(result, old @given)

  @end_block(edit out)
  period = try @period
  out.extend(@index)
  out.put_le64(u64(@index.size))
  out.put_le32(crc.crc32c(0, @index))
  out.extend(magic)
  bytes = @block_bytes + @index.size + trailer_bytes
  Description {
    bytes,
    readings: @readings + @hours,
    period,
    condensed: condensed(@hours, @first_raw),
    blanks: if @blanks == 0 { none } else { @blanks },
  }
}

fn condensed(hours: Size, first_raw: Time?) -> Condensed? {
  if hours == 0 { none } else { Condensed { hours, first_raw } }
}

fn Encoder.end_block(edit self, edit out: List<u8>) {
  claim @unfilled == [] and @given == old @given

  if @unfilled.is_empty() { return }
  start = out.size
  var period = Period { first: @unfilled[0].time, last: @unfilled[0].time }
  for reading in @unfilled {
    period = period.joined(Period { first: reading.time, last: reading.time })
    out.put_le64(u64.wrap(reading.time))
    out.put_le64(u64(reading.batch))
    out.put_le64(reading.value)
  }

  put_entry(edit @index, @sensor, :raw, @unfilled.size, period, out[start..])
  @block_bytes += out.size - start
  @readings += @unfilled.size
  @blanks += @unfilled.count(reading => reading.is_blank())
  @period = (@period else period).joined(period)
  @first_raw = min(@first_raw else period.first, period.first)
  @unfilled.clear()
}

fn put_entry(
  edit index: List<u8>,
  sensor: Str,
  kind: Kind,
  count: Size,
  period: Period,
  block: [u8],
) {
  index.put_le64(u64(sensor.size))
  index.extend(sensor)
  match kind {
    :raw => index.put_le16(u16(count))
    :hours => {
      index.put_le16(0)
      index.put_le16(u16(count))
      index.put_le32(u32(block.size))
    }
  }

  index.put_le64(u64.wrap(period.first))
  index.put_le64(u64.wrap(period.last))
  index.put_le32(crc.crc32c(0, block))
}

// Returns each block in the file's index, with the name of its sensor. The index has to agree with
// what the list says of the file, since checksums wouldn't show that the wrong file was restored.
pub fn list_blocks(
  file: io.File,
  readings: Size,
  period: Period,
  listed_as: Condensed?,
) -> List<(Text, Block)> {
  claim if succeeds {
    every listed in result { period.covers(listed.1.period) }
  }

  damaged = Damaged { file: file.name }
  (index, start) = read_index(file) else fail damaged
  var entries = cursor.new(index), offset: Size = 0, blocks = List<(Text, Block)>()
  var raw: Size = 0, hours: Size = 0, first_raw: Time? = none
  while not entries.is_at_end() {
    (sensor, block) = (read_entry(edit entries, offset) catch _ { none }) else fail damaged
    offset += block.bytes
    blocks.push((copy sensor, block))
    match block.kind {
      :raw => {
        raw += block.count
        first_raw = min(first_raw else block.period.first, block.period.first)
      }
      :hours => hours += block.count
    }
  }

  if offset != start or raw + hours != readings { fail damaged }
  if condensed(hours, first_raw) != listed_as { fail damaged }
  if blocks.map(((_, block)) => block.period.first).min() != period.first { fail damaged }
  if blocks.map(((_, block)) => block.period.last).max() != period.last { fail damaged }
  blocks
}

// Whether the file ends with a trailer and the index that it describes. Its blocks may be damaged.
pub fn ends_as_data_file(file: io.File) -> Bool { read_index(file) is not none }

// Returns the index and where it starts, or none if it's damaged.
fn read_index(file: io.File) -> (List<u8>, Size)? {
  end = try Size.of(file.size() - trailer_bytes)
  trailer = try file.read_exact(end, trailer_bytes)
  size = try Size.of(try trailer.le64(0))
  start = try Size.of(end - size)
  if not trailer.ends_with(magic) { return none }
  index = try file.read_exact(start, size)
  if trailer.le32(8) != crc.crc32c(0, index) { return none }
  (index, start)
}

fn read_entry(edit entries: cursor.Cursor, offset: Size) -> (Str, Block)? {
  name_size = try Size.of(entries.le64())
  sensor = try entries.bytes(name_size).utf8()
  var kind = Kind.raw, count = entries.le16(), bytes: Size = Int(count) * reading_bytes
  if count == 0 {
    kind = :hours
    count = entries.le16()
    bytes = entries.le32()
  }

  first = try Time.of(Int.wrap(entries.le64()))
  last = try Time.of(Int.wrap(entries.le64()))
  if first > last { return none }
  period = Period { first, last }
  (sensor, Block { kind, offset, bytes, count, period, checksum: entries.le32() })
}

pub fn read_block(file: io.File, block: Block) -> List<Reading> {
  claim if succeeds {
    is_ordered(result) and result.size > 0 and result[0].time == block.period.first
  }

  claim if succeeds {
    every reading in result { block.period.has(reading.time) }
  }

  bytes = file.read_exact(block.offset, block.bytes) else fail Damaged { file: file.name }
  decode_block(bytes, block) else fail Damaged { file: file.name }
}

fn decode_block(bytes: [u8], block: Block) -> List<Reading>? {
  claim if result is some(readings) {
    is_ordered(readings) and readings.size > 0 and readings[0].time == block.period.first
  }

  claim if result is some(readings) {
    every reading in readings { block.period.has(reading.time) }
  }

  if crc.crc32c(0, bytes) != block.checksum { return none }
  var readings = List<Reading>()
  readings.reserve(block.count)
  for fields in bytes.chunks(reading_bytes) {
    time = try Time.of(Int.wrap(try fields.le64(0)))
    batch = try BatchNumber.of(try fields.le64(8))
    if readings.last() is some(previous) and previous.time >= time { return none }
    readings.push(Reading { time, batch, value: try fields.le64(16) })
  }

  if readings.first()?.time != block.period.first { return none }
  if readings.last()?.time != block.period.last { return none }
  readings
}

pub fn read_hours(file: io.File, block: Block) -> List<Hour> {
  bytes = file.read_exact(block.offset, block.bytes) else fail Damaged { file: file.name }
  decode_hours(bytes, block) else fail Damaged { file: file.name }
}

fn decode_hours(bytes: [u8], block: Block) -> List<Hour>? {
  if crc.crc32c(0, bytes) != block.checksum { return none }
  var fields = cursor.new(bytes), hours = List<Hour>()
  while not fields.is_at_end() {
    hour = try (read_hour(edit fields) catch _ { none })
    if hours.last() is some(previous) and previous.start >= hour.start { return none }
    hours.push(hour)
  }

  if hours.size != block.count { return none }
  if hours.first()?.start != block.period.first { return none }
  if hours.last()?.start != block.period.last { return none }
  hours
}
