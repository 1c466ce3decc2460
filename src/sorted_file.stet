// The format of a data file. Its readings are sorted by sensor and then by time, in blocks that
// each hold one sensor's. All numbers are little-endian.
//
//     each block     its readings: time (8 bytes), batch (8), value (8)
//     the index      for each block: the size of the sensor's name (8), the name, the number of
//                    readings (2), the first time (8), the last time (8), the block's CRC-32C (4)
//     the trailer    the size of the index (8), its CRC-32C (4), "TMERGE01"
//
// Sizes are fixed and blocks are filled, so a merged file is never larger than its inputs. That's
// how a merge can reserve its space before it begins.
import crc
import cursor
import io
import ./periods { Period, Time }
import ./readings { BatchNumber, Reading, is_ordered }

const block_readings = 2048
const reading_bytes = 24
const trailer_bytes = 20
const magic = "TMERGE01"

// What the index says of a block.
pub data Block { offset: Size, count: u16, period: Period, checksum: u32 }

// What a finished file holds.
pub data Summary { bytes: Size, readings: Size, period: Period }

// The summary's period has all of these readings. So if there's no summary, there are none.
pub spec fn spans(summary: Summary?, readings: [Reading]) -> Bool {
  every reading in readings { summary is some(file) and file.period.has(reading.time) }
}

pub data Damaged { file: Text }

Damaged is Shown {
  fn text(self) -> LogLine { "{@file}: the file is damaged" }
}

pub type Encoder {
  sensor: Text = "",
  unfilled: List<Reading> = [],
  index: List<u8> = [],
  readings: Size = 0,
  period: Period? = none,
  pub readonly given: ProofOnly<List<Reading>> = proof_only([]),
}
  claim every reading in @given {
    @unfilled.has(reading) or (@period is some(period) and period.has(reading.time))
  }

pub fn Encoder.new() -> Encoder {
  claim result.given == []

  Encoder {}
}

// Takes readings in the file's order, and adds the blocks that they complete to `out`.
pub fn Encoder.add(edit self, sensor: Str, readings: [Reading], edit out: List<u8>) {
  claim @given == old @given + readings

  if sensor != @sensor {
    @end_block(edit out)
    @sensor = sensor
  }

  for reading in readings {
    @unfilled.push(reading)
    @given = proof_only(@given + [reading])
    if @unfilled.size == block_readings { @end_block(edit out) }
  }
}

// Adds the rest of the file to `out`. Returns none if it has no readings, and so isn't needed.
pub fn Encoder.finish(edit self, edit out: List<u8>) -> Summary? {
  claim spans(result, old @given)

  @end_block(edit out)
  period = try @period
  out.extend(@index)
  out.put_le64(u64(@index.size))
  out.put_le32(crc.crc32c(0, @index))
  out.extend(magic)
  bytes = @readings * reading_bytes + @index.size + trailer_bytes
  Summary { bytes, readings: @readings, period }
}

fn Encoder.end_block(edit self, edit out: List<u8>) {
  claim @unfilled == [] and @given == old @given

  if @unfilled.is_empty() { return }
  start = out.size
  var period = Period { first: @unfilled[0].time, last: @unfilled[0].time }
  for done, reading in @unfilled {
    invariant every i in 0..done { period.has(@unfilled[i].time) }

    period = period.joined(Period { first: reading.time, last: reading.time })
    out.put_le64(u64.wrap(reading.time))
    out.put_le64(u64(reading.batch))
    out.put_le64(reading.value)
  }

  @index.put_le64(u64(@sensor.size))
  @index.extend(@sensor)
  @index.put_le16(u16(@unfilled.size))
  @index.put_le64(u64.wrap(period.first))
  @index.put_le64(u64.wrap(period.last))
  @index.put_le32(crc.crc32c(0, out[start..]))
  @readings += @unfilled.size
  @period = (@period else period).joined(period)
  @unfilled.clear()
}

// Returns each block in the file's index, with the name of its sensor. The index has to agree with
// what the list says of the file, since checksums wouldn't show that the wrong file was restored.
pub fn list_blocks(file: io.File, readings: Size, period: Period) -> List<(Text, Block)> {
  claim if succeeds {
    every listed in result { period.covers(listed.1.period) }
  }

  damaged = Damaged { file: file.name }
  (index, start) = read_index(file) else fail damaged
  var entries = cursor.new(index), offset: Size = 0, blocks = List<(Text, Block)>()
  while not entries.is_at_end() {
    (sensor, block) = (read_entry(edit entries, offset) catch _ { none }) else fail damaged
    offset += Int(block.count) * reading_bytes
    blocks.push((copy sensor, block))
  }

  if offset != start or offset / reading_bytes != readings { fail damaged }
  if blocks.map(((_, block)) => block.period.first).min() != period.first { fail damaged }
  if blocks.map(((_, block)) => block.period.last).max() != period.last { fail damaged }
  blocks
}

// Whether the file ends with a trailer and the index that it describes. Its blocks may be damaged.
pub fn ends_as_data_file(file: io.File) -> Bool { read_index(file) is not none }

// Returns the index and where it starts, or none if it's damaged.
fn read_index(file: io.File) -> (List<u8>, Size)? {
  end = try Size.of(file.size() - trailer_bytes)
  trailer = try file.read_exact(end, trailer_bytes)
  size = try Size.of(try trailer.le64(0))
  start = try Size.of(end - size)
  if not trailer.ends_with(magic) { return none }
  index = try file.read_exact(start, size)
  if trailer.le32(8) != crc.crc32c(0, index) { return none }
  (index, start)
}

fn read_entry(edit entries: cursor.Cursor, offset: Size) -> (Str, Block)? {
  name_size = try Size.of(entries.le64())
  sensor = try entries.bytes(name_size).utf8()
  count = entries.le16()
  first = try Time.of(Int.wrap(entries.le64()))
  last = try Time.of(Int.wrap(entries.le64()))
  if first > last { return none }
  (sensor, Block { offset, count, period: Period { first, last }, checksum: entries.le32() })
}

pub fn read_block(file: io.File, block: Block) -> List<Reading> {
  claim if succeeds {
    is_ordered(result) and result.size > 0 and result[0].time == block.period.first
  }

  claim if succeeds {
    every reading in result { block.period.has(reading.time) }
  }

  size = Int(block.count) * reading_bytes
  bytes = file.read_exact(block.offset, size) else fail Damaged { file: file.name }
  decode_block(bytes, block) else fail Damaged { file: file.name }
}

fn decode_block(bytes: [u8], block: Block) -> List<Reading>? {
  claim if result is some(readings) {
    is_ordered(readings) and readings.size > 0 and readings[0].time == block.period.first
  }

  claim if result is some(readings) {
    every reading in readings { block.period.has(reading.time) }
  }

  if crc.crc32c(0, bytes) != block.checksum { return none }
  var readings = List<Reading>()
  readings.reserve(block.count)
  for fields in bytes.chunks(reading_bytes) {
    time = try Time.of(Int.wrap(try fields.le64(0)))
    batch = try BatchNumber.of(try fields.le64(8))
    if readings.last() is some(previous) and previous.time >= time { return none }
    readings.push(Reading { time, batch, value: try fields.le64(16) })
  }

  if readings.first()?.time != block.period.first { return none }
  if readings.last()?.time != block.period.last { return none }
  readings
}
