import codec

fn hour_with(values: [F64]) -> Hour {
  readings = values.map(value => Reading { time: 0, batch: 1, value: value.bits() })
  Hour { start: -3_600_000_000, totals: Totals.of(readings) }
}

fn encoded(hour: Hour) -> List<u8> {
  var out = List<u8>()
  put_hour(edit out, hour)
  out
}

fn decoded(bytes: [u8]) -> Hour? {
  var fields = cursor.new(bytes)
  hour = read_hour(edit fields)
  expect fields.is_at_end()
  hour
}

// Bits are drawn, so that the values have all kinds of exponents.
test "an hour reads back exactly, and is smaller than its readings were" (bits: List<u64>) {
  values = bits.map(value => F64.from_bits(value)).filter(value => value.is_finite())
  if values.is_empty() { return }
  bytes = encoded(hour_with(values))
  expect decoded(bytes) == hour_with(values) and bytes.size < 24 * values.size
}

test "an empty hour reads back, and is just its start and a count of 0" {
  empty = Hour { start: -3_600_000_000, totals: none }
  expect decoded(encoded(empty)) == empty and codec.hex(encoded(empty)) == "005c6c29ffffffff00"
}

test "wild values among ordinary ones leave an hour under 1% of its size" {
  wild = [F64.max_value(), -1e150, 5e-324].map(value => value * each(1.0, -1.0))
  hour = hour_with(List.filled_by(357, i => F64(i) * 0.37) + wild)
  expect decoded(encoded(hour)) == hour and encoded(hour).size < 360 * 24 / 100
}

// Folders are kept for years, and a round trip wouldn't notice a change to both directions.
test "an hour that an earlier build saved is still read, and written the same" {
  (values, hex) = each(
    (List.filled(1, 41.5), "005c6c29ffffffff010000000000c04440"),
    (
      List.filled(2, 41.5) + [-1e-30],
      "005c6c29ffffffff03a0c2ebfe4b48b4b90000000000c04440"
        + "02fb030000000000008029910300c07a2802686fd7",
    ),
  )

  saved = codec.from_hex(hex) else panic("it's hex")
  expect decoded(saved) == hour_with(values) and encoded(hour_with(values)) == saved
}
