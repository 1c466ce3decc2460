// How a data file holds a condensed hour. All numbers are little-endian.
//
//     each hour      its start (8 bytes), the count (LEB128)
//     and unless the count is 0
//                    the least value (8)
//     and unless the count is 1
//                    the greatest value (8), the number of terms in the sum (1), the terms
//     each term      a shift (2) and a signed number (8): that number times 2^(shift - 1074)
//
// An ordinary sum has one or two terms, and a wild value among the readings adds one more.
import big { Integer }
import cursor
import leb128
import ./periods { Time, is_whole_hour }
import ./readings { Reading }
import ./totals { Count, Hour, Totals }

// This leaves room for a sign, and for rounding up.
const term_bits = 62

pub fn put_hour(edit out: List<u8>, hour: Hour) {
  out.put_le64(u64.wrap(hour.start))
  leb128.put(edit out, u64(hour.totals?.count else 0))
  totals = hour.totals else return
  out.put_le64(F64.from_ordered_bits(totals.least).bits())
  if totals.count == 1 { return }

  out.put_le64(F64.from_ordered_bits(totals.greatest).bits())
  terms = split(totals.sum)
  out.push(u8(terms.size))
  for (shift, digits) in terms {
    out.put_le16(u16(shift))
    out.put_le64(u64.wrap(digits))
  }
}

// Each term is rounded to the nearest, so that a huge value less a small one isn't a long run of
// ones.
fn split(sum: Integer) -> List<(Size, Int)> {
  var terms = List<(Size, Int)>(), rest = copy sum
  while not rest.is_zero() {
    shift: Size = max(rest.magnitude.bit_length() - term_bits, 0)
    digits = if shift == 0 { copy rest } else { rest.shr(shift - 1).add_int(1).shr(1) }
    terms.push((shift, digits.to_int() else panic("it has at most 63 bits")))
    rest = rest.sub(digits.shl(shift))
  }

  terms
}

pub fn read_hour(edit fields: cursor.Cursor) -> Hour? {
  start = try Time.of(Int.wrap(fields.le64()))
  if not is_whole_hour(start) { return none }
  written = fields.varint()
  if written == 0 { return Hour { start, totals: none } }

  count = try Count.of(written)
  least = fields.le64()
  first = Totals.of([Reading { time: start, batch: 0, value: least }])
  if count == 1 { return Hour { start, totals: first } }

  greatest = F64.from_bits(fields.le64()).ordered_bits()
  var sum = Integer.from_int(0)
  for _ in 0..fields.u8() {
    shift = fields.le16()
    sum = sum.add(Integer.from_int(Int.wrap(fields.le64())).shl(shift))
  }

  Hour { start, totals: Totals { count, least: first.least, greatest, sum } }
}
