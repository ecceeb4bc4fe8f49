// Works on a short run of bytes without a branch on its size, which a processor can't predict.
// It takes a span of fixed size that ends where the run does, and zeros what's before the run.

part proofs/span

import crc
import masks
import ./rows { Row, block_size, row_at, row_by, store_row }

const row_count = 4
pub const span_size = row_count * block_size

// How far each byte of a row is from the end of that row.
const distances = row_by(k => u8(block_size - 1 - k))

// A CRC is linear, so zeros in front of a run change it by an amount that depends only on its size.
const corrections = Corrections { by_size: make_corrections() }
const blank = [u8(0); span_size]

// The build tests this, and proofs then know what the table holds.
type Corrections { by_size: [u32; span_size] }
  where every size in 0..span_size { by_size[size] == correction(size) }

pub inline fn crc32(bytes: [u8], start: Size, end: Size) -> u32 {
  require start <= end <= bytes.size
  claim result == crc.crc32_of(0, bytes[start..end])

  if not fits(start, end) { return crc.crc32(0, bytes[start..end]) }
  var span = [u8(0); span_size]
  for n in 0..row_count {
    invariant every i in 0..n * block_size { span[i] == span_byte(bytes, start, end, i) }

    store_row(edit span, n * block_size, row_of(bytes, start, end, n))
  }

  prove span[..] == zeros(span_size - (end - start)) + bytes[start..end]
  proof zeros_in_front(span_size - (end - start), bytes[start..end])
  proof correction_is_right(end - start)
  crc.crc32(0, span) ^ corrections.by_size[end - start]
}

pub inline fn is_zero(bytes: [u8], start: Size, end: Size) -> Bool {
  require start <= end <= bytes.size
  claim result == every i in start..end { bytes[i] == 0 }

  if not fits(start, end) {
    var seen = u8(0)
    for byte in bytes[start..end] { seen |= byte }

    return seen == 0
  }

  var seen = [u8(0); block_size]
  for n in 0..row_count {
    invariant every k in 0..block_size { (seen[k] == 0) == is_zero_column(bytes, start, end, n, k) }

    row = row_of(bytes, start, end, n)
    for k in 0..block_size { seen[k] |= row[k] }
  }

  proof columns_cover_the_run(bytes, start, end)
  masks.bitmask_x64(k => seen[k] != 0) == 0
}

inline fn fits(start: Size, end: Size) -> Bool { end >= span_size and end - start < span_size }

inline fn row_of(bytes: [u8], start: Size, end: Size, n: Int) -> Row {
  proved require start <= end <= bytes.size, fits(start, end), 0 <= n < row_count
  claim every k in 0..block_size {
    result[k] == span_byte(bytes, start, end, n * block_size + k)
  }

  size = u8(end - start)
  after = u8((row_count - 1 - n) * block_size)
  loaded = row_at(bytes, end - span_size + n * block_size)
  var row = [u8(0); block_size]
  for k in 0..block_size {
    row[k] = if distances[k] | after < size { loaded[k] } else { 0 }
  }

  row
}

fn make_corrections() -> [u32; span_size] {
  var made = [u32(0); span_size]
  for size in 0..span_size { made[size] = correction(size) }
  made
}

fn correction(size: Size) -> u32 {
  require size < span_size

  crc.crc32(0, blank[..size]) ^ crc.crc32(0, blank)
}
