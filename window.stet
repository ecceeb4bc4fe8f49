// Works on a short run of bytes without a branch on its size, which a processor can't predict.
// It takes a window of fixed size that ends where the run does, and zeros what's before the run.

import crc
import masks
import ./rows { Row, block_size, row_at, row_by, store_row }

const row_count = 4
pub const window_size = row_count * block_size

// How far each byte of a row is from the end of that row.
const distances = row_by(k => u8(block_size - 1 - k))

// A CRC is linear, so zeros in front of a run change it by an amount that depends only on its size.
const corrections: [u32; window_size] = make_corrections()

// Is the same as crc.crc32(0, bytes[start..end]).
pub inline fn crc32(bytes: [u8], start: Size, end: Size) -> u32 {
  require start <= end <= bytes.size

  if not fits(start, end) { return crc.crc32(0, bytes[start..end]) }
  var window = [u8(0); window_size]
  for n in 0..row_count {
    store_row(edit window, n * block_size, row_of(bytes, start, end, n))
  }

  crc.crc32(0, window) ^ corrections[end - start]
}

// Says whether bytes[start..end] are all zeros.
pub inline fn is_zero(bytes: [u8], start: Size, end: Size) -> Bool {
  require start <= end <= bytes.size

  if not fits(start, end) {
    var seen = u8(0)
    for byte in bytes[start..end] { seen |= byte }
    return seen == 0
  }

  var seen = [u8(0); block_size]
  for n in 0..row_count {
    row = row_of(bytes, start, end, n)
    for k in 0..block_size { seen[k] |= row[k] }
  }

  masks.bitmask_x64(k => seen[k] != 0) == 0
}

inline fn fits(start: Size, end: Size) -> Bool { end >= window_size and end - start < window_size }

inline fn row_of(bytes: [u8], start: Size, end: Size, n: Int) -> Row {
  size = u8(end - start)
  after = u8((row_count - 1 - n) * block_size)
  loaded = row_at(bytes, end - window_size + n * block_size)
  var row = [u8(0); block_size]
  for k in 0..block_size {
    row[k] = if distances[k] | after < size { loaded[k] } else { 0 }
  }

  row
}

fn make_corrections() -> [u32; window_size] {
  zeros = [u8(0); window_size]
  var made = [u32(0); window_size]
  for size in 0..window_size {
    made[size] = crc.crc32(0, zeros[..size]) ^ crc.crc32(0, zeros)
  }

  made
}
