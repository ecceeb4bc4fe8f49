// The rows of bytes that vector code works on.

import ./code

// Vector code takes this many words at a time.
pub const block_size = 64
pub const packed_block_size = block_size / code.group_size * code.packed_group_size

// How many bytes ahead to ask for input that may not be in the cache.
pub const prefetch_distance = 2048

pub type Row = [u8; block_size]

pub fn row_by(item: fn(Int) -> u8) -> Row {
  var row = [u8(0); block_size]
  for k in 0..block_size { row[k] = item(k) }
  row
}

// A table of this size takes a single instruction to read, even without AVX-512.
pub fn short_row_by(item: fn(Int) -> u8) -> [u8; 16] {
  var row = [u8(0); 16]
  for k in 0..16 { row[k] = item(k) }
  row
}

pub inline fn row_at(bytes: [u8], at: Int) -> Row {
  require 0 <= at <= bytes.size - block_size
  claim every k in 0..block_size { result[k] == bytes[at + k] }

  var row = [u8(0); block_size]
  for k in 0..block_size { row[k] = bytes[at + k] }
  row
}

pub inline fn store_row(edit bytes: [u8], at: Int, row: Row) {
  require 0 <= at <= bytes.size - block_size
  claim every i in 0..bytes.size {
    bytes[i] == if at <= i < at + block_size { row[i - at] } else { (old bytes)[i] }
  }

  for k in 0..block_size { bytes[at + k] = row[k] }
}
