// Encodes a block of words at a time, in vectors.
//
// A vector lookup has 64 entries of one byte, so a word is found in two parts: its low eight bits,
// and its top two.

part proofs/packer

import masks
import ./claims/wire
import ./code { Disparity, Symbol, Word, group_size, packed_group_size }
import ./marks
import ./rows { Row, block_size, packed_block_size, row_at, row_by, short_row_by }

// Each half of a block is stored as a whole row, which overshoots by this much.
const overshoot = block_size - packed_block_size / 2

const first_leaning_byte = u8(List.filled_by(256, byte_word).count(code.is_balanced))

// The low bits for each quarter of the bytes.
const lows_0 = row_by(k => low_of(byte_word(k)))
const lows_1 = row_by(k => low_of(byte_word(64 + k)))
const lows_2 = row_by(k => low_of(byte_word(128 + k)))
const lows_3 = row_by(k => low_of(byte_word(192 + k)))

// Four bytes share an entry of these. Their words rise, so one whose low bits are less than the
// first's has carried into the top bits.
const first_lows = row_by(k => low_of(byte_word(4 * k)))
const first_tops = row_by(k => top_of(byte_word(4 * k)))

// These are indexed by a control's mark.
const control_lows = short_row_by(mark => low_of(control_word(mark)))
const control_tops = short_row_by(mark => top_of(control_word(mark)))

// The words as they're sent from :negative, and a mask of those that lean.
data Block { lows: Row, tops: Row, leaning: u64 }

// Returns how many bytes may be written in packing this many words.
pub fn room_for(word_count: Size) -> Int {
  word_count.ceil_div(block_size) * packed_block_size + overshoot
}

// Adds whole blocks of bytes to the line, and returns the disparity after them. For the proof, sent
// is all that the line will then have carried.
pub simd fn pack_bytes(
  bytes: [u8],
  before: Disparity,
  edit out: List<u8>,
  sent: ProofOnly<List<Symbol>>,
) -> Disparity {
  require bytes.size > 0, bytes.size % block_size == 0
  spec first = sent.size - bytes.size
  proved require starts_a_group(sent, first, before)
  proved require every n in 0..bytes.size { sent[first + n] == :byte(bytes[n]) }
  claim out == old out + wire.line_for(sent)[first / 4 * 5..]
  claim result == wire.disparity_before(sent, sent.size)

  pack(bytes.size, before, edit out, sent, at => {
    bytes.prefetch(at + rows.prefetch_distance)
    byte_block(row_at(bytes, at))
  })
}

// Is like pack_bytes, for the first count words of any kind.
pub simd fn pack_words(
  word_marks: [u8],
  values: [u8],
  count: Size,
  before: Disparity,
  edit out: List<u8>,
  sent: ProofOnly<List<Symbol>>,
) -> Disparity {
  require count > 0, count % group_size == 0
  require word_marks.size >= count + block_size, values.size >= count + block_size
  spec first = sent.size - count
  proved require starts_a_group(sent, first, before)
  proved require every n in 0..count {
    word_marks[n] <= marks.align and sent[first + n] == marks.symbol_for(word_marks[n], values[n])
  }

  claim out == old out + wire.line_for(sent)[first / 4 * 5..]
  claim result == wire.disparity_before(sent, sent.size)

  pack(count, before, edit out, sent, at => word_block(row_at(word_marks, at), row_at(values, at)))
}

pub spec fn starts_a_group(sent: [Symbol], first: Int, before: Disparity) -> Bool {
  first >= 0 and first % group_size == 0 and before == wire.disparity_before(sent, first)
}

// Each block is looked up a pass before it's stored, so that there's work to do while it's awaited.
inline fn pack(
  count: Size,
  before: Disparity,
  edit out: List<u8>,
  sent: ProofOnly<List<Symbol>>,
  block_at: fn(Int) -> Block,
) -> Disparity {
  require count > 0, count % group_size == 0
  spec first = sent.size - count
  proved require starts_a_group(sent, first, before)
  proved require every at in 0..count {
    if at % block_size == 0 { block_at(at).is_at(sent, first + at) }
  }

  claim out == old out + wire.line_for(sent)[first / 4 * 5..]
  claim result == wire.disparity_before(sent, sent.size)

  // Bit k of positive_after is the disparity after word k. A word that leans is inverted if it
  // leaves that negative.
  end = out.size + count / group_size * packed_group_size
  last = (count - 1) / block_size
  var block = block_at(0), positive_after = running_parity(block.leaning) ^ spread(before)
  proof parity_is_disparity(block, sent, first, spread(before))
  for n in 0..last {
    // The block that was looked up a pass ago is the next one to store.
    invariant block.is_at(sent, first + n * block_size)
    invariant tracks(positive_after, sent, first + n * block_size)
    invariant out.size == (old out).size + n * packed_block_size

    // What has been added so far is the start of the line for these words.
    invariant has_line(out, old out, sent, first)

    next = block_at((n + 1) * block_size)
    flips = block.leaning & ~positive_after
    proof flips_give_sent_words(block, positive_after, sent, first + n * block_size)
    proof last_bit_carries_on(positive_after, sent, first + n * block_size)
    proof parity_is_disparity(next, sent, first + (n + 1) * block_size, 0 -% (positive_after >> 63))
    positive_after = running_parity(next.leaning) ^ (0 -% (positive_after >> 63))
    spec so_far = out
    store_block(block, flips, edit out)
    proof block_extends_line(block, flips, so_far, out, old out, sent, first, n)
    block = next
  }

  proof flips_give_sent_words(block, positive_after, sent, first + last * block_size)
  store_block(block, block.leaning & ~positive_after, edit out)
  out.truncate(end)
  if (positive_after >> ((count - 1) % block_size)) & 1 == 1 { :positive } else { :negative }
}

inline fn word_block(word_marks: Row, values: Row) -> Block {
  claim every k in 0..block_size { result.tops[k] <= 3 }
  claim every k in 0..block_size {
    if word_marks[k] <= marks.align { result.holds(k, marks.symbol_for(word_marks[k], values[k])) }
  }

  Block { lows: byte_lows, tops: byte_tops, leaning } = byte_block(values)
  var lows = [u8(0); block_size], tops = [u8(0); block_size]
  for k in 0..block_size {
    mark = word_marks[k]
    lows[k] = if mark != marks.byte { control_lows[mark & 15] } else { byte_lows[k] }
    tops[k] = if mark != marks.byte { control_tops[mark & 15] } else { byte_tops[k] }
  }

  // Every control but :idle leans.
  controls = masks.bitmask_x64(k => word_marks[k] != marks.byte)
  leaning_controls = masks.bitmask_x64(k => word_marks[k] > marks.idle)
  Block { lows, tops, leaning: (leaning & ~controls) | leaning_controls }
}

inline fn byte_block(bytes: Row) -> Block {
  claim every k in 0..block_size { result.holds(k, :byte(bytes[k])) }

  var lows = [u8(0); block_size], tops = [u8(0); block_size]
  for k in 0..block_size {
    invariant every i in 0..k {
      is_split(code.word_for(:byte(bytes[i]), :negative), lows[i], tops[i])
    }

    (lows[k], tops[k]) = byte_parts(bytes[k])
  }

  prove every k in 0..block_size {
    (bytes[k] >= first_leaning_byte)
      == not code.is_balanced(code.word_for(:byte(bytes[k]), :negative))
  } by {
    leaning_bytes_come_last(bytes[k])
  }

  Block { lows, tops, leaning: masks.bitmask_x64(k => bytes[k] >= first_leaning_byte) }
}

// Returns the low and top bits of a byte's word.
inline fn byte_parts(byte: u8) -> (u8, u8) {
  claim is_split(code.word_for(:byte(byte), :negative), result.0, result.1)

  is_odd_quarter = byte & 64 != 0
  front = if is_odd_quarter { lows_1[byte & 63] } else { lows_0[byte & 63] }
  back = if is_odd_quarter { lows_3[byte & 63] } else { lows_2[byte & 63] }
  low = if i8.wrap(byte) < 0 { back } else { front }
  top = first_tops[byte >> 2]
  (low, if low < first_lows[byte >> 2] { top +% 1 } else { top })
}

inline fn store_block(block: Block, flips: u64, edit out: List<u8>) {
  proved require every k in 0..block_size { block.tops[k] <= 3 }
  claim out.size == (old out).size + packed_block_size, (old out).is_prefix_of(out)
  claim every at in 0..packed_block_size {
    out[(old out).size + at] == block.packed_byte(flips, at)
  }

  var lows = [u8(0); block_size], tops = [u8(0); block_size]
  for k in 0..block_size {
    lows[k] = if (flips >> k) & 1 == 1 { 255 - block.lows[k] } else { block.lows[k] }
    tops[k] = if (flips >> k) & 1 == 1 { 3 -% block.tops[k] } else { block.tops[k] }
  }

  for half in 0..2 {
    invariant every at in 0..40 * half { out[(old out).size + at] == block.packed_byte(flips, at) }

    packed = packed_half(lows, tops, half)
    out.extend(packed)
    out.truncate(out.size - overshoot)
  }
}

// Returns the 40 bytes that half of a block's words fill, and then some that mean nothing.
inline fn packed_half(lows: Row, tops: Row, half: Int) -> Row {
  require 0 <= half < 2
  proved require every k in 0..block_size { tops[k] <= 3 }
  claim every at in 0..40 {
    result[at] == byte_of_words(lows, tops, 32 * half + at / 5 * 4, at % 5)
  }

  var words = [i16(0); 32], pairs = [u32(0); 16], groups = [u64(0); 8], packed = [u8(0); 64]
  for k in 0..32 {
    invariant every i in 0..k { words[i] == joined(lows, tops, 32 * half + i) }

    words[k] = i16.wrap(u16(lows[32 * half + k]) | (u16(tops[32 * half + k]) << 8))
  }

  for k in 0..16 {
    pairs[k] = u32.wrap(i32(words[2 * k]) * 1024 + i32(words[2 * k + 1]))
  }

  for k in 0..8 {
    invariant every i in 0..k { groups[i] == (Int(pairs[2 * i]) << 20) + pairs[2 * i + 1] }

    groups[k] = (u64(pairs[2 * k]) << 20) | u64(pairs[2 * k + 1])
  }

  for k in 0..64 { packed[k] = u8.wrap(groups[k / 5 % 8] >> (32 - k % 5 * 8)) }
  prove every at in 0..40 {
    packed[at] == byte_of_words(lows, tops, 32 * half + at / 5 * 4, at % 5)
  } by {
    spec n = 32 * half + at / 5 * 4
    group_splits(
      joined(lows, tops, n),
      joined(lows, tops, n + 1),
      joined(lows, tops, n + 2),
      joined(lows, tops, n + 3),
      groups[at / 5],
      at % 5,
    )
  }

  packed
}

// Bit k of the result is the parity of bits 0 to k.
inline fn running_parity(bits: u64) -> u64 {
  var parity = bits
  parity ^= parity <<% 1
  parity ^= parity <<% 2
  parity ^= parity <<% 4
  parity ^= parity <<% 8
  parity ^= parity <<% 16
  parity ^ (parity <<% 32)
}

fn spread(disparity: Disparity) -> u64 {
  if disparity == :positive { u64.max_value() } else { 0 }
}

fn byte_word(byte: Int) -> Word {
  require 0 <= byte < 256

  code.word_for(:byte(u8(byte)), :negative)
}

fn control_word(mark: Int) -> Word {
  if not (marks.idle <= mark <= marks.align) { return 0 }
  code.word_for(:control(marks.control_for(u8(mark))), :negative)
}

fn low_of(word: Word) -> u8 { u8(word & 255) }
fn top_of(word: Word) -> u8 { u8(word >> 8) }
