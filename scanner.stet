// Decodes a block of words at a time, in vectors.

import masks
import ./alignment
import ./code { Disparity, word_size }
import ./halves { half_size }
import ./marks
import ./rows { Row, block_size, packed_block_size, prefetch_distance, row_at, store_row }

// Each half of a block is loaded as a whole row.
const block_reach = packed_block_size / 2 + block_size

type Shift = Int where 0 <= it < 8

// The high and low five bits of each word in a block.
data Halves { highs: Row, lows: Row }

// Each mask has a bit for each word. An illegal word may be in the other two as well.
data Leans { up: u64, down: u64, illegal: u64 }

// Decodes up to count words, of which the first begins at bit start and follows a legal word.
// Returns how many it took. It stops before a fault that may be part of an alignment word.
pub simd fn scan(
  line: [u8],
  start: Size,
  count: Size,
  edit disparity: Disparity?,
  edit word_marks: [u8],
  edit values: [u8],
) -> Size {
  require start + count * word_size <= line.size * 8
  require word_marks.size >= count + block_size, values.size >= count + block_size
  claim result <= count

  shift = Shift(start % 8)
  var done: Size = 0, at: Size = start / 8
  loop {
    invariant done <= count, done % block_size == 0, 4 * (at - start / 8) == 5 * done
    decreases count - done

    spec first = done
    var leans = Leans { up: 0, down: 0, illegal: 0 }
    is_known = disparity is not none
    var positive = u64(Int(disparity is some(:positive)))

    // The hot loop takes blocks with no faults, except the last. It unpacks each one a pass early,
    // so that there's work to do while that's awaited.
    var next = halves_at(line, at, shift)
    loop {
      invariant first <= done <= count, done % block_size == 0, 4 * (at - start / 8) == 5 * done
      decreases count - done

      leans = look_up(next, edit word_marks, edit values, done)
      at += packed_block_size
      if done + block_size >= count or not is_known { break }
      next = halves_at(line, at, shift)

      balanced = ~(leans.up | leans.down)
      after_up = carried(leans.up, balanced, positive)
      if leans.illegal | (leans.up & after_up) | (leans.down & ~after_up) != 0 { break }
      positive = (leans.up | (balanced & ~after_up)) >> 63
      done += block_size
    }

    if is_known {
      disparity = if positive == 1 { :positive } else { :negative }
    }

    taken = mark_faults(
      line,
      start + done * word_size,
      min(count - done, block_size),
      leans,
      disparity,
      edit word_marks[done..],
    )
    disparity = disparity_after(leans, taken, disparity)
    done += taken
    if taken < block_size or done == count { return done }
  }
}

inline fn halves_at(line: [u8], at: Size, shift: Shift) -> Halves {
  require at <= line.size

  if at + block_reach <= line.size {
    // This is often in the caller's next chunk.
    line.prefetch(at + prefetch_distance)
    line.prefetch(at + prefetch_distance + block_size)
    return unpack(line, at, shift)
  }

  var padded = [u8(0); block_reach]
  padded[..line.size - at].copy_from(line[at..])
  unpack(padded, 0, shift)
}

inline fn unpack(packed: [u8], at: Size, shift: Shift) -> Halves {
  front = groups_in(row_at(packed, at), shift)
  back = groups_in(row_at(packed, at + packed_block_size / 2), shift)
  evens = words_in(front, back, 0)
  odds = words_in(front, back, 1)

  var high_pairs = [u16(0); 32], low_pairs = [u16(0); 32]
  for k in 0..32 {
    high_pairs[k] = (evens[k] >> 11) | ((odds[k] >> 3) & 0x1f00)
    low_pairs[k] = ((evens[k] >> 6) & 0x1f) | ((odds[k] <<% 2) & 0x1f00)
  }

  var highs = [u8(0); block_size], lows = [u8(0); block_size]
  for k in 0..block_size { highs[k] = u8.wrap(high_pairs[k / 2] >> (k % 2 * 8)) }
  for k in 0..block_size { lows[k] = u8.wrap(low_pairs[k / 2] >> (k % 2 * 8)) }
  Halves { highs, lows }
}

// Stores the values and marks of a block's legal words.
inline fn look_up(block: Halves, edit word_marks: [u8], edit values: [u8], to: Size) -> Leans {
  Halves { highs, lows } = block
  var ones = [u8(0); block_size], flags = [u8(0); block_size]
  var block_values = [u8(0); block_size], block_marks = [u8(0); block_size]
  for k in 0..block_size {
    ones[k] = u8(highs[k].count_ones()) + u8(lows[k].count_ones())
    toggle = halves.toggles[ones[k] & 15]
    high = (highs[k] ^ toggle) & 63
    low = (lows[k] ^ toggle) & 63
    flags[k] = (halves.high_flags[high] & halves.low_flags[low]) | (toggle & halves.unbalanced)
    sum = halves.high_bases[high] +% halves.low_ranks[low]
    block_values[k] = sum -% (flags[k] & halves.after_gap)
    block_marks[k] = if flags[k] >= halves.control {
      halves.control_marks[sum & 63]
    } else {
      marks.byte
    }
  }

  store_row(edit values, to, block_values)
  store_row(edit word_marks, to, block_marks)
  Leans {
    up: masks.bitmask_x64(k => ones[k] == half_size + 1),
    down: masks.bitmask_x64(k => ones[k] == half_size - 1),
    illegal: masks.bitmask_x64(k => flags[k] & halves.illegal != 0),
  }
}

// Puts each of the first eight groups of four words at the top of a u64, and returns their bytes.
inline fn groups_in(packed: Row, shift: Shift) -> Row {
  var reversed = [u8(0); block_size], groups = [u64(0); 8], bytes = [u8(0); block_size]
  for k in 0..block_size { reversed[k] = packed[k / 8 * 5 + 7 - k % 8] }
  for k in 0..8 { groups[k] = reversed.load_le64(8 * k) <<% shift }
  for k in 0..block_size { bytes[k] = u8.wrap(groups[k / 8] >> (k % 8 * 8)) }
  bytes
}

// Puts every other word at the top of a u16, beginning with word 0 or 1.
inline fn words_in(front: Row, back: Row, first: Int) -> [u16; 32] {
  require 0 <= first <= 1

  var bytes = [u8(0); block_size], words = [u16(0); 32]
  for k in 0..block_size {
    from = k % 32 / 4 * 8 + 6 - first - k % 4 / 2 * 2 + k % 2
    bytes[k] = if k < 32 { front[from] } else { back[from] }
  }

  for k in 0..32 {
    words[k] = bytes.load_le16(2 * k) <<% (2 * first + k % 2 * 4)
  }

  words
}

// Adding a one after each word that leans carries it through the balanced words that follow.
inline fn carried(leaning: u64, balanced: u64, before: u64) -> u64 {
  balanced +% ((leaning <<% 1) | before)
}

// Returns the words that lean the same way as the last one that leaned, with no illegal word
// between.
inline fn wrong_leans(leans: Leans, before: Disparity?) -> u64 {
  up = leans.up & ~leans.illegal
  down = leans.down & ~leans.illegal
  balanced = ~(up | down | leans.illegal)
  after_up = carried(up, balanced, u64(Int(before is some(:positive))))
  after_down = carried(down, balanced, u64(Int(before is some(:negative))))
  (up & after_up) | (down & after_down)
}

// Returns the disparity after a block's first count words.
inline fn disparity_after(leans: Leans, count: Size, before: Disparity?) -> Disparity? {
  if count == 0 { return before }
  changes = (leans.up | leans.down | leans.illegal) & (u64.max_value() >> (block_size - count))
  if changes == 0 { return before }
  last = changes.bit_width() - 1
  if (leans.illegal >> last) & 1 == 1 { return none }
  if (leans.up >> last) & 1 == 1 { :positive } else { :negative }
}

// Marks the faults among a block's first count words, and returns how many words can be taken. No
// alignment word can hide across two legal words, so there's only a need to look beside faults.
inline fn mark_faults(
  line: [u8],
  start: Size,
  count: Size,
  leans: Leans,
  before: Disparity?,
  edit word_marks: [u8],
) -> Size {
  claim result <= count

  var faults = leans.illegal | wrong_leans(leans, before)
  while masks.first_set_bit(faults) < count {
    decreases faults

    k = masks.first_set_bit(faults)
    if may_hide_alignment(line, start + k * word_size) { return k }
    wrong_mark = if word_marks[k] == marks.align { marks.wrong_align } else { marks.wrong_lean }
    word_marks[k] = if (leans.illegal >> k) & 1 == 1 { marks.illegal } else { wrong_mark }
    faults = masks.clear_first_set_bit(faults)
  }

  count
}

// Says whether an alignment word may overlap the word at this bit, out of step with it.
inline fn may_hide_alignment(line: [u8], at: Size) -> Bool {
  from = at - (word_size - 1)
  bits = line.be64(from.floor_div(8)) else return true

  // The word itself ends at bit 9 of these.
  around = (bits <<% from.floor_mod(8)) >> (64 - (3 * word_size - 2))
  alignment.endings(around) & 0b111111111_0_111111111 != 0
}
