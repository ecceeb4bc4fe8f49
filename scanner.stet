// Decodes a block of words at a time, in vectors.

import hint
import masks
import cpu/simd512
import ./alignment
import ./code { Disparity, word_size }
import ./halves
import ./marks
import ./rows { Row, block_size, packed_block_size, row_at, store_row }

// Each half of a block is loaded as a whole row.
const block_reach = packed_block_size / 2 + block_size

type Shift = Int where 0 <= it < 8

// Each mask has a bit for each word. A word that's in none of them is illegal.
data Leans { up: u64, down: u64, balanced: u64 }

// Each is 1 if the disparity is known to be that, and otherwise 0.
data Known { positive: u64, negative: u64 }

// Decodes up to count words, of which the first begins at bit start and follows a legal word.
// Returns how many it took. It stops before an illegal word that may be part of an alignment word.
pub simd fn scan(
  line: [u8],
  start: Size,
  count: Size,
  edit disparity: Disparity?,
  edit word_marks: [u8],
  edit values: [u8],
) -> Size {
  require start + count * word_size <= line.size * 8
  require word_marks.size >= count + block_size, values.size >= count + block_size

  simd512.enable()
  shift = Shift(start % 8)
  var known = known_from(disparity), done: Size = 0, at: Size = start / 8, end = count
  while done < end {
    var leans = Leans { up: 0, down: 0, balanced: 0 }
    if at + block_reach <= line.size {
      line.prefetch(at + 2048)
      line.prefetch(at + 2048 + 64)
      leans = read_block(line, at, shift, edit word_marks, edit values, done)
    } else {
      var padded = [u8(0); block_reach]
      padded[..line.size - at].copy_from(line[at..])
      leans = read_block(padded, 0, shift, edit word_marks, edit values, done)
    }

    illegal = ~(leans.up | leans.down | leans.balanced)
    wrong = wrong_leans(leans, known)
    if illegal | wrong != 0 or end - done < block_size {
      hint.cold_path()
      taken = mark_faults(
        line,
        start + done * word_size,
        min(end - done, block_size),
        illegal,
        wrong,
        edit word_marks[done..],
      )
      if taken < block_size {
        end = done + taken
        leans = first_leans(leans, taken)
      }
    }

    known = known_after(leans, known)
    done += block_size
    at += packed_block_size
  }

  disparity = if known.positive == 1 {
    :positive
  } else if known.negative == 1 {
    :negative
  } else {
    none
  }

  end
}

inline fn read_block(
  packed: [u8],
  at: Size,
  shift: Shift,
  edit word_marks: [u8],
  edit values: [u8],
  to: Size,
) -> Leans {
  front = groups_in(row_at(packed, at), shift)
  back = groups_in(row_at(packed, at + packed_block_size / 2), shift)
  evens = words_in(front, back, 0)
  odds = words_in(front, back, 1)

  var high_pairs = [u16(0); 32], low_pairs = [u16(0); 32]
  for k in 0..32 {
    high_pairs[k] = (evens[k] >> 11) | ((odds[k] >> 3) & 0x1f00)
    low_pairs[k] = ((evens[k] >> 6) & 0x1f) | ((odds[k] <<% 2) & 0x1f00)
  }

  var highs = [u8(0); block_size], lows = [u8(0); block_size]
  for k in 0..block_size { highs[k] = u8.wrap(high_pairs[k / 2] >> (k % 2 * 8)) }
  for k in 0..block_size { lows[k] = u8.wrap(low_pairs[k / 2] >> (k % 2 * 8)) }

  var ones = [u8(0); block_size], flags = [u8(0); block_size]
  var block_values = [u8(0); block_size], block_marks = [u8(0); block_size]
  for k in 0..block_size {
    ones[k] = u8(highs[k].count_ones()) + u8(lows[k].count_ones())
    toggle = halves.toggles[ones[k] & 63]
    high = (highs[k] ^ toggle) & 63
    low = (lows[k] ^ toggle) & 63
    flags[k] = halves.high_flags[high] & halves.low_flags[low]
    sum = halves.high_bases[high] +% halves.low_ranks[low]
    block_values[k] = sum -% (flags[k] & halves.after_gap)
    block_marks[k] = if flags[k] >= halves.control {
      halves.control_marks[sum & 63]
    } else {
      marks.byte
    }
  }

  store_row(edit values, to, block_values)
  store_row(edit word_marks, to, block_marks)
  legal = masks.bitmask_x64(k => flags[k] & halves.illegal == 0)
  Leans {
    up: legal & masks.bitmask_x64(k => ones[k] == 6),
    down: legal & masks.bitmask_x64(k => ones[k] == 4),
    balanced: legal & masks.bitmask_x64(k => ones[k] == 5),
  }
}

// Puts each of the first eight groups of four words at the top of a u64, and returns their bytes.
inline fn groups_in(packed: Row, shift: Shift) -> Row {
  var reversed = [u8(0); block_size], groups = [u64(0); 8], bytes = [u8(0); block_size]
  for k in 0..block_size { reversed[k] = packed[k / 8 * 5 + 7 - k % 8] }
  for k in 0..8 { groups[k] = reversed.load_le64(8 * k) <<% shift }
  for k in 0..block_size { bytes[k] = u8.wrap(groups[k / 8] >> (k % 8 * 8)) }
  bytes
}

// Puts every other word at the top of a u16, beginning with word 0 or 1.
inline fn words_in(front: Row, back: Row, first: Int) -> [u16; 32] {
  require 0 <= first <= 1

  var bytes = [u8(0); block_size], words = [u16(0); 32]
  for k in 0..block_size {
    from = k % 32 / 4 * 8 + 6 - first - k % 4 / 2 * 2 + k % 2
    bytes[k] = if k < 32 { front[from] } else { back[from] }
  }

  for k in 0..32 {
    words[k] = bytes.load_le16(2 * k) <<% (2 * first + k % 2 * 4)
  }

  words
}

// Adding a one after each word that leans carries it through the balanced words that follow.
inline fn carried(leaning: u64, balanced: u64, before: u64) -> u64 {
  balanced +% ((leaning <<% 1) | before)
}

// Returns the words that lean the same way as the last one that leaned.
inline fn wrong_leans(leans: Leans, before: Known) -> u64 {
  (leans.up & carried(leans.up, leans.balanced, before.positive))
    | (leans.down & carried(leans.down, leans.balanced, before.negative))
}

inline fn known_after(leans: Leans, before: Known) -> Known {
  Known {
    positive: (leans.up | (leans.balanced & ~carried(leans.up, leans.balanced, before.positive)))
      >> 63,
    negative: (leans.down
        | (leans.balanced & ~carried(leans.down, leans.balanced, before.negative)))
      >> 63,
  }
}

// Counts all but the first words as balanced, so that they change nothing.
inline fn first_leans(leans: Leans, count: Int) -> Leans {
  first = (u64(1) << count) - 1
  Leans { up: leans.up & first, down: leans.down & first, balanced: leans.balanced | ~first }
}

fn known_from(disparity: Disparity?) -> Known {
  Known {
    positive: u64(Int(disparity is some(:positive))),
    negative: u64(Int(disparity is some(:negative))),
  }
}

// Marks the faults among a block's first count words, and returns how many words can be taken. No
// alignment word can hide across two legal words, so there's only a need to look beside faults.
inline fn mark_faults(
  line: [u8],
  start: Size,
  count: Size,
  illegal: u64,
  wrong: u64,
  edit word_marks: [u8],
) -> Size {
  var faults = illegal | wrong
  while masks.first_set_bit(faults) < count {
    k = masks.first_set_bit(faults)
    if may_hide_alignment(line, start + k * word_size) { return k }
    wrong_mark = if word_marks[k] == marks.align { marks.wrong_align } else { marks.wrong_lean }
    word_marks[k] = if (illegal >> k) & 1 == 1 { marks.illegal } else { wrong_mark }
    faults = masks.clear_first_set_bit(faults)
  }

  count
}

// Says whether an alignment word may overlap the word at this bit, out of step with it.
inline fn may_hide_alignment(line: [u8], at: Size) -> Bool {
  from = at - (word_size - 1)
  bits = line.be64(from.floor_div(8)) else return true

  // The word itself ends at bit 9 of these.
  around = (bits <<% from.floor_mod(8)) >> (64 - (3 * word_size - 2))
  alignment.endings(around) & 0b111111111_0_111111111 != 0
}
