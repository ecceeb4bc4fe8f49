// Decodes a block of words at a time, in vectors.

part proofs/scanner, proofs/leans

import masks
import ./alignment
import ./claims/reading
import ./claims/wire { ten_bits }
import ./code { Disparity, Word, word_size }
import ./halves { half_size }
import ./marks
import ./rows { Row, block_size, packed_block_size, prefetch_distance, row_at, store_row }

// Each half of a block is loaded as a whole row.
const block_reach = packed_block_size / 2 + block_size

type Shift = Int where 0 <= it < 8

// The high and low five bits of each word in a block.
data Halves { highs: Row, lows: Row }

// What the tables say of one word.
data Lane { ones: u8, flags: u8, value: u8, mark: u8 }

// Each mask has a bit for each word. An illegal word may be in the other two as well.
data Leans { up: u64, down: u64, illegal: u64 }

// The disparity after the first n words from bit start.
pub spec fn disparity_at(line: [u8], start: Int, before: Disparity?, n: Int) -> Disparity? {
  if n <= 0 { return before }
  reading.disparity_after(
    ten_bits(line, start + word_size * (n - 1)),
    disparity_at(line, start, before, n - 1),
  )
}

// A mark and a value are right for word n from bit start, and it hides no alignment word.
pub spec fn is_scanned(
  line: [u8],
  start: Int,
  before: Disparity?,
  n: Int,
  mark: u8,
  value: u8,
) -> Bool {
  opaque
  word = ten_bits(line, start + word_size * n)
  marks.reading_for(mark, value, 0)
      == reading.reading_of(word, disparity_at(line, start, before, n), 0)
    and (code.symbol_for(word) is not none or is_clear(line, start + word_size * n))
}

// No alignment word overlaps the word at this bit, out of step with it.
pub spec fn is_clear(line: [u8], at: Int) -> Bool {
  opaque
  at >= 9 and every other in at - 9..at + 10 {
    other == at or not wire.is_alignment(ten_bits(line, other))
  }
}

// Decodes up to count words, of which the first begins at bit start and follows a legal word.
// Returns how many it took. It stops before a fault that may be part of an alignment word.
pub simd fn scan(
  line: [u8],
  start: Size,
  count: Size,
  edit disparity: Disparity?,
  edit word_marks: [u8],
  edit values: [u8],
) -> Size {
  require start + count * word_size <= line.size * 8
  require word_marks.size >= count + block_size, values.size >= count + block_size
  spec before = old disparity
  claim result <= count, disparity == disparity_at(line, start, before, result)
  claim every n in 0..result { is_scanned(line, start, before, n, word_marks[n], values[n]) }

  shift = Shift(start % 8)
  var done: Size = 0, at: Size = start / 8
  loop {
    invariant done <= count, done % block_size == 0, 8 * at + shift == start + word_size * done
    invariant disparity == disparity_at(line, start, before, done)
    invariant every n in 0..done { is_scanned(line, start, before, n, word_marks[n], values[n]) }
    decreases count - done

    spec first = done
    var leans = Leans { up: 0, down: 0, illegal: 0 }
    is_known = disparity is not none
    var positive = u64(Int(disparity is some(:positive)))

    // The hot loop takes blocks with no faults, except the last. It unpacks each one a pass early,
    // so that there's work to do while that's awaited.
    var next = halves_at(line, at, shift)
    loop {
      invariant first <= done <= count,
        done % block_size == 0,
        8 * at + shift == start + word_size * done
      invariant positive <= 1,
        disparity_at(line, start, before, done) == if is_known { known(positive) } else { none }
      invariant next.is_at(line, start + word_size * done)
      invariant every n in 0..done { is_scanned(line, start, before, n, word_marks[n], values[n]) }
      decreases count - done

      leans = look_up(next, edit word_marks, edit values, done)
      prove leans.is_at(line, start + word_size * done)

      prove every n in done..done + block_size {
        is_looked_up(ten_bits(line, start + word_size * n), word_marks[n], values[n])
      }

      at += packed_block_size
      if done + block_size >= count or not is_known { break }
      next = halves_at(line, at, shift)

      balanced = ~(leans.up | leans.down)
      after_up = carried(leans.up, balanced, positive)
      if leans.illegal | (leans.up & after_up) | (leans.down & ~after_up) != 0 { break }
      proof block_has_no_faults(line, start, before, done, leans, positive)
      prove every n in done..done + block_size {
        is_scanned(line, start, before, n, word_marks[n], values[n])
      } by {
        word_is_scanned(line, start, before, done, leans, n - done, word_marks[n], values[n])
      }

      positive = (leans.up | (balanced & ~after_up)) >> 63
      done += block_size
    }

    if is_known {
      disparity = if positive == 1 { :positive } else { :negative }
    }

    spec looked_up = word_marks
    taken = mark_faults(
      line,
      start + done * word_size,
      min(count - done, block_size),
      leans,
      disparity,
      edit word_marks[done..],
    )
    prove every n in done..done + taken {
      is_scanned(line, start, before, n, word_marks[n], values[n])
    } by {
      word_is_scanned(line, start, before, done, leans, n - done, looked_up[n], values[n])
    }

    proof masks_follow_disparity(line, start, before, done, leans, taken)
    disparity = disparity_after(leans, taken, disparity)
    done += taken
    if taken < block_size or done == count { return done }
  }
}

inline fn halves_at(line: [u8], at: Size, shift: Shift) -> Halves {
  require at <= line.size
  claim result.is_at(line, 8 * at + shift)

  if at + block_reach <= line.size {
    // This is often in the caller's next chunk.
    line.prefetch(at + prefetch_distance)
    line.prefetch(at + prefetch_distance + block_size)
    return unpack(line, at, shift)
  }

  var padded = [u8(0); block_reach]
  padded[..line.size - at].copy_from(line[at..])

  unpack(padded, 0, shift)
}

inline fn unpack(packed: [u8], at: Size, shift: Shift) -> Halves {
  require at + block_reach <= packed.size
  claim result.is_at(packed, 8 * at + shift)

  front = groups_in(row_at(packed, at), shift)
  back = groups_in(row_at(packed, at + packed_block_size / 2), shift)
  evens = words_in(front, back, 0)
  odds = words_in(front, back, 1)
  prove every n in 0..32 {
    grouped_word(front, n) == ten_bits(packed, 8 * at + shift + 10 * n)
  } by {
    wire.same_bytes_same_bits(row_at(packed, at), packed, at, shift + 10 * n)
  }

  prove every n in 0..32 {
    grouped_word(back, n) == ten_bits(packed, 8 * at + shift + 10 * (n + 32))
  } by {
    wire.same_bytes_same_bits(row_at(packed, at + 40), packed, at + 40, shift + 10 * n)
  }

  var high_pairs = [u16(0); 32], low_pairs = [u16(0); 32]
  for k in 0..32 {
    high_pairs[k] = (evens[k] >> 11) | ((odds[k] >> 3) & 0x1f00)
    low_pairs[k] = ((evens[k] >> 6) & 0x1f) | ((odds[k] <<% 2) & 0x1f00)
  }

  var highs = [u8(0); block_size], lows = [u8(0); block_size]
  for k in 0..block_size { highs[k] = u8.wrap(high_pairs[k / 2] >> (k % 2 * 8)) }
  for k in 0..block_size { lows[k] = u8.wrap(low_pairs[k / 2] >> (k % 2 * 8)) }
  prove every k in 0..block_size {
    highs[k] < 32
      and lows[k] < 32
      and 32 * Int(highs[k]) + lows[k] == ten_bits(packed, 8 * at + shift + 10 * k)
  } by {
    pairs_split(evens[k / 2], odds[k / 2], k % 2)
  }

  Halves { highs, lows }
}

// Stores the values and marks of a block's legal words.
inline fn look_up(block: Halves, edit word_marks: [u8], edit values: [u8], to: Size) -> Leans {
  require to + block_size <= word_marks.size, to + block_size <= values.size
  proved require every k in 0..block_size { block.highs[k] < 32 and block.lows[k] < 32 }
  claim result.up & result.down == 0
  claim every k in 0..block_size { result.describes(k, block.word(k)) }
  claim every at in to..to + block_size {
    is_looked_up(block.word(at - to), word_marks[at], values[at])
  }

  claim word_marks[..to] == (old word_marks)[..to], values[..to] == (old values)[..to]

  Halves { highs, lows } = block
  var ones = [u8(0); block_size], flags = [u8(0); block_size]
  var block_values = [u8(0); block_size], block_marks = [u8(0); block_size]
  for k in 0..block_size {
    invariant every i in 0..k {
      Lane { ones: ones[i], flags: flags[i], value: block_values[i], mark: block_marks[i] }.is_for(
        block.word(i)
      )
    }

    lane = look_up_lane(highs[k], lows[k])
    proof lane_is_right(highs[k], lows[k])
    ones[k] = lane.ones
    flags[k] = lane.flags
    block_values[k] = lane.value
    block_marks[k] = lane.mark
  }

  store_row(edit values, to, block_values)
  store_row(edit word_marks, to, block_marks)
  Leans {
    up: masks.bitmask_x64(k => ones[k] == half_size + 1),
    down: masks.bitmask_x64(k => ones[k] == half_size - 1),
    illegal: masks.bitmask_x64(k => flags[k] & halves.illegal != 0),
  }
}

inline fn look_up_lane(high_half: u8, low_half: u8) -> Lane {
  ones = u8(high_half.count_ones()) + u8(low_half.count_ones())
  toggle = halves.toggles[ones & 15]
  high = (high_half ^ toggle) & 63
  low = (low_half ^ toggle) & 63
  flags = (halves.high_flags[high] & halves.low_flags[low]) | (toggle & halves.unbalanced)
  sum = halves.high_bases[high] +% halves.low_ranks[low]
  mark = if flags >= halves.control { halves.control_marks[sum & 63] } else { marks.byte }
  Lane { ones, flags, value: sum -% (flags & halves.after_gap), mark }
}

// Puts each of the first eight groups of four words at the top of a u64, and returns their bytes.
inline fn groups_in(packed: Row, shift: Shift) -> Row {
  claim every n in 0..32 { grouped_word(result, n) == ten_bits(packed, shift + 10 * n) }

  var reversed = [u8(0); block_size], groups = [u64(0); 8], bytes = [u8(0); block_size]
  for k in 0..block_size { reversed[k] = packed[k / 8 * 5 + 7 - k % 8] }
  for k in 0..8 { groups[k] = reversed.load_le64(8 * k) <<% shift }
  for k in 0..block_size { bytes[k] = u8.wrap(groups[k / 8] >> (k % 8 * 8)) }
  prove every n in 0..32 { grouped_word(bytes, n) == ten_bits(packed, shift + 10 * n) } by {
    spec g = n / 4
    prove every i in 0..8 { reversed[8 * g + i] == packed[5 * g + 7 - i] }
    prove groups[g] == packed.load_be64(5 * g) <<% shift
    group_has_word(packed, g, shift, n % 4)
    prove bytes[8 * g + 6 - n % 4] == u8.wrap(groups[g] >> ((6 - n % 4) * 8))
    prove bytes[8 * g + 7 - n % 4] == u8.wrap(groups[g] >> ((7 - n % 4) * 8))
  }

  bytes
}

// Puts every other word at the top of a u16, beginning with word 0 or 1.
inline fn words_in(front: Row, back: Row, first: Int) -> [u16; 32] {
  require 0 <= first <= 1
  claim every k in 0..32 { result[k] >> 6 == word_of_rows(front, back, 2 * k + first) }

  var bytes = [u8(0); block_size], words = [u16(0); 32]
  for k in 0..block_size {
    from = k % 32 / 4 * 8 + 6 - first - k % 4 / 2 * 2 + k % 2
    bytes[k] = if k < 32 { front[from] } else { back[from] }
  }

  for k in 0..32 {
    words[k] = bytes.load_le16(2 * k) <<% (2 * first + k % 2 * 4)
  }

  words
}

// Adding a one after each word that leans carries it through the balanced words that follow.
inline fn carried(leaning: u64, balanced: u64, before: u64) -> u64 {
  balanced +% ((leaning <<% 1) | before)
}

// Returns the words that lean the same way as the last one that leaned, with no illegal word
// between.
inline fn wrong_leans(leans: Leans, before: Disparity?) -> u64 {
  up = leans.up & ~leans.illegal
  down = leans.down & ~leans.illegal
  balanced = ~(up | down | leans.illegal)
  after_up = carried(up, balanced, u64(Int(before is some(:positive))))
  after_down = carried(down, balanced, u64(Int(before is some(:negative))))
  (up & after_up) | (down & after_down)
}

// Returns the disparity after a block's first count words.
inline fn disparity_after(leans: Leans, count: Size, before: Disparity?) -> Disparity? {
  require count <= block_size

  if count == 0 { return before }
  changes = (leans.up | leans.down | leans.illegal) & (u64.max_value() >> (block_size - count))
  if changes == 0 { return before }
  last = changes.bit_width() - 1
  if (leans.illegal >> last) & 1 == 1 { return none }
  if (leans.up >> last) & 1 == 1 { :positive } else { :negative }
}

// Marks the faults among a block's first count words, and returns how many words can be taken. No
// alignment word can hide across two legal words, so there's only a need to look beside faults.
inline fn mark_faults(
  line: [u8],
  start: Size,
  count: Size,
  leans: Leans,
  before: Disparity?,
  edit word_marks: [u8],
) -> Size {
  require count <= block_size, count <= word_marks.size
  spec wrong = wrong_leans(leans, before)
  claim result <= count
  claim every k in 0..result {
    word_marks[k] == marked(leans.illegal, wrong, k, (old word_marks)[k])
      and (not has_bit(leans.illegal, k) or is_clear(line, start + word_size * k))
  }

  var faults = leans.illegal | wrong_leans(leans, before)

  spec var from = 0
  while masks.first_set_bit(faults) < count {
    invariant every k in 0..block_size {
      has_bit(faults, k) == (k >= from and (has_bit(leans.illegal, k) or has_bit(wrong, k)))
    }

    invariant every k in from..count { word_marks[k] == (old word_marks)[k] }
    invariant every k in 0..from {
      word_marks[k] == marked(leans.illegal, wrong, k, (old word_marks)[k])
        and (not has_bit(leans.illegal, k) or is_clear(line, start + word_size * k))
    }

    decreases faults

    k = masks.first_set_bit(faults)
    if may_hide_alignment(line, start + k * word_size) { return k }
    wrong_mark = if word_marks[k] == marks.align { marks.wrong_align } else { marks.wrong_lean }
    word_marks[k] = if (leans.illegal >> k) & 1 == 1 { marks.illegal } else { wrong_mark }
    faults = masks.clear_first_set_bit(faults)
    spec from = k + 1
  }

  count
}

// Says whether an alignment word may overlap the word at this bit, out of step with it.
inline fn may_hide_alignment(line: [u8], at: Size) -> Bool {
  claim result or is_clear(line, at)

  from = at - (word_size - 1)
  bits = line.be64(from.floor_div(8)) else return true

  // The word itself ends at bit 9 of these.
  around = (bits <<% from.floor_mod(8)) >> (64 - (3 * word_size - 2))
  endings = alignment.endings(around)
  proof if endings & 0b111111111_0_111111111 == 0 { no_alignment_around(line, at, endings) }
  endings & 0b111111111_0_111111111 != 0
}
