// Why the scanner's masks give the same disparities and faults as going word by word.

part of scanner

spec fn Leans.is_at(self, line: [u8], at: Int) -> Bool {
  opaque
  @up & @down == 0
    and every k in 0..block_size { @describes(k, ten_bits(line, at + word_size * k)) }
}

spec fn known(positive: u64) -> Disparity? {
  if positive == 1 { :positive } else { :negative }
}

spec fn marked(illegal: u64, wrong: u64, k: Int, mark: u8) -> u8 {
  if has_bit(illegal, k) { return marks.illegal }
  if not has_bit(wrong, k) {
    mark
  } else if mark == marks.align {
    marks.wrong_align
  } else {
    marks.wrong_lean
  }
}

// Says whether the first count words leave the disparity on the side that these words lean to.
spec fn is_left(leans: Leans, leaning: u64, before: Bool, count: Size) -> Bool {
  require count <= 64

  if count == 0 { return before }
  changes = (leans.up | leans.down | leans.illegal) & (u64.max_value() >> (64 - count))
  if changes == 0 {
    before
  } else {
    changes & leaning & ~leans.illegal > changes & ~(leaning & ~leans.illegal)
  }
}

proof fn last_change_decides(leans: Leans, count: Size, before: Bool, last: Int) {
  require 0 < count <= 64, leans.up & leans.down == 0, 0 <= last < 64
  require ((leans.up | leans.down | leans.illegal) & (u64.max_value() >> (64 - count))) >> last == 1
  claim is_left(leans, leans.up, before, count)
    == (not has_bit(leans.illegal, last) and has_bit(leans.up, last)) by bits
  claim is_left(leans, leans.down, before, count)
    == (not has_bit(leans.illegal, last) and not has_bit(leans.up, last)) by bits
}

proof fn disparity_by_sides(leans: Leans, count: Size, before: Disparity?) {
  require count <= 64, leans.up & leans.down == 0

  spec after = disparity_after(leans, count, before)
  claim (after == :positive) == is_left(leans, leans.up, before == :positive, count)
  claim (after == :negative) == is_left(leans, leans.down, before == :negative, count)

  if count > 0 {
    spec changes = (leans.up | leans.down | leans.illegal) & (u64.max_value() >> (64 - count))
    if changes != 0 {
      // The last word that leans or is illegal decides whether the disparity is positive.
      last_change_decides(leans, count, before == :positive, changes.bit_width() - 1)

      // The same goes for the other side.
      last_change_decides(leans, count, before == :negative, changes.bit_width() - 1)
    }
  }
}

proof fn side_step(leans: Leans, leaning: u64, before: Bool, k: Size) {
  require k < 64, leaning == leans.up or leaning == leans.down
  claim is_left(leans, leaning, before, k + 1)
    == (not has_bit(leans.illegal, k)
      and (has_bit(leaning, k)
        or (not has_bit(leans.up, k)
          and not has_bit(leans.down, k)
          and is_left(leans, leaning, before, k)))) by bits
}

proof fn carry_finds_side(leans: Leans, leaning: u64, before: Bool, k: Size) {
  require k < 64, leaning == leans.up or leaning == leans.down

  spec legal = leaning & ~leans.illegal
  spec balanced = ~((leans.up & ~leans.illegal) | (leans.down & ~leans.illegal) | leans.illegal)
  claim has_bit(legal & carried(legal, balanced, u64(Int(before))), k)
    == (has_bit(leaning, k)
      and not has_bit(leans.illegal, k)
      and is_left(leans, leaning, before, k)) by bits
}

proof fn masks_step(leans: Leans, before: Disparity?, k: Size, word: Word) {
  require k < 64, leans.up & leans.down == 0, leans.describes(k, word)

  spec disparity = disparity_after(leans, k, before)
  claim disparity_after(leans, k + 1, before) == reading.disparity_after(word, disparity)
  claim has_bit(leans.illegal, k)
    or has_bit(wrong_leans(leans, before), k) == reading.leans_wrong(word, disparity)

  legal_words_lean_by_one(word)
  disparity_by_sides(leans, k, before)
  disparity_by_sides(leans, k + 1, before)
  side_step(leans, leans.up, before == :positive, k)
  side_step(leans, leans.down, before == :negative, k)
  carry_finds_side(leans, leans.up, before == :positive, k)
  carry_finds_side(leans, leans.down, before == :negative, k)
  spec up = leans.up & ~leans.illegal
  spec down = leans.down & ~leans.illegal
  spec balanced = ~(up | down | leans.illegal)
  bit_of_either(
    up & carried(up, balanced, u64(Int(before == :positive))),
    down & carried(down, balanced, u64(Int(before == :negative))),
    k,
  )
}

proof fn bit_of_either(a: u64, b: u64, k: Int) {
  require 0 <= k < 64
  claim has_bit(a | b, k) == (has_bit(a, k) or has_bit(b, k)) by bits
}

proof fn legal_words_lean_by_one(word: Word) {
  claim code.symbol_for(word) is none or 4 <= word.count_ones() <= 6

  if code.symbol_for(word) is some(symbol) {
    prove word == code.word_for(symbol, :negative) or word == code.word_for(symbol, :positive)
  }
}

proof fn masks_follow_disparity(
  line: [u8],
  start: Int,
  before: Disparity?,
  done: Int,
  leans: Leans,
  count: Size,
) {
  require 0 <= done, count <= 64, leans.is_at(line, start + word_size * done)
  claim disparity_after(leans, count, disparity_at(line, start, before, done))
    == disparity_at(line, start, before, done + count)

  if count > 0 {
    masks_follow_disparity(line, start, before, done, leans, count - 1)
    masks_step(
      leans,
      disparity_at(line, start, before, done),
      count - 1,
      ten_bits(line, start + word_size * done + word_size * (count - 1)),
    )
  }
}

proof fn word_is_scanned(
  line: [u8],
  start: Int,
  before: Disparity?,
  done: Int,
  leans: Leans,
  k: Size,
  mark: u8,
  value: u8,
) {
  spec at = start + word_size * (done + k)

  require 0 <= done, k < 64, leans.is_at(line, start + word_size * done)
  require is_looked_up(ten_bits(line, at), mark, value),
    not has_bit(leans.illegal, k) or is_clear(line, at)

  spec wrong = wrong_leans(leans, disparity_at(line, start, before, done))
  claim is_scanned(line, start, before, done + k, marked(leans.illegal, wrong, k, mark), value)

  masks_follow_disparity(line, start, before, done, leans, k)
  masks_step(leans, disparity_at(line, start, before, done), k, ten_bits(line, at))
}

// The hot loop's test is enough to rule out a fault.
proof fn block_has_no_faults(
  line: [u8],
  start: Int,
  before: Disparity?,
  done: Int,
  leans: Leans,
  positive: u64,
) {
  spec balanced = ~(leans.up | leans.down)
  spec after_up = carried(leans.up, balanced, positive)

  require 0 <= done, leans.is_at(line, start + word_size * done)
  require positive <= 1, disparity_at(line, start, before, done) == known(positive)
  require leans.illegal | (leans.up & after_up) | (leans.down & ~after_up) == 0

  claim leans.illegal == 0, wrong_leans(leans, known(positive)) == 0
  claim disparity_at(line, start, before, done + 64)
    == known((leans.up | (balanced & ~after_up)) >> 63)

  quick_test_is_enough(leans, positive)
  masks_follow_disparity(line, start, before, done, leans, 64)
  disparity_by_sides(leans, 64, known(positive))
}

proof fn quick_test_is_enough(leans: Leans, positive: u64) {
  spec balanced = ~(leans.up | leans.down)
  spec after_up = carried(leans.up, balanced, positive)
  spec is_positive = (leans.up | (balanced & ~after_up)) >> 63 == 1

  require leans.up & leans.down == 0, positive <= 1
  require leans.illegal | (leans.up & after_up) | (leans.down & ~after_up) == 0

  claim leans.illegal == 0,
    leans.up & after_up == 0,
    leans.down & carried(leans.down, balanced, 1 - positive) == 0 by bits
  claim is_left(leans, leans.up, positive == 1, 64) == is_positive by bits
  claim is_left(leans, leans.down, positive == 0, 64) == not is_positive by bits
}

proof fn no_alignment_around(line: [u8], at: Int, endings: u64) {
  spec from = at - 9

  require from >= 0, from / 8 + 8 <= line.size

  spec around = (line.load_be64(from / 8) <<% (from % 8)) >> 36

  require endings == alignment.endings(around), endings & 0b111111111_0_111111111 == 0

  claim is_clear(line, at)

  prove every other in at - 9..at + 10 {
    other == at or not wire.is_alignment(ten_bits(line, other))
  } by {
    wire.bits_of_eight_bytes(line, from / 8, from % 8 + other - from)
    word_in_around(line.load_be64(from / 8), from % 8, other - from, endings)
  }
}

proof fn word_in_around(bits: u64, shift: Int, offset: Int, endings: u64) {
  require 0 <= shift < 8, 0 <= offset <= 18, endings & 0b111111111_0_111111111 == 0
  claim (((bits <<% shift) >> 36) >> (18 - offset)) & 1023
    == (bits >> (54 - (shift + offset))) & 1023 by bits
  claim offset == 9 or not has_bit(endings, 18 - offset) by bits
}
