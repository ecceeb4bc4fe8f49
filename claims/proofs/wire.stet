part of wire

// One of the five bytes that four words fill.
pub spec fn group_byte(a: Word, b: Word, c: Word, d: Word, at: Int) -> u8 {
  match at {
    0 => u8(a / 4)
    1 => u8(a % 4 * 64 + b / 16)
    2 => u8(b % 16 * 16 + c / 64)
    3 => u8(c % 64 * 4 + d / 256)
    else => u8(d % 256)
  }
}

pub proof fn line_goes_by_groups(symbols: [Symbol], at: Int) {
  require 0 <= at

  spec n = at / 5 * 4
  claim line_byte(symbols, at) == group_byte(
    sent_word(symbols, n),
    sent_word(symbols, n + 1),
    sent_word(symbols, n + 2),
    sent_word(symbols, n + 3),
    at % 5,
  )

  group_has_bytes(
    sent_word(symbols, n),
    sent_word(symbols, n + 1),
    sent_word(symbols, n + 2),
    sent_word(symbols, n + 3),
    sent_word(symbols, n + 4),
  )
}

// This is of any words, which keeps the search out of the code's tables.
proof fn group_has_bytes(a: Word, b: Word, c: Word, d: Word, next: Word) {
  claim bits_across(a, b, 0) >> 2 == group_byte(a, b, c, d, 0) by bits
  claim bits_across(a, b, 8) >> 2 == group_byte(a, b, c, d, 1) by bits
  claim bits_across(b, c, 6) >> 2 == group_byte(a, b, c, d, 2) by bits
  claim bits_across(c, d, 4) >> 2 == group_byte(a, b, c, d, 3) by bits
  claim bits_across(d, next, 2) >> 2 == group_byte(a, b, c, d, 4) by bits
}

pub proof fn disparity_ignores_later(symbols: [Symbol], more: [Symbol], n: Int) {
  require n <= symbols.size
  claim disparity_before(symbols + more, n) == disparity_before(symbols, n)
}

pub proof fn line_only_grows(symbols: [Symbol], more: [Symbol]) {
  claim line_for(symbols).is_prefix_of(line_for(symbols + more))

  prove every n in 0..symbols.size { sent_word(symbols + more, n) == sent_word(symbols, n) }

  prove every at in 0..symbols.size * 10 / 8 {
    line_byte(symbols + more, at) == line_byte(symbols, at)
  } by {
    line_goes_by_groups(symbols, at)
    line_goes_by_groups(symbols + more, at)
  }
}

pub proof fn bits_ignore_later(line: [u8], more: [u8], at: Int) {
  require at + 10 <= 8 * line.size
  claim ten_bits(line + more, at) == ten_bits(line, at)
}

// Any ten bits lie within two words, of which the second begins at a given place.
pub proof fn bits_straddle(line: [u8], at: Int, offset: Int) {
  require 0 <= offset < 10
  claim ten_bits(line, at + offset)
    == bits_across(ten_bits(line, at), ten_bits(line, at + 10), offset)

  spec first = at.floor_div(8)
  bits_of_five_bytes(line, first, at)
  bits_of_five_bytes(line, first, at + 10)
  bits_of_five_bytes(line, first, at + offset)
  fields_straddle(five_bytes(line, first), at - 8 * first, offset)
}

spec fn five_bytes(line: [u8], at: Int) -> u64 {
  opaque
  (u64(byte_at(line, at)) << 32)
    | (u64(byte_at(line, at + 1)) << 24)
    | (u64(byte_at(line, at + 2)) << 16)
    | (u64(byte_at(line, at + 3)) << 8)
    | u64(byte_at(line, at + 4))
}

spec fn field(bits: u64, offset: Int) -> Word {
  require 0 <= offset <= 30

  Word((bits >> (30 - offset)) & 1023)
}

proof fn fields_straddle(bits: u64, at: Int, offset: Int) {
  require 0 <= at < 8, 0 <= offset < 10
  claim field(bits, at + offset)
    == bits_across(field(bits, at), field(bits, at + 10), offset) by bits
}

proof fn bits_of_five_bytes(line: [u8], first: Int, at: Int) {
  require 8 * first <= at < 8 * first + 24
  claim ten_bits(line, at) == field(five_bytes(line, first), at - 8 * first)
}

// Word k of a group of four.
spec fn pick(a: Word, b: Word, c: Word, d: Word, k: Int) -> Word {
  match k {
    0 => a
    1 => b
    2 => c
    else => d
  }
}

proof fn group_has_words(a: Word, b: Word, c: Word, d: Word, k: Int, third: u8) {
  require 0 <= k < 4
  claim bits_in(group_byte(a, b, c, d, k), group_byte(a, b, c, d, k + 1), third, 2 * k)
    == pick(a, b, c, d, k) by bits
}

proof fn group_has_bits(a: Word, b: Word, c: Word, d: Word, at: Int) {
  require 0 <= at < 40
  claim Int(group_byte(a, b, c, d, at / 8) >> (7 - at % 8)) & 1
    == Int(pick(a, b, c, d, at / 10) >> (9 - at % 10)) & 1 by bits
}

pub proof fn line_has_words(symbols: [Symbol], n: Int) {
  require 0 <= n, 10 * n + 10 <= 8 * line_for(symbols).size
  claim ten_bits(line_for(symbols), 10 * n) == sent_word(symbols, n)

  spec first = n / 4 * 4
  spec at = n / 4 * 5 + n % 4
  line_goes_by_groups(symbols, at)
  line_goes_by_groups(symbols, at + 1)
  group_has_words(
    sent_word(symbols, first),
    sent_word(symbols, first + 1),
    sent_word(symbols, first + 2),
    sent_word(symbols, first + 3),
    n % 4,
    byte_at(line_for(symbols), at + 2),
  )
}

pub proof fn line_has_bits(symbols: [Symbol], at: Int) {
  require 0 <= at < 8 * line_for(symbols).size
  claim bit(line_for(symbols), at) == Int(sent_word(symbols, at / 10) >> (9 - at % 10)) & 1

  spec first = at / 40 * 4
  line_goes_by_groups(symbols, at / 8)
  group_has_bits(
    sent_word(symbols, first),
    sent_word(symbols, first + 1),
    sent_word(symbols, first + 2),
    sent_word(symbols, first + 3),
    at % 40,
  )
  prove pick(
    sent_word(symbols, first),
    sent_word(symbols, first + 1),
    sent_word(symbols, first + 2),
    sent_word(symbols, first + 3),
    at % 40 / 10,
  ) == sent_word(symbols, at / 10)
}

pub proof fn line_has_ten_bits(symbols: [Symbol], at: Int) {
  require 0 <= at, at + 10 <= 8 * line_for(symbols).size
  claim ten_bits(line_for(symbols), at) == ten_bits_at(symbols, at)

  // The bits may end in a word whose last bits haven't been given out yet.
  spec longer = line_for(symbols + idling(8))
  line_only_grows(symbols, idling(8))
  prove longer == line_for(symbols) + longer[line_for(symbols).size..]
  bits_ignore_later(line_for(symbols), longer[line_for(symbols).size..], at)
  bits_straddle(longer, at / 10 * 10, at % 10)
  line_has_words(symbols + idling(8), at / 10)
  line_has_words(symbols + idling(8), at / 10 + 1)
}

// The part has the line's bytes from start on.
pub proof fn same_bytes_same_bits(part: [u8], line: [u8], start: Int, at: Int) {
  require 0 <= start, 0 <= at
  require every i in at / 8..at / 8 + 3 { byte_at(part, i) == byte_at(line, start + i) }
  claim ten_bits(part, at) == ten_bits(line, 8 * start + at)
}

pub proof fn bits_of_eight_bytes(line: [u8], start: Int, at: Int) {
  require 0 <= start, start + 8 <= line.size, 0 <= at < 40
  claim ten_bits(line, 8 * start + at) == (line.load_be64(start) >> (54 - at)) & 1023

  spec bits = line.load_be64(start)
  prove every i in 0..8 { line[start + i] == u8.wrap(bits >> (56 - 8 * i)) }
  three_bytes_of_eight(bits, at / 8, at % 8)
}

proof fn three_bytes_of_eight(bits: u64, i: Int, offset: Int) {
  require 0 <= i < 5, 0 <= offset < 8
  claim bits_in(
    u8.wrap(bits >> (56 - 8 * i)),
    u8.wrap(bits >> (56 - 8 * (i + 1))),
    u8.wrap(bits >> (56 - 8 * (i + 2))),
    offset,
  ) == (bits >> (54 - (8 * i + offset))) & 1023 by bits
}

// No run of three at either end, and no run of five unless it's :align or :end.
pub spec fn is_sendable(word: Word) -> Bool {
  has_short_ends = 0 < word >> 7 < 0b111 and 0 < word & 0b111 < 0b111
  is_alignment = word == 0b0010111110 or word == 0b1101000001
  is_end = word == 0b0011111001 or word == 0b1100000110
  has_short_ends
    and (is_alignment or is_end or every at in 0..6 { 0 < (word >> at) & 0b11111 < 0b11111 })
}

pub proof fn word_is_sendable(symbol: Symbol, before: Disparity) {
  claim is_sendable(word_for(symbol, before))
}

pub proof fn pair_has_short_runs(first: Word, second: Word, offset: Int) {
  require 0 <= offset < 10, is_sendable(first), is_sendable(second)
  claim 0 < bits_across(first, second, offset) >> 4 < 0b111111 by bits
}

pub proof fn pair_hides_no_alignment(first: Word, second: Word, offset: Int) {
  require 0 <= offset < 10, is_sendable(first), is_sendable(second)
  claim if offset == 0 { bits_across(first, second, offset) == first } by bits
  claim if offset > 0 { bits_across(first, second, offset) != 0b0010111110 } by bits
  claim if offset > 0 { bits_across(first, second, offset) != 0b1101000001 } by bits
}

pub proof fn pair_hides_no_end(first: Word, second: Word, offset: Int) {
  require 0 <= offset < 10, is_sendable(first), is_sendable(second)
  claim if offset == 0 { bits_across(first, second, offset) == first } by bits
  claim if offset > 0 { bits_across(first, second, offset) != 0b0011111001 } by bits
  claim if offset > 0 { bits_across(first, second, offset) != 0b1100000110 } by bits
}

// No alignment word can hide across any two legal words, however they lean. The scanner relies on
// this.
pub proof fn legal_words_hide_no_alignment(first: Word, second: Word, offset: Int) {
  require 0 < offset < 10, code.symbol_for(first) is not none, code.symbol_for(second) is not none
  claim code.symbol_for(bits_across(first, second, offset)) != Symbol.control(:align)

  pair_hides_no_alignment(first, second, offset)
}
