// The index of the proofs. Like every file in claims/ and proofs/, this one only serves them.
//
//   Rules of NOTES.md   Where they're claimed
//   2, 3 and 4          below
//   1, 5, 6 and 7       claims/arriving.stet
//   8, 9 and 10         claims/delivery.stet
//   11                  Kitchen.push, in kitchen.stet
//   12                  claims/pacing.stet
//   13                  Outbox.hear, in outbox.stet
//
// The claims below are what the code guarantees for any sequence of symbols. They're stated on the
// bits of the line, with their own numbers, and use none of the tests by which the words were
// chosen.

// So the gate refuses any index or sum that isn't proved safe, in any module that this imports. In
// linecode.stet, this line would make each program that uses the package prove them again.
must only panic explicitly

part claims/arriving, proofs/clean, proofs/intact, proofs/genuine

import ./claims/assembly { Assembly }
import ./claims/delivery
import ./claims/pacing
import ./claims/reading { Reading, progress }
import ./claims/wire {
  bit, bits_across, disparity_before, sent_word, symbol_at, ten_bits, ten_bits_at,
}
import ./code { Disparity, Symbol, Word, disparity_after, symbol_for, word_for }
import ./decoder { Decoder }
import ./encoder { Encoder, encoder_gave_its_line }
import ./frame
import ./linecode
import ./reader
import ./receiver { Arrival, Receiver }

// Every byte and control is read back as itself.
pub proof fn symbols_read_back(symbol: Symbol, before: Disparity) {
  claim symbol_for(word_for(symbol, before)) == symbol
}

// A word that's never sent isn't read as anything.
pub proof fn only_sent_words_are_read(word: Word) {
  claim if symbol_for(word) is some(symbol) {
    word == word_for(symbol, :negative) or word == word_for(symbol, :positive)
  }
}

// The running disparity is never more than three from zero.
pub proof fn line_stays_balanced(symbols: [Symbol], at: Int) {
  require 0 <= at
  claim -3 <= running_disparity(symbols, at) <= 3

  disparity_is_tracked(symbols, at / 10)
  word_stays_balanced(symbol_at(symbols, at / 10), disparity_before(symbols, at / 10), at % 10)
}

// No six bits in a row are equal.
pub proof fn runs_are_short(symbols: [Symbol], at: Int) {
  require 0 <= at
  claim 0 < ten_bits_at(symbols, at) >> 4 < 0b111111

  // The bits begin in this word.
  wire.word_is_sendable(symbol_at(symbols, at / 10), disparity_before(symbols, at / 10))

  // They end in it or in the next.
  wire.word_is_sendable(symbol_at(symbols, at / 10 + 1), disparity_before(symbols, at / 10 + 1))
  wire.pair_has_short_runs(sent_word(symbols, at / 10), sent_word(symbols, at / 10 + 1), at % 10)
}

// Ten bits read as an alignment word only where one was sent.
pub proof fn alignment_is_never_imitated(symbols: [Symbol], at: Int) {
  require 0 <= at
  claim (symbol_for(ten_bits_at(symbols, at)) == Symbol.control(:align))
    == (at % 10 == 0 and symbol_at(symbols, at / 10) == Symbol.control(:align))

  // The bits begin in this word.
  wire.word_is_sendable(symbol_at(symbols, at / 10), disparity_before(symbols, at / 10))

  // They end in it or in the next.
  wire.word_is_sendable(symbol_at(symbols, at / 10 + 1), disparity_before(symbols, at / 10 + 1))
  wire.pair_hides_no_alignment(
    sent_word(symbols, at / 10),
    sent_word(symbols, at / 10 + 1),
    at % 10,
  )
}

// Nor do they read as :end anywhere else. A frame needs one, so after a slip no payload can close a
// frame, whatever size and checksum it spells.
pub proof fn end_is_never_imitated(symbols: [Symbol], at: Int) {
  require 0 <= at
  claim (symbol_for(ten_bits_at(symbols, at)) == Symbol.control(:end))
    == (at % 10 == 0 and symbol_at(symbols, at / 10) == Symbol.control(:end))

  // The bits begin in this word.
  wire.word_is_sendable(symbol_at(symbols, at / 10), disparity_before(symbols, at / 10))

  // They end in it or in the next.
  wire.word_is_sendable(symbol_at(symbols, at / 10 + 1), disparity_before(symbols, at / 10 + 1))
  wire.pair_hides_no_end(sent_word(symbols, at / 10), sent_word(symbols, at / 10 + 1), at % 10)
}

// Rules 2 to 4, of the very bytes that an Encoder has given out.
pub proof fn encoder_stays_balanced(encoder: Encoder, size: Int) {
  spec line = encoder.taken()

  require 0 <= size <= 8 * line.size

  claim -3 <= -1 + 2 * ones_in_bits(line, size) - size <= 3

  encoder_gave_its_line(encoder)
  ones_are_counted(encoder.sent(), line, size)
  line_stays_balanced(encoder.sent(), size)
}

pub proof fn encoder_has_short_runs(encoder: Encoder, at: Int) {
  spec line = encoder.taken()

  require 0 <= at, at + 6 <= 8 * line.size

  claim 0
    < bit(line, at)
      + bit(line, at + 1)
      + bit(line, at + 2)
      + bit(line, at + 3)
      + bit(line, at + 4)
      + bit(line, at + 5)
    < 6

  encoder_gave_its_line(encoder)
  prove every k in 0..6 {
    bit(line, at + k) == Int(ten_bits_at(encoder.sent(), at) >> (9 - k)) & 1
  } by {
    bit_is_in_ten_bits(encoder.sent(), line, at, k)
  }

  runs_are_short(encoder.sent(), at)
  six_bits_differ(ten_bits_at(encoder.sent(), at))
}

pub proof fn encoder_imitates_no_alignment(encoder: Encoder, at: Int) {
  spec line = encoder.taken()

  require 0 <= at, at + 10 <= 8 * line.size

  claim wire.is_alignment(wire.ten_bits(line, at))
    == (at % 10 == 0 and encoder.sent()[at / 10] == :control(:align))

  encoder_gave_its_line(encoder)
  spec whole = wire.line_for(encoder.sent())
  prove whole == line + whole[line.size..]
  wire.bits_ignore_later(line, whole[line.size..], at)
  wire.line_has_ten_bits(encoder.sent(), at)
  alignment_is_never_imitated(encoder.sent(), at)
}

// For rule 6, the same of :end.
pub proof fn encoder_imitates_no_end(encoder: Encoder, at: Int) {
  spec line = encoder.taken()

  require 0 <= at, at + 10 <= 8 * line.size

  claim (symbol_for(wire.ten_bits(line, at)) == Symbol.control(:end))
    == (at % 10 == 0 and encoder.sent()[at / 10] == :control(:end))

  encoder_gave_its_line(encoder)
  spec whole = wire.line_for(encoder.sent())
  wire.bits_ignore_later(line, whole[line.size..], at)
  wire.line_has_ten_bits(encoder.sent(), at)
  end_is_never_imitated(encoder.sent(), at)
}

// Nothing on the line can crash or hang a decoder. This isn't claimed by push itself, since what it
// calls is up to its caller.
pub fn decoder_survives(edit decoder: Decoder, line: [u8]) {
  claim never panics except [reader.line_is_too_long]
  claim terminates

  decoder.push(line, _ => {})
}

// The ones less the zeros in the line's first bits, starting from -1.
spec fn running_disparity(symbols: [Symbol], size: Int) -> Int {
  rest = sent_word(symbols, size / 10) >> (10 - size.floor_mod(10))
  -1 + 2 * (ones_in_words(symbols, size / 10) + rest.count_ones()) - size
}

spec fn ones_in_words(symbols: [Symbol], n: Int) -> Int {
  if n <= 0 {
    0
  } else {
    ones_in_words(symbols, n - 1) + sent_word(symbols, n - 1).count_ones()
  }
}

spec fn level(disparity: Disparity) -> Int {
  if disparity == :negative { -1 } else { 1 }
}

proof fn word_stays_balanced(symbol: Symbol, before: Disparity, size: Int) {
  require 0 <= size <= 10

  spec word = word_for(symbol, before)
  claim -3 <= level(before) + 2 * (word >> (10 - size)).count_ones() - size <= 3
  claim level(before) + 2 * word.count_ones() - 10 == level(disparity_after(word, before))
}

proof fn disparity_is_tracked(symbols: [Symbol], n: Int) {
  require 0 <= n
  claim -1 + 2 * ones_in_words(symbols, n) - 10 * n == level(disparity_before(symbols, n))

  if n > 0 {
    disparity_is_tracked(symbols, n - 1)
    word_stays_balanced(symbol_at(symbols, n - 1), disparity_before(symbols, n - 1), 10)
  }
}

spec fn ones_in_bits(line: [u8], size: Int) -> Int {
  if size <= 0 { 0 } else { ones_in_bits(line, size - 1) + bit(line, size - 1) }
}

proof fn one_more_bit(word: Word, size: Int) {
  require 0 <= size < 10
  claim (word >> (9 - size)).count_ones()
    == (word >> (10 - size)).count_ones() + (Int(word >> (9 - size)) & 1) by bits
}

proof fn ones_are_counted(symbols: [Symbol], line: [u8], size: Int) {
  require line.is_prefix_of(wire.line_for(symbols)), 0 <= size <= 8 * line.size
  claim -1 + 2 * ones_in_bits(line, size) - size == running_disparity(symbols, size)

  if size > 0 {
    ones_are_counted(symbols, line, size - 1)
    wire.line_has_bits(symbols, size - 1)
    one_more_bit(sent_word(symbols, (size - 1) / 10), (size - 1) % 10)
  }
}

proof fn bit_is_in_ten_bits(symbols: [Symbol], line: [u8], at: Int, k: Int) {
  require line.is_prefix_of(wire.line_for(symbols)), 0 <= at, 0 <= k < 10, at + k < 8 * line.size
  claim bit(line, at + k) == Int(ten_bits_at(symbols, at) >> (9 - k)) & 1

  wire.line_has_bits(symbols, at + k)
  pair_has_bits(sent_word(symbols, at / 10), sent_word(symbols, at / 10 + 1), at % 10, k)
}

proof fn pair_has_bits(first: Word, second: Word, offset: Int, k: Int) {
  require 0 <= offset < 10, 0 <= k < 10
  claim (bits_across(first, second, offset) >> (9 - k)) & 1
    == if offset + k < 10 {
      (first >> (9 - offset - k)) & 1
    } else {
      (second >> (19 - offset - k)) & 1
    } by bits
}

proof fn six_bits_differ(word: Word) {
  require 0 < word >> 4 < 0b111111

  spec bits = Int(word)
  claim 0
    < ((bits >> 9) & 1)
      + ((bits >> 8) & 1)
      + ((bits >> 7) & 1)
      + ((bits >> 6) & 1)
      + ((bits >> 5) & 1)
      + ((bits >> 4) & 1)
    < 6 by bits
}
