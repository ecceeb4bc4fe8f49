// The line that some symbols make, as claims describe it. None of this is built into a program.

part proofs/wire

import ../code { Disparity, Symbol, Word, disparity_after, word_for }
import ../frame

// The line idles after the last symbol.
pub spec fn symbol_at(symbols: [Symbol], n: Int) -> Symbol {
  if 0 <= n < symbols.size { symbols[n] } else { :control(:idle) }
}

pub spec fn disparity_before(symbols: [Symbol], n: Int) -> Disparity {
  if n <= 0 { return :negative }
  before = disparity_before(symbols, n - 1)
  disparity_after(word_for(symbol_at(symbols, n - 1), before), before)
}

pub spec fn sent_word(symbols: [Symbol], n: Int) -> Word {
  word_for(symbol_at(symbols, n), disparity_before(symbols, n))
}

pub spec fn ten_bits_at(symbols: [Symbol], at: Int) -> Word {
  bits_across(sent_word(symbols, at / 10), sent_word(symbols, at / 10 + 1), at.floor_mod(10))
}

// The ten bits that begin part of the way into the first of two words.
pub spec fn bits_across(first: Word, second: Word, offset: Int) -> Word {
  require 0 <= offset < 10

  Word((((u32(first) << 10) | u32(second)) >> (10 - offset)) & 1023)
}

// The whole bytes of the line that carries these symbols, with the first bit highest.
pub spec fn line_for(symbols: [Symbol]) -> [u8] {
  opaque

  claim result.size == symbols.size * 10 / 8
  claim every at in 0..result.size { result[at] == line_byte(symbols, at) }

  range_list(0, symbols.size * 10 / 8).map(at => line_byte(symbols, at))
}

pub spec fn line_byte(symbols: [Symbol], at: Int) -> u8 {
  opaque
  u8(ten_bits_at(symbols, 8 * at) >> 2)
}

pub spec fn as_symbols(bytes: [u8]) -> [Symbol] {
  opaque

  claim result.size == bytes.size
  claim every at in 0..bytes.size { result[at] == :byte(bytes[at]) }

  bytes.map(byte => Symbol.byte(byte))
}

pub spec fn idling(count: Int) -> [Symbol] {
  opaque

  claim result.size == max(count, 0)
  claim every at in 0..count { result[at] == :control(:idle) }

  range_list(0, count).map(_ => Symbol.control(:idle))
}

pub spec fn frame_for(payload: [u8]) -> [Symbol] {
  opening: [Symbol] = [:control(:align), :control(:align), :control(:start)]
  opening + as_symbols(frame.body_for(payload)) + [Symbol.control(:end)]
}

// These read any line, however it was made, as if it had zeros before and after it.
pub spec fn bit(line: [u8], at: Int) -> Int {
  Int(byte_at(line, at.floor_div(8)) >> (7 - at.floor_mod(8))) & 1
}

pub spec fn ten_bits(line: [u8], at: Int) -> Word {
  opaque
  first = at.floor_div(8)
  bits_in(byte_at(line, first), byte_at(line, first + 1), byte_at(line, first + 2), at.floor_mod(8))
}

pub spec fn bits_in(first: u8, second: u8, third: u8, offset: Int) -> Word {
  require 0 <= offset < 8

  Word((((u32(first) << 16) | (u32(second) << 8) | u32(third)) >> (14 - offset)) & 1023)
}

pub spec fn byte_at(line: [u8], at: Int) -> u8 {
  if 0 <= at < line.size { line[at] } else { 0 }
}

pub spec fn is_alignment(word: Word) -> Bool { word == 0b0010111110 or word == 0b1101000001 }
