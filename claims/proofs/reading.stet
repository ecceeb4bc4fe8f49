part of reading

pub proof fn progress_ignores_later(line: [u8], more: [u8], at: Int) {
  require at <= 8 * line.size - 9
  claim progress(line + more, at) == progress(line, at)

  if at > 0 {
    progress_ignores_later(line, more, at - 1)
    wire.bits_ignore_later(line, more, at - 1)
  }
}

// Nothing happens between boundaries, unless there's an alignment word.
pub proof fn nothing_between(line: [u8], from: Int, to: Int) {
  require from <= to, not progress(line, from).is_aligned or to <= progress(line, from).next_word
  require every at in max(from, 0)..to { not wire.is_alignment(ten_bits(line, at)) }
  claim progress(line, to) == progress(line, from)
  decreases to - from

  if from < to { nothing_between(line, from, to - 1) }
}

pub proof fn nothing_across_legal_words(line: [u8], at: Int) {
  require code.symbol_for(ten_bits(line, at - 10)) is not none
  require code.symbol_for(ten_bits(line, at)) is not none
  claim every other in at - 9..at { not wire.is_alignment(ten_bits(line, other)) } by {
    wire.bits_straddle(line, at - 10, other - at + 10)
    wire.legal_words_hide_no_alignment(ten_bits(line, at - 10), ten_bits(line, at), other - at + 10)
  }
}

pub proof fn alignment_words(word: Word) {
  claim wire.is_alignment(word) == (code.symbol_for(word) == Symbol.control(:align))
  claim if wire.is_alignment(word) { word.count_ones() != 5 }
}

pub proof fn unknown_until_aligned(line: [u8], at: Int) {
  claim progress(line, at).is_aligned or progress(line, at).disparity is none
}

pub proof fn seen_in_both(first: [Reading], second: [Reading]) {
  claim seen_in(first + second) == seen_in(first) + seen_in(second)

  if second.size > 0 { seen_in_both(first, second[..second.size - 1]) }
}

// The readings from start on are these symbols, with no fault.
pub spec fn has_symbols(readings: [Reading], start: Int, symbols: [Symbol]) -> Bool {
  0 <= start and start + symbols.size <= readings.size and every n in 0..symbols.size {
    readings[start + n].fault is none and readings[start + n].symbol == symbols[n]
  }
}

pub proof fn seen_in_symbols(readings: [Reading], done: Int, symbols: [Symbol]) {
  require has_symbols(readings, done, symbols)
  claim seen_in(readings[..done + symbols.size]) == seen_in(readings[..done]) + seen_as(symbols)

  if symbols.size > 0 {
    spec last = symbols.size - 1
    seen_in_symbols(readings, done, symbols[..last])
  }
}
