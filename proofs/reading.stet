part of reading

pub proof fn progress_ignores_later(line: [u8], more: [u8], at: Int) {
  require at <= 8 * line.size - 9
  claim progress(line + more, at) == progress(line, at)

  if at > 0 {
    progress_ignores_later(line, more, at - 1)
    wire.bits_ignore_later(line, more, at - 1)
  }
}

// Nothing happens between boundaries, unless there's an alignment word.
pub proof fn nothing_between(line: [u8], from: Int, to: Int) {
  require from <= to, not progress(line, from).is_aligned or to <= progress(line, from).next_word
  require every at in max(from, 0)..to { not wire.is_alignment(ten_bits(line, at)) }
  claim progress(line, to) == progress(line, from)
  decreases to - from

  if from < to { nothing_between(line, from, to - 1) }
}

pub proof fn nothing_across_legal_words(line: [u8], at: Int) {
  require code.symbol_for(ten_bits(line, at - 10)) is not none
  require code.symbol_for(ten_bits(line, at)) is not none
  claim every other in at - 9..at { not wire.is_alignment(ten_bits(line, other)) } by {
    wire.bits_straddle(line, at - 10, other - at + 10)
    wire.legal_words_hide_no_alignment(ten_bits(line, at - 10), ten_bits(line, at), other - at + 10)
  }
}

pub proof fn alignment_words(word: Word) {
  claim wire.is_alignment(word) == (code.symbol_for(word) == Symbol.control(:align))
  claim if wire.is_alignment(word) { word.count_ones() != 5 }
}

pub proof fn unknown_until_aligned(line: [u8], at: Int) {
  claim progress(line, at).is_aligned or progress(line, at).disparity is none
}
