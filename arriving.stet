// Rules 1, 5, 6 and 7 of NOTES.md: what arrives at the far end of a line.
//
// A Decoder and a Receiver are proved to do what the plain ones in reading.stet and assembly.stet
// do. That would be no comfort if those were wrong, so these claims don't take them on trust.

part of proved

// Rule 1. A decoder that has heard the start of an encoder's line has reported just what was put,
// as far as the last whole word. Every encoder begins with :align, and its methods only add.
pub proof fn clean_line_arrives(encoder: Encoder, decoder: Decoder) {
  require encoder.sent().first() == Symbol.control(:align),
    decoder.heard().is_prefix_of(encoder.taken())

  spec count = 8 * decoder.heard().size / 10
  claim count <= encoder.sent().size
    and decoder.reported() == reading.seen_as(encoder.sent()[..count])

  encoder_gave_its_line(encoder)
  clean_line_is_read(encoder.sent(), decoder.heard())
  spec readings = reading.readings(decoder.heard())
  reading.seen_in_symbols(readings, 0, encoder.sent()[..count])
  prove readings[..count] == readings
}

// Rule 5. On any line, an illegal word is reported as one, and a symbol only where its word is.
// From the first alignment word to the end of the line, no word is passed over, unless a slip is
// reported.
pub proof fn illegal_words_are_reported(line: [u8]) {
  spec words = reading.readings(line)
  claim every word in words { is_true_to(line, word) }
  claim every n in 1..words.size { follows(words[n - 1], words[n]) }
  claim if words.last() is some(last) { last.at_bit + 20 > 8 * line.size }

  readings_are_true(line, 8 * line.size - 9)
}

spec fn is_true_to(line: [u8], word: Reading) -> Bool {
  symbol = code.symbol_for(ten_bits(line, word.at_bit))
  0 <= word.at_bit <= 8 * line.size - 10
    and (word.fault == :illegal_word) == (symbol is none)
    and (word.symbol is none or word.symbol == symbol)
}

spec fn follows(word: Reading, next: Reading) -> Bool {
  if next.fault == :slip {
    word.at_bit < next.at_bit < word.at_bit + 10
  } else {
    next.at_bit == word.at_bit + 10
  }
}

// The line has count of the words that were sent, from word first on, unharmed from this bit.
spec fn has_words(line: [u8], at: Int, sent: [Symbol], first: Int, count: Int) -> Bool {
  0 <= at
    and at + 10 * count <= 8 * line.size
    and 0 <= first
    and first + count <= sent.size
    and every n in 0..count {
      ten_bits(line, at + 10 * n) == wire.sent_word(sent, first + n)
    }
}
