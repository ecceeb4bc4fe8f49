// Helpers that show a line as text, one "0" or "1" for each bit.

import ./code { Symbol }

pub fn bits_of(line: [u8]) -> Text { line.map(byte => Int(byte).to_radix(2, 8)).join("") }

// The plain encoder. It counts the ones and zeros, and sends whichever word brings them closer.
pub fn plain_encode(symbols: [Symbol]) -> Text {
  var bits = "", disparity = -1
  for symbol in symbols {
    word = code.word_for(symbol, if disparity < 0 { :negative } else { :positive })
    bits.add(Int(word).to_radix(2, 10))
    disparity += 2 * word.count_ones() - 10
  }

  bits
}
