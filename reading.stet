// What a decoder has to report for any line, good or damaged, as claims describe it. It looks at
// every bit in turn, and knows nothing of chunks. None of this is built into a program.

import ./code { Disparity, Symbol, Word }
import ./decoder { FaultKind }

// What's reported for the word at some bit: a fault, a symbol, or the one and then the other.
pub spec data Reading { at_bit: Int, fault: FaultKind?, symbol: Symbol? }

// Reads a word that's on the boundary. The disparity before it may not be known.
pub spec fn reading_of(word: Word, before: Disparity?, at_bit: Int) -> Reading {
  symbol = code.symbol_for(word)
  if symbol is none {
    Reading { at_bit, fault: :illegal_word, symbol: none }
  } else if leans_wrong(word, before) {
    Reading {
      at_bit,
      fault: :wrong_disparity,
      symbol: if symbol == :control(:align) { symbol } else { none },
    }
  } else {
    Reading { at_bit, fault: none, symbol }
  }
}

pub spec fn leans_wrong(word: Word, before: Disparity?) -> Bool {
  word.count_ones() != 5 and disparity_after(word, before) == before
}

pub spec fn disparity_after(word: Word, before: Disparity?) -> Disparity? {
  if code.symbol_for(word) is none { return none }
  if word.count_ones() == 5 {
    before
  } else if word.count_ones() > 5 {
    :positive
  } else {
    :negative
  }
}
