// What a decoder has to report for any line, good or damaged, as claims describe it. It looks at
// every bit in turn, and knows nothing of chunks. None of this is built into a program.

part proofs/reading

import ../code { Disparity, Symbol, Word }
import ../decoder { FaultKind }
import ./wire { ten_bits }

// What's reported for the word at some bit: a fault, a symbol, or the one and then the other.
pub spec data Reading { at_bit: Int, fault: FaultKind?, symbol: Symbol? }

// Reads a word that's on the boundary. The disparity before it may not be known.
pub spec fn reading_of(word: Word, before: Disparity?, at_bit: Int) -> Reading {
  symbol = code.symbol_for(word)
  if symbol is none {
    Reading { at_bit, fault: :illegal_word, symbol: none }
  } else if leans_wrong(word, before) {
    Reading {
      at_bit,
      fault: :wrong_disparity,
      symbol: if symbol == :control(:align) { symbol } else { none },
    }
  } else {
    Reading { at_bit, fault: none, symbol }
  }
}

pub spec fn leans_wrong(word: Word, before: Disparity?) -> Bool {
  word.count_ones() != 5 and disparity_after(word, before) == before
}

pub spec fn disparity_after(word: Word, before: Disparity?) -> Disparity? {
  if code.symbol_for(word) is none { return none }
  if word.count_ones() == 5 {
    before
  } else if word.count_ones() > 5 {
    :positive
  } else {
    :negative
  }
}

// What's known before looking at the ten bits that begin at some bit.
pub spec data Progress {
  is_aligned: Bool = false,
  next_word: Int = 0,
  disparity: Disparity? = none,
  readings: List<Reading> = [],
}

pub spec fn Progress.after(self, word: Word, at_bit: Int) -> Progress {
  if @is_aligned and at_bit == @next_word {
    @moved_on(reading_of(word, @disparity, at_bit), disparity_after(word, @disparity))
  } else if wire.is_alignment(word) {
    fault: FaultKind? = if @is_aligned { :slip } else { none }
    @moved_on(Reading { at_bit, fault, symbol: :control(:align) }, disparity_after(word, none))
  } else {
    self
  }
}

spec fn Progress.moved_on(self, reading: Reading, disparity: Disparity?) -> Progress {
  Progress {
    is_aligned: true,
    next_word: reading.at_bit + 10,
    disparity,
    readings: @readings + [reading],
  }
}

pub spec fn progress(line: [u8], at_bit: Int) -> Progress {
  if at_bit <= 0 { return Progress {} }
  progress(line, at_bit - 1).after(ten_bits(line, at_bit - 1), at_bit - 1)
}

// All the words that end within a line.
pub spec fn readings(line: [u8]) -> [Reading] { progress(line, 8 * line.size - 9).readings }

// What a Decoder's events amount to, however its runs of bytes are split.
pub spec type Seen = symbol(Symbol) | fault(FaultKind, Int)

pub spec fn seen_in(readings: [Reading]) -> [Seen] {
  last = readings.last() else return []
  seen_in(readings[..readings.size - 1]) + last.seen()
}

pub spec fn Reading.seen(self) -> [Seen] {
  faults: [Seen] = if @fault is some(kind) { [Seen.fault(kind, @at_bit)] } else { [] }
  symbols: [Seen] = if @symbol is some(symbol) { [Seen.symbol(symbol)] } else { [] }
  faults + symbols
}

pub spec fn seen_as(symbols: [Symbol]) -> [Seen] {
  opaque

  claim result.size == symbols.size
  claim every at in 0..symbols.size { result[at] == :symbol(symbols[at]) }

  symbols.map(symbol => Seen.symbol(symbol))
}
