// The code itself: which ten-bit word stands for each byte and each control.
//
// The running disparity is the ones sent so far less the zeros, starting from -1. Between words
// it's always -1 or +1. A balanced word leaves it alone. Any other symbol has a pair of words, one
// with six ones and its complement, and the one that's sent takes the disparity to the other side.
//
// The tables are worked out when the program is built, by trying all 1,024 words. They are the
// format on the wire, so a change to the rules or to their order breaks every peer.

pub const word_size = 10
pub const word_count = 1 << word_size
pub const word_mask = word_count - 1

// Four words fill five bytes exactly.
pub const group_size = 4
pub const packed_group_size = 5

// The running disparity never goes further than this from zero, even inside a word.
pub const max_disparity = 3

// The most equal bits in a row. Only :align and :end have a run this long, which is why nothing can
// imitate them.
pub const max_run = 5

// The longest run at either end of a word. Two of these must add up to less than max_run.
const max_edge_run = 2

// The highest bit is sent first.
pub type Word = u16 where it < word_count
pub type Disparity = negative | positive
pub type Control = idle | start | end | align
pub type Symbol = byte(u8) | control(Control)

// Returns the word to send for a symbol, given the running disparity before it.
pub fn word_for(symbol: Symbol, before: Disparity) -> Word {
  word = match symbol {
    :byte(byte) => byte_words[byte]
    :control(control) => control_words[Int(control)]
  }

  if before == :positive and not is_balanced(word) { complement(word) } else { word }
}

// Returns the symbol that a word stands for, or none if the word isn't in the code.
pub fn symbol_for(word: Word) -> Symbol? { inverse.symbols[word] }

// Returns the running disparity after a word of the code.
pub fn disparity_after(word: Word, before: Disparity) -> Disparity {
  if is_balanced(word) { before } else if leans_up(word) { :positive } else { :negative }
}

pub fn is_balanced(word: Word) -> Bool { word.count_ones() == word_size / 2 }
pub fn leans_up(word: Word) -> Bool { word.count_ones() > word_size / 2 }
pub fn complement(word: Word) -> Word { word_mask - word }

// A pair is listed by its word with six ones, which is the one that's sent from :negative.
const ordinary_words = usable_words().filter(word => longest_run(word) < max_run)
const balanced_words = ordinary_words.filter(is_balanced)
const leaning_words = ordinary_words.filter(leans_up)

const long_run_words =
  usable_words().filter(word => leans_up(word) and longest_run(word) == max_run)

const control_words: [Word; 4] = [
  reserved_word(:idle),
  reserved_word(:start),
  reserved_word(:end),
  reserved_word(:align),
]

const byte_words: [Word; 256] = assign_bytes()
const inverse = Inverse { symbols: invert_tables() }

// The symbol for each word. The build tests that it undoes word_for, and has nothing else in it.
type Inverse { symbols: [Symbol?; word_count] }
  where every n in 0..256 { reads_back(symbols, :byte(u8(n))) },
    reads_back(symbols, :control(:idle)) and reads_back(symbols, :control(:align)),
    reads_back(symbols, :control(:start)) and reads_back(symbols, :control(:end)),
    every n in 0..word_count {
      if symbols[n] is some(symbol) { is_word_for(Word(n), symbol) }
    }

fn reads_back(symbols: [Symbol?; word_count], symbol: Symbol) -> Bool {
  symbols[word_for(symbol, :negative)] == symbol and symbols[word_for(symbol, :positive)] == symbol
}

fn is_word_for(word: Word, symbol: Symbol) -> Bool {
  word == word_for(symbol, :negative) or word == word_for(symbol, :positive)
}

// Lists the words that keep the line within its bounds wherever they're sent, in rising order.
fn usable_words() -> List<Word> { List.filled_by(word_count, n => Word(n)).filter(is_usable) }

fn is_usable(word: Word) -> Bool {
  runs = run_lengths(word)
  if runs[0] > max_edge_run or runs[runs.size - 1] > max_edge_run { return false }
  if longest_run(word) > max_run or not stays_in_bounds(word, -1) { return false }
  if is_balanced(word) { stays_in_bounds(word, 1) } else { word.count_ones() == word_size / 2 + 1 }
}

// Idling gives the receiver's clock as many edges as it can. The others are pairs, so that an
// alignment word tells the receiver the disparity, and the end of a frame checks it.
fn reserved_word(control: Control) -> Word {
  word: Word? = match control {
    :idle => balanced_words.first_where(word => longest_run(word) == 1)
    :start => leaning_words.first()
    :end => long_run_words.get(1)
    :align => long_run_words.first()
  }

  word else panic("the rules leave a word for each control")
}

// Gives out the balanced words first, and then as many pairs as are still needed.
fn assign_bytes() -> [Word; 256] {
  // This is how an idle line reads after a slip, so it's left illegal.
  slipped_idle = complement(reserved_word(:idle))
  free = (balanced_words + leaning_words).filter(
    word => not control_words.has(word) and word != slipped_idle
  )
  if free.size < 256 { panic("the rules leave a word for each byte") }
  var words = [Word(0); 256]
  words.copy_from(free[..256])
  words
}

fn invert_tables() -> [Symbol?; word_count] {
  var symbols: [Symbol?; word_count] = [none; word_count]
  for symbol in all_symbols() {
    for before in Disparity.all { symbols[word_for(symbol, before)] = symbol }
  }

  symbols
}

pub fn all_symbols() -> List<Symbol> {
  List.filled_by(256, n => Symbol.byte(u8(n))) + Control.all.map(each => Symbol.control(each))
}

fn is_one(word: Word, at: Int) -> Bool {
  require 0 <= at < word_size

  (word >> (word_size - 1 - at)) & 1 == 1
}

fn run_lengths(word: Word) -> List<Int> {
  claim result.size > 0

  var runs: List<Int> = [1]
  for at in 1..word_size {
    if is_one(word, at) == is_one(word, at - 1) { runs[runs.size - 1] += 1 } else { runs.push(1) }
  }

  runs
}

fn longest_run(word: Word) -> Int { run_lengths(word).max() else panic("a word has a run") }

fn stays_in_bounds(word: Word, start: Int) -> Bool {
  require -1 <= start <= 1

  var disparity = start
  for at in 0..word_size {
    disparity += if is_one(word, at) { 1 } else { -1 }
    if disparity.abs() > max_disparity { return false }
  }

  true
}
