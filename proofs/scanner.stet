part of scanner

spec fn Halves.word(self, k: Int) -> Word {
  if 0 <= k < block_size and @highs[k] < 32 and @lows[k] < 32 {
    Word(32 * Int(@highs[k]) + @lows[k])
  } else {
    0
  }
}

// The block has the words from this bit on.
spec fn Halves.is_at(self, line: [u8], at: Int) -> Bool {
  every k in 0..block_size {
    @highs[k] < 32 and @lows[k] < 32 and @word(k) == ten_bits(line, at + 10 * k)
  }
}

// If the word is legal, the mark and the value give its symbol.
fn is_looked_up(word: Word, mark: u8, value: u8) -> Bool {
  code.symbol_for(word) is none
    or (mark <= marks.align and code.symbol_for(word) == marks.symbol_for(mark, value))
}

fn Lane.is_for(self, word: Word) -> Bool {
  @ones == word.count_ones()
    and (@flags & halves.illegal != 0) == (code.symbol_for(word) is none)
    and is_looked_up(word, @mark, @value)
}

// The build tries every word, which is quicker than a proof through six tables.
type TriedWords { count: Int where 0 <= it <= code.word_count }
  where every n in 0..count { is_read_right(Word(n)) }

const tried_words = TriedWords { count: code.word_count }

fn is_read_right(word: Word) -> Bool { look_up_lane(u8(word / 32), u8(word % 32)).is_for(word) }

proof fn lane_is_right(high: u8, low: u8) {
  require high < 32, low < 32

  spec word = Word(32 * Int(high) + low)
  claim look_up_lane(high, low).is_for(word)

  // Naming the constant brings in what the build found.
  prove word < tried_words.count
}

spec fn Leans.describes(self, k: Int, word: Word) -> Bool {
  has_bit(@up, k) == (word.count_ones() == 6)
    and has_bit(@down, k) == (word.count_ones() == 4)
    and has_bit(@illegal, k) == (code.symbol_for(word) is none)
}

// Word n of what groups_in returns.
spec fn grouped_word(row: Row, n: Int) -> Word {
  require 0 <= n < 32

  word_in_pair(row[n / 4 * 8 + 6 - n % 4], row[n / 4 * 8 + 7 - n % 4], n % 4)
}

spec fn word_in_pair(low: u8, high: u8, place: Int) -> Word {
  require 0 <= place < 4

  Word((u16(256 * Int(high) + low) <<% (2 * place)) >> 6)
}

spec fn word_of_rows(front: Row, back: Row, n: Int) -> Word {
  require 0 <= n < 64

  if n < 32 { grouped_word(front, n) } else { grouped_word(back, n - 32) }
}

spec fn high_pair(even: u16, odd: u16) -> u16 { (even >> 11) | ((odd >> 3) & 0x1f00) }
spec fn low_pair(even: u16, odd: u16) -> u16 { ((even >> 6) & 0x1f) | ((odd <<% 2) & 0x1f00) }

proof fn pairs_split(even: u16, odd: u16, side: Int) {
  require 0 <= side < 2

  spec high = u8.wrap(high_pair(even, odd) >> (side * 8))
  spec low = u8.wrap(low_pair(even, odd) >> (side * 8))
  claim high < 32,
    low < 32,
    32 * Int(high) + low == if side == 0 { even >> 6 } else { odd >> 6 } by bits
}

proof fn group_has_word(packed: Row, g: Int, shift: Shift, place: Int) {
  require 0 <= g < 8, 0 <= place < 4

  spec group = packed.load_be64(5 * g) <<% shift
  claim word_in_pair(
    u8.wrap(group >> ((6 - place) * 8)),
    u8.wrap(group >> ((7 - place) * 8)),
    place,
  ) == ten_bits(packed, shift + 10 * (4 * g + place))

  wire.bits_of_eight_bytes(packed, 5 * g, shift + 10 * place)
  place_in_group(packed.load_be64(5 * g), shift, place)
}

proof fn place_in_group(bits: u64, shift: Shift, place: Int) {
  require 0 <= place < 4

  spec group = bits <<% shift
  claim word_in_pair(
    u8.wrap(group >> ((6 - place) * 8)),
    u8.wrap(group >> ((7 - place) * 8)),
    place,
  ) == (bits >> (54 - (shift + 10 * place))) & 1023 by bits
}
