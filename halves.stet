// Tables that decode a word from its two halves, since a vector lookup has only 64 entries.
//
// A word that leans down is first complemented. An index is then five bits of the word, with a
// sixth that's set if it leans. The code gives out its words in rising order, so a byte is the sum
// of a number for its high half and the rank of its low half. The flags that both halves have say
// what else there is to know.

import ./code { Symbol, Word }
import ./marks
import ./rows { Row, block_size, row_by, short_row_by }

pub const half_size = code.word_size / 2
pub const half_mask = (1 << half_size) - 1
const leans = 1 << half_size

type Index = Int where 0 <= it < block_size

// The sum is one too high, as the code skipped a word with the same high half.
pub const after_gap: u8 = 0x01
pub const illegal: u8 = 0x7e
pub const control: u8 = 0x80

// This illegal flag is for a word with too many ones or too few.
pub const unbalanced: u8 = 0x40

// By a word's count of ones, what turns each of its halves into an index when xored with it.
pub const toggles = short_row_by(ones => match ones - half_size {
  -1 => u8(leans | half_mask)
  1 => u8(leans)
  0 => 0
  else => unbalanced
})

pub const low_ranks = row_by(low => u8(rank(low)))
pub const high_bases = row_by(base)
pub const high_flags = flags.high
pub const low_flags = flags.low

// A control's mark, by the low six bits of its sum.
pub const control_marks = make_control_marks()

data Flags { high: Row, low: Row }

const flags = make_flags()

// Lists the low indexes that make a word with the right count of ones for this high one.
fn lows_for(high: Int) -> List<Index> {
  ones = half_size + high / leans - (high & half_mask).count_ones()
  List
    .filled_by(leans, low => Index((high & leans) | low))
    .filter(low => (low & half_mask).count_ones() == ones)
}

fn symbol_at(high: Int, low: Int) -> Symbol? {
  code.symbol_for(Word(((high & half_mask) << half_size) | (low & half_mask)))
}

const used_lows = List
  .filled_by(block_size, high => lows_for(high).filter(low => symbol_at(high, low) is not none))
  .flatten()

fn rank(low: Index) -> Int {
  claim 0 <= result <= low

  List
    .filled_by(low, n => n)
    .count(
      lower => used_lows.has(lower)
        and lower / leans == low / leans
        and lower.count_ones() == low.count_ones()
    )
}

fn base(high: Int) -> u8 {
  for low in lows_for(high) {
    if symbol_at(high, low) is some(:byte(byte)) { return byte -% low_ranks[low] }
  }

  0
}

fn sum(high: Index, low: Index) -> u8 { high_bases[high] +% low_ranks[low] }

fn make_flags() -> Flags {
  var made = Flags { high: [0; block_size], low: [0; block_size] }

  // High halves that go with the same low ones share the six illegal flags. Each set of low halves
  // that one of them refuses gets a flag.
  var refused_sets = Map<List<Index>, List<List<Index>>>()
  for high in 0..block_size {
    lows = lows_for(high)
    refused = lows.filter(low => symbol_at(high, low) is none)
    edit sets = refused_sets.get_or_insert(lows, [])
    sets.push_unique(refused)
    place = sets.find(refused) else panic("it was just added")
    if place >= illegal.count_ones() { panic("the code needs more flags") }
    flag = u8(2) << place

    for low in lows {
      word_flags = match symbol_at(high, low) {
        none => flag
        some(:control(_)) => control
        some(:byte(byte)) => if sum(high, low) == byte { 0 } else { after_gap }
      }

      made.high[high] |= word_flags
      made.low[low] |= word_flags
    }
  }

  made
}

fn make_control_marks() -> Row {
  var made = [marks.byte; block_size]
  for high in 0..block_size {
    for low in lows_for(high) {
      if symbol_at(high, low) is some(:control(each)) { made[sum(high, low) & 63] = marks.of(each) }
    }
  }

  made
}
