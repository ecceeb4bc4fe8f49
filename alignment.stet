// Looks for the alignment word at every bit at once.

import ./claims/wire
import ./code { Word, word_size }

const word = code.word_for(:control(:align), :negative)

// Where neighboring bits differ, which is the same for the word and its complement.
const edges = word ^ (word >> 1)

// Bit k of the result is set if bits k + 9 to k are an alignment word.
pub inline fn endings(bits: u64) -> u64 {
  claim every k in 0..55 {
    has_bit(result, k) == wire.is_alignment(Word((bits >> k) & 1023))
  } by bits

  changes = bits ^ (bits >> 1)
  var found = u64.max_value()
  for k in 0..word_size - 1 {
    found &= if (edges >> k) & 1 == 1 { changes >> k } else { ~(changes >> k) }
  }

  found
}
