// Helpers that show a line as text, one "0" or "1" for each bit.

import random
import ./code { Symbol }

pub const idle_bits = "0101010101"

pub fn bits_of(line: [u8]) -> Text { line.map(byte => Int(byte).to_radix(2, 8)).join("") }

// The plain encoder. It counts the ones and zeros, and sends whichever word brings them closer.
pub fn plain_encode(symbols: [Symbol]) -> Text {
  var bits = "", disparity = -1
  for symbol in symbols {
    word = code.word_for(symbol, if disparity < 0 { :negative } else { :positive })
    bits.add(Int(word).to_radix(2, 10))
    disparity += 2 * word.count_ones() - 10
  }

  bits
}

// Packs bits into bytes. Any that don't fill the last byte are left off.
pub fn line_of(bits: Str) -> List<u8> {
  List.filled_by(bits.size / 8, i => u8(number_at(bits, 8 * i, 8)))
}

// Leaves no bit off. It fills the last byte with idling, of which there's too little to make a
// word.
pub fn padded_line_of(bits: Str) -> List<u8> { line_of(bits + idle_bits[..7]) }

pub fn number_at(bits: Str, at: Int, size: Int) -> Int {
  bits[at..at + size].parse_digits(2) else panic("not bits")
}

pub type Harm = flip(u16) | drop(u16) | insert(u16, Bool)

// Mostly flips, as on a worn coupling.
pub fn scattered_harms(edit rng: random.Rng, count: Size) -> List<Harm> {
  List.filled_by(count, _ => {
    at = u16(rng.below(1 << 16))
    match rng.below(8) {
      0 => Harm.drop(at)
      1 => Harm.insert(at, rng.chance(0.5))
      else => Harm.flip(at)
    }
  })
}

// Damages some bits. A position wraps round to one that's there.
pub fn harmed(bits: Str, harms: [Harm]) -> Text {
  var out = copy bits.bytes
  for harm in harms {
    if out.is_empty() { break }
    match harm {
      :flip(at) => out[Int(at) % out.size] ^= 1
      :drop(at) => out.remove(Int(at) % out.size)
      :insert(at, is_one) => out.insert(Int(at) % out.size, if is_one { '1' } else { '0' })
    }
  }

  out.into_text_lossy()
}

// What a transformer that's wired backwards makes of a line.
pub fn inverted(line: [u8]) -> List<u8> { line.map(byte => ~byte) }
