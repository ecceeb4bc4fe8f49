import random
import ./bits { Harm, harmed, line_of, number_at, padded_line_of, plain_encode }
import ./code { Symbol, Word }
import ./encoder { Encoder }

type Decoded = symbol(Symbol) | fault(Fault)
type ChunkSize = Int where 1 <= it <= 300

const align_up = "0010111110"
const align_down = "1101000001"
const idle = "0101010101"
const zero = "0010101011"
const last_byte_up = "1100011110"
const last_byte_down = "0011100001"

fn decoded(line: [u8], chunk_size: Int) -> List<Decoded> {
  var decoder = Decoder.new(), seen = List<Decoded>()
  for chunk in line.chunks(chunk_size) {
    decoder.push(chunk, event => match event {
      :bytes(bytes) => for byte in bytes { seen.push(:symbol(:byte(byte))) }
      :control(control) => seen.push(:symbol(:control(control)))
      :fault(fault) => seen.push(:fault(fault))
    })
  }

  seen
}

fn decoded_words(words: [Str]) -> List<Decoded> { decoded(padded_line_of(words.join("")), 1000) }

fn fault(kind: FaultKind, at_bit: Int) -> Decoded { :fault(Fault { kind, at_bit }) }

fn spelling(bytes: [u8]) -> List<Decoded> { bytes.map(byte => Decoded.symbol(:byte(byte))) }

const aligned = Decoded.symbol(:control(:align))

// The plain decoder, which looks for an alignment word at every bit.
fn plain_decode(bits: Str) -> List<Decoded> {
  var seen = List<Decoded>(), next_word: Int? = none, last_lean = 0
  for at in 0..bits.size - 9 {
    word = bits[at..at + 10]
    is_align = word == align_up or word == align_down
    if next_word != at {
      if not is_align { continue }
      if next_word is not none { seen.push(fault(:slip, at)) }
      last_lean = 0
    }

    next_word = at + 10
    lean = word.count("1") - 5
    if code.symbol_for(Word(number_at(bits, at, 10))) is some(symbol) {
      is_wrong = lean != 0 and lean == last_lean
      if is_wrong { seen.push(fault(:wrong_disparity, at)) }
      if is_align or not is_wrong { seen.push(:symbol(symbol)) }
      if lean != 0 { last_lean = lean }
    } else {
      seen.push(fault(:illegal_word, at))
      last_lean = 0
    }
  }

  seen
}

// Mostly bytes, in runs of all lengths, with each control among them.
fn traffic(seed: u32, size: Int) -> List<Symbol> {
  var rng = random.new(seed), symbols: List<Symbol> = [:control(:align)]
  for _ in 1..size {
    symbols.push(
      if rng.chance(0.06) { :control(Control.all[rng.below(4)]) } else { :byte(u8(rng.below(256))) }
    )
  }

  symbols
}

test "on a clean line everything arrives as sent" (symbols: List<Symbol>, chunk_size: ChunkSize) {
  var encoder = Encoder.new(), expected: List<Decoded> = [aligned]
  for symbol in symbols {
    match symbol {
      :byte(byte) => encoder.put_bytes([byte])
      :control(control) => encoder.put_control(control)
    }

    expected.push(:symbol(symbol))
  }

  while expected.size % 4 != 0 { expected.push(:symbol(:control(:idle))) }
  expect decoded(encoder.flush(), chunk_size) == expected
}

test "a decoder that joins at any bit skips to the next alignment word" {
  before = plain_encode([:control(:align), :byte(255), :byte(7), :byte(200), :byte(255)])
  joined = before[each(1..=before.size)..]
  expect decoded_words([joined, align_down, zero]) == [aligned, :symbol(:byte(0))]
}

test "an alignment word that lacks its first bits isn't one" {
  var decoder = Decoder.new()
  decoder.push(line_of(align_up[2..] + zero + zero), _ => panic("nothing should be reported"))
  expect not decoder.is_aligned
  decoder.push(line_of(align_up + idle), _ => {})
  expect decoder.is_aligned
}

test "nothing is reported, not even a fault, until an alignment word crosses intact" {
  var encoder = Encoder.new()
  encoder.put_bytes("soup")
  encoder.put_control(:align)
  encoder.put_bytes("tea")
  line = line_of(harmed(bits.bits_of(encoder.flush()), [:flip(u16(each(0..10)))]))
  expect decoded(line, 1000)
    == [aligned] + spelling("tea") + [Decoded.symbol(:control(:idle))].repeat(3)
}

test "a line with every bit inverted can give wrong bytes and no fault" {
  var encoder = Encoder.new()
  encoder.put_bytes("tea")
  expect decoded(bits.inverted(encoder.flush()), 1000) == [aligned] + spelling("+:>")
}

// A few of them forge an alignment word with the end of the idle word, and show as a slip.
test "every illegal word is reported, and gives no data" {
  for n in 0..1024 {
    if code.symbol_for(Word(n)) is not none { continue }
    seen = decoded_words([align_up, idle, n.to_radix(2, 10)])
    expect seen.has(fault(:illegal_word, 20))
      or seen.any(each => each is :fault(Fault { kind: :slip, .. }))
    expect not seen.any(each => each is :symbol(:byte(_)))
  }
}

test "a word that leans the wrong way is reported once, and gives no data" {
  expect decoded_words([align_up, zero, last_byte_up, last_byte_down])
    == [aligned, :symbol(:byte(0)), fault(:wrong_disparity, 20), :symbol(:byte(255))]
  expect decoded_words([align_up, align_up]) == [aligned, fault(:wrong_disparity, 10), aligned]
}

test "after an illegal word, the next may lean either way" {
  expect decoded_words([align_up, "1111111111", each(last_byte_up, last_byte_down)])
    == [aligned, fault(:illegal_word, 10), :symbol(:byte(255))]
}

test "a slip is reported at the next alignment word, which mends it" {
  expect decoded_words([align_up, idle, "0", align_down, zero]) == [
    aligned,
    :symbol(:control(:idle)),
    fault(:illegal_word, 20),
    fault(:slip, 21),
    aligned,
    :symbol(:byte(0)),
  ]
}

test "an idle line that has slipped gives faults, and no data" {
  expect decoded_words([align_up, idle, idle[1..], idle, "0"])
    == [aligned, :symbol(:control(:idle)), fault(:illegal_word, 20), fault(:illegal_word, 30)]
}

test "the decoder agrees with a plain one on a damaged line" (
  seed: u32,
  harms: List<Harm>,
  chunk_size: ChunkSize,
) {
  damaged = harmed(plain_encode(traffic(seed, 120)), harms)
  expect decoded(line_of(damaged), chunk_size) == plain_decode(damaged[..damaged.size / 8 * 8])
}

test "the decoder agrees with a plain one on noise" (noise: List<u8>, chunk_size: ChunkSize) {
  line = line_of(align_up + bits.bits_of(noise))
  expect decoded(line, chunk_size) == plain_decode(bits.bits_of(line))
}

// Generated inputs seldom fill the fast path's buffer.
test "runs around the size of an event arrive whole" {
  var rng = random.new(2), encoder = Encoder.new()
  idle_count = each(0..4)
  for _ in 0..idle_count { encoder.put_control(:idle) }
  bytes = rng.bytes(each(run_capacity - 1, run_capacity, run_capacity + 1, 5 * run_capacity + 3))
  encoder.put_bytes(bytes)
  for _ in 0..8 { encoder.put_control(:idle) }

  seen = decoded(encoder.flush(), 10_000)[1 + idle_count..]
  expect seen[..bytes.size] == spelling(bytes)
  expect seen[bytes.size..].all(each => each is :symbol(:control(:idle)))
}

test "the decoder agrees with a plain one wherever a bit is flipped or lost" {
  clean = plain_encode(traffic(3, 40))
  for at in 0..clean.size {
    for harm in [Harm.flip(u16(at)), :drop(u16(at))] {
      line = line_of(harmed(clean, [harm]))
      expect decoded(line, 1000) == plain_decode(bits.bits_of(line))
    }
  }
}

// Generated lines are short, and their damage is close together.
test "the decoder agrees with a plain one on a long line with scattered damage" {
  seed = each(0..16)
  var rng = random.new(seed)
  clean = plain_encode(traffic(u32(seed), 3 * run_capacity))
  damaged = harmed(clean, bits.scattered_harms(edit rng, [0, 3, 30, 300][seed % 4]))
  line = line_of(damaged)
  expected = plain_decode(bits.bits_of(line))
  for chunk_size in [block_size, block_size + 1, 105, 1000, line.size] {
    expect decoded(line, chunk_size) == expected
  }
}

// The offset puts the words at each bit of a byte, and in different lanes of a block.
test "vector code reads each of the 1,024 words as the plain decoder does" {
  offset = each(0..8)
  opening = "0".repeat(offset) + each(align_up, align_down)
  for n in 0..1024 {
    front = opening + idle.repeat(1 + (n + 9 * offset) % block_size)
    line = line_of(front + n.to_radix(2, 10) + zero + last_byte_up + idle.repeat(10))
    expect decoded(line, 1000) == plain_decode(bits.bits_of(line))
  }
}

test "the disparity is remembered across blocks of balanced words" {
  line = line_of(
    each(align_up, align_down)
      + zero.repeat(each(62, 63, 64, 65, 200))
      + last_byte_up
      + idle.repeat(20)
  )
  expect decoded(line, each(90, 1000)) == plain_decode(bits.bits_of(line))
}

// A slip ends a batch, and so does running out of room.
test "a slip is reported in its place, even as a batch fills" {
  front = align_up + zero.repeat(run_capacity + each(-4..2)) + "010101010"[..each(1, 5, 9)]
  line = line_of(front + align_down + zero + "1111111111" + idle.repeat(20))
  expect decoded(line, line.size) == plain_decode(bits.bits_of(line))
}

test "a line that slips at every word loses no report" {
  line = line_of((align_up + "1" + align_down + "0").repeat(100))
  seen = decoded(line, each(1, block_size, line.size))
  expect seen == plain_decode(bits.bits_of(line))
  expect seen.count(each => each is :fault(Fault { kind: :slip, .. })) == 199
}

test "a fault says what and where" {
  expect "{Fault { kind: :illegal_word, at_bit: 20 }}" == "an illegal word at bit 20"
}
