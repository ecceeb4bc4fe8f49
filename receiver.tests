import crc
import random
import ./bits { Harm, bits_of, harmed, idle_bits, line_of, padded_line_of, plain_encode }
import ./code { Symbol }
import ./decoder { Decoder }
import ./frames { line_with, payloads_in }

type ChunkSize = Int where 1 <= it <= 300

const align = Symbol.control(:align)
const start = Symbol.control(:start)
const end = Symbol.control(:end)
const opening: List<Symbol> = [align, align, start]
const idle = Symbol.control(:idle)

// The body of a frame that holds "tea". Its checksum is from zlib.
const tea: [u8] = [3, 0, 0, 0, 't', 'e', 'a', 0x43, 0xcb, 0x43, 0xdd]

fn received(
  line: [u8],
  chunk_size: Int = 1000,
  max_size: Size = frame.max_payload_size,
) -> List<Arrival> {
  var receiver = Receiver.new(max_size), arrivals = List<Arrival>()
  for chunk in line.chunks(chunk_size) { arrivals.append(receiver.push(chunk)) }
  arrivals
}

fn as_symbols(bytes: [u8]) -> List<Symbol> { bytes.map(byte => Symbol.byte(byte)) }

// The idle word keeps the last symbol out of the last byte, which may be left off.
fn received_symbols(symbols: [Symbol]) -> List<Arrival> {
  received(line_of(plain_encode([align] + symbols + [idle])))
}

// Leaving off the word that opens a line gives the frame only its own alignment words to recover
// by.
fn lone_frame_bits(payload: List<u8>) -> Text { bits_of(line_with([payload]))[word_size..] }

test "a frame, worked by hand" {
  expected = plain_encode([align] + opening + as_symbols(tea) + [end])
  expect bits_of(line_with([copy "tea".bytes])) == expected
  expect received(line_of(expected)) == [:frame(copy "tea".bytes)]
}

test "on a clean line every frame arrives, and nothing else" (
  payloads: List<List<u8>>,
  chunk_size: ChunkSize,
) {
  expect received(line_with(payloads), chunk_size)
    == payloads.map(payload => Arrival.frame(payload))
}

test "a byte that was changed to any other is caught, though each word is legal" {
  for at in 0..tea.size {
    for difference in 1..256 {
      var body = copy tea
      body[at] ^= u8(difference)
      expected: Damage = if at < 4 { :wrong_size } else { :wrong_checksum }
      expect received_symbols(opening + as_symbols(body) + [end]) == [:dropped(expected)]
    }
  }
}

test "a frame that lacks a part is dropped, with the reason" {
  body = as_symbols(tea)
  expect received_symbols(body + [end]) == [:dropped(:outside_frame)]
  expect received_symbols([end]) == [:dropped(:outside_frame)]
  expect received_symbols(opening + body[..each(0..tea.size)] + [end]) == [:dropped(:wrong_size)]
  expect received_symbols(opening + body[..5] + [idle] + body[5..] + [end])
    == [:dropped(:cut_short)]
  expect received_symbols(opening + body + [align]) == [:dropped(:cut_short)]
  expect received_symbols(opening + body + opening + body + [end])
    == [:dropped(:cut_short), :frame(copy "tea".bytes)]
}

test "a frame with an illegal word is dropped, and the word is reported" {
  clean = bits_of(line_with([copy "tea".bytes]))
  expect received(line_of(clean[..90] + "1111111111" + clean[100..]))
    == [:fault(Fault { kind: :illegal_word, at_bit: 90 }), :dropped(:line_fault)]
}

test "a frame with every bit inverted is dropped" {
  expect received(bits.inverted(line_with([copy "tea".bytes]))) == [:dropped(:wrong_size)]
}

test "a false end after a checksum in the payload doesn't give a shorter frame" {
  header: [u8] = [9, 0, 0, 0]
  front = concat([header, "tea"])
  body = concat([front, crc.crc32(0, front).le_bytes()])
  expect received_symbols(opening + as_symbols(body) + [end]) == [:dropped(:wrong_size)]
}

test "a start without two alignment words right before it opens no frame" {
  forged: List<Symbol> =
    each([start], [idle, align, start], [align, idle, start], [idle, align, idle, align, start])
  expect received_symbols(forged + as_symbols(tea) + [end]) == [:dropped(:outside_frame)]
}

test "one forged control can't cut a frame out of a payload" {
  front = opening + as_symbols([99, 0, 0, 0, 7])
  forged: List<Symbol> = each([start], [align, start])
  expect payloads_in(received_symbols(front + forged + as_symbols(tea) + [end])) == []
}

// Without bit 76 the header's last byte reads as 0, and what follows it is read a bit out of step.
// These bytes then spell "86 duck" and its checksum, so only the lack of an :end stops them.
test "one lost bit can't cut a frame out of a payload" {
  header = u32((1 << 24) + "86 duck".size).le_bytes()
  front: [u8] = [127, 126, 223, 30, 227, 149, 152, 234, 167, 112, 237, 193, 80, 0]
  clean = plain_encode([align] + opening + as_symbols(concat([header, front])))
  expect payloads_in(received(line_of(harmed(clean, [:drop(76)])))) == []
}

test "max_size is the largest payload that's taken" {
  var receiver = Receiver.new(max_size: 3)
  arrivals = receiver.push(line_with([copy "soup".bytes, copy "tea".bytes]))
  expect arrivals == [:dropped(:too_large), :frame(copy "tea".bytes)]
}

test "a max_size of 0 takes only empty frames" {
  expect received(line_with([[], ['a'], []]), max_size: 0)
    == [:frame([]), :dropped(:too_large), :frame([])]
}

test "a frame that runs past its size is dropped without waiting for its end" {
  expect received_symbols(opening + as_symbols(tea) + [:byte(0)]) == [:dropped(:wrong_size)]
  var receiver = Receiver.new()
  _ = receiver.push(line_of(plain_encode(opening + as_symbols(concat([tea, [u8(0); 2000]])))))
  expect receiver.assembler.body.is_empty()
}

test "a line that ends inside a frame says so" {
  line = line_with([copy "tea".bytes])
  var receiver = Receiver.new()
  size = each(0..=line.size)
  arrivals = receiver.push(line[..size])
  expect arrivals.size == Int(size * 8 >= 160)
  expect receiver.finish() == if 40 <= size * 8 < 160 { some(Damage.cut_short) } else { none }
}

test "one bad bit is always noticed, and costs at most the frame that it's in" {
  payloads: List<List<u8>> = [copy "soup".bytes, [0, 255, 170, 161, 160, 200], copy "pie".bytes]
  clean = bits_of(line_with(payloads))

  // The middle frame is 18 words long, and comes after 17.
  for at in 170..350 {
    for harm in [
      Harm.flip(u16(at)),
      :drop(u16(at)),
      :insert(u16(at), true),
      :insert(u16(at), false),
    ] {
      arrivals = received(padded_line_of(harmed(clean, [harm])))
      expect arrivals.any(arrival => arrival is not :frame(_))
      expect payloads_in(arrivals) == payloads
        or payloads_in(arrivals) == [payloads[0], payloads[2]]
    }
  }
}

test "a frame with one bad bit arrives as sent or is reported as dropped, whatever it holds" (
  payload: List<u8>,
  harm: Harm,
) {
  // The harm falls in the frame, and not in the word that opens the line.
  clean = bits_of(line_with([payload]))
  frame_end = word_size * (1 + frame.overhead + payload.size)
  damaged = clean[..word_size] + harmed(clean[word_size..frame_end], [harm])

  // A frame that has lost its :end may only be dropped at the next word. Two idle words leave a
  // whole one, even after a slip and with the last byte left off.
  arrivals = received(line_of(damaged + idle_bits.repeat(2)))
  expect payloads_in(arrivals) == [payload]
    or (payloads_in(arrivals) == [] and arrivals.any(arrival => arrival is :dropped(_)))
}

test "damage invents no frame, and doesn't reach the next one" (
  payloads: List<List<u8>>,
  harms: List<Harm>,
  last: List<u8>,
  chunk_size: ChunkSize,
) {
  line = padded_line_of(harmed(bits_of(line_with(payloads)), harms) + lone_frame_bits(last))
  arrivals = received(line, chunk_size)
  expect arrivals == received(line, line.size)
  expect arrivals.last() == Arrival.frame(last)

  delivered = payloads_in(arrivals)
  var next = 0
  for payload in delivered[..delivered.size - 1] {
    next += 1
      + (payloads[next..].find(payload) else panic("a frame that wasn't sent, or is out of order"))
  }
}

test "an intact frame arrives after any noise" (
  noise: List<u8>,
  extra_bits: u8,
  payload: List<u8>,
) {
  before = bits_of(noise) + bits_of([extra_bits])[..each(0..8)]
  line = padded_line_of(before + lone_frame_bits(payload))
  expect received(line).last() == Arrival.frame(payload)
}

// The plain receiver, which takes a word at a time and has no fast path.
type PlainReceiver {
  max_size: Size,
  arrivals: List<Arrival> = [],
  aligns: Int = 0,
  body: List<u8>? = none,
  is_discarding: Bool = false,
}

fn PlainReceiver.discard(edit self, damage: Damage) {
  if not @is_discarding { @arrivals.push(:dropped(damage)) }
  @is_discarding = true
  @body = none
}

fn PlainReceiver.add_byte(edit self, byte: u8) {
  if edit @body is some(body) {
    body.push(byte)
    if frame.damage_in_part(body, @max_size) is some(damage) { @discard(damage) }
  } else {
    @discard(:outside_frame)
  }

  @aligns = 0
}

fn PlainReceiver.add_control(edit self, control: Control) {
  if @body.take() is some(body) {
    match if control == :end { frame.damage_in(body) } else { some(Damage.cut_short) } {
      some(damage) => @discard(damage)
      none => @arrivals.push(:frame(copy body[4..body.size - 4]))
    }
  } else if control == :start and @aligns >= 2 {
    @body = some([])
  } else if control is :start | :end {
    @discard(:outside_frame)
  }

  if control is :align | :end { @is_discarding = false }
  @aligns = if control == :align { @aligns + 1 } else { 0 }
}

fn plain_received(line: [u8], max_size: Size) -> List<Arrival> {
  var decoder = Decoder.new(), receiver = PlainReceiver { max_size }
  decoder.push(line, event => match event {
    :bytes(bytes) => for byte in bytes { receiver.add_byte(byte) }
    :control(control) => receiver.add_control(control)
    :fault(fault) => {
      receiver.arrivals.push(:fault(fault))
      if receiver.body is not none { receiver.discard(:line_fault) }
      receiver.aligns = 0
    }
  })

  receiver.arrivals
}

// Frames with idling between them. Some have a word changed, added or lost, and every word is
// legal.
fn rough_traffic(edit rng: random.Rng, word_count: Size) -> List<Symbol> {
  var symbols: List<Symbol> = [align]
  while symbols.size < word_count {
    payload = rng.bytes(rng.below([4, 60, 300][rng.below(3)]))
    var words = opening
      + as_symbols(concat([frame.header(payload), payload, frame.checksum(payload)]))
      + [end]
    at = if rng.chance(0.5) {
      rng.below(words.size)
    } else {
      rng.between(-6, 7).floor_mod(words.size)
    }

    other = if rng.chance(0.5) {
      Symbol.byte(u8(rng.below(256)))
    } else {
      :control(Control.all[rng.below(4)])
    }

    match rng.below(10) {
      0 => words[at] = other
      1 => words.insert(at, other)
      2 => words.remove(at)
      else => {}
    }

    symbols.append(words + [idle].repeat(rng.below([1, 5, 150][rng.below(3)])))
  }

  symbols
}

test "the receiver agrees with a plain one on rough traffic" (seed: u32, chunk_size: ChunkSize) {
  var rng = random.new(seed)
  clean = plain_encode(rough_traffic(edit rng, max_batch_size + 1000))
  line = line_of(harmed(clean, bits.scattered_harms(edit rng, rng.below(30))))
  max_size = if rng.chance(0.5) { rng.below(300) } else { frame.max_payload_size }
  expected = plain_received(line, max_size)
  for size in [chunk_size, 1000 + chunk_size, line.size] {
    expect received(line, size, max_size) == expected
  }
}

// Generated noise is too short to fill a batch, and seldom opens a frame.
test "the receiver agrees with a plain one on long noise, with frames that open in it" {
  var rng = random.new(each(0..4)), noise = ""
  for _ in 0..20 {
    noise.add(plain_encode(opening + as_symbols(tea[..rng.below(tea.size + 1)])))
    noise.add(bits_of(rng.bytes(rng.below(800))) + "0".repeat(rng.below(10)))
  }

  line = line_of(noise)
  expected = plain_received(line, frame.max_payload_size)
  expect expected.has(:dropped(:line_fault))
  expect received(line, each(7, 1000, line.size)) == expected
}

test "a frame arrives wherever in it a batch ends" {
  gap = [idle].repeat(max_batch_size - each(0..=17))
  line = line_of(plain_encode([align] + gap + opening + as_symbols(tea) + [end, idle]))
  expect received(line, line.size) == [:frame(copy "tea".bytes)]
}
