import crc
import ./bits { Harm, bits_of, harmed, line_of, plain_encode }
import ./code { Symbol }
import ./encoder { Encoder }

type ChunkSize = Int where 1 <= it <= 300

const align = Symbol.control(:align)
const start = Symbol.control(:start)
const end = Symbol.control(:end)
const opening: List<Symbol> = [align, align, start]
const idle = Symbol.control(:idle)

// The body of a frame that holds "tea". Its checksum is from zlib.
const tea: [u8] = [3, 0, 0, 0, 't', 'e', 'a', 0x43, 0xcb, 0x43, 0xdd]

fn sent(payloads: [List<u8>]) -> List<u8> {
  var encoder = Encoder.new()
  for payload in payloads { encoder.put_frame(payload) }
  encoder.flush()
}

fn received(line: [u8], chunk_size: Int = 1000) -> List<Arrival> {
  var receiver = Receiver.new(), arrivals = List<Arrival>()
  for chunk in line.chunks(chunk_size) { arrivals.append(receiver.push(chunk)) }
  arrivals
}

fn payloads_in(arrivals: [Arrival]) -> List<List<u8>> {
  arrivals.filter_map(arrival => if arrival is :frame(payload) { payload } else { none })
}

fn as_symbols(bytes: [u8]) -> List<Symbol> { bytes.map(byte => Symbol.byte(byte)) }

fn received_symbols(symbols: [Symbol]) -> List<Arrival> {
  received(line_of(plain_encode([align] + symbols + [idle])))
}

test "a frame, worked by hand" {
  expected = plain_encode([align] + opening + as_symbols(tea) + [end])
  expect bits_of(sent([copy "tea".bytes])) == expected
  expect received(line_of(expected)) == [:frame(copy "tea".bytes)]
}

test "on a clean line every frame arrives, and nothing else" (
  payloads: List<List<u8>>,
  chunk_size: ChunkSize,
) {
  expect received(sent(payloads), chunk_size) == payloads.map(payload => Arrival.frame(payload))
}

test "a byte that was changed to any other is caught, though each word is legal" {
  for at in 0..tea.size {
    for difference in 1..256 {
      var body = copy tea
      body[at] ^= u8(difference)
      expected: Damage = if at < 4 { :wrong_size } else { :wrong_checksum }
      expect received_symbols(opening + as_symbols(body) + [end]) == [:dropped(expected)]
    }
  }
}

test "a frame that lacks a part is dropped, with the reason" {
  body = as_symbols(tea)
  expect received_symbols(body + [end]) == [:dropped(:outside_frame)]
  expect received_symbols([end]) == [:dropped(:outside_frame)]
  expect received_symbols(opening + body[..each(0..tea.size)] + [end]) == [:dropped(:wrong_size)]
  expect received_symbols(opening + body[..5] + [idle] + body[5..] + [end])
    == [:dropped(:cut_short)]
  expect received_symbols(opening + body + [align]) == [:dropped(:cut_short)]
  expect received_symbols(opening + body + opening + body + [end])
    == [:dropped(:cut_short), :frame(copy "tea".bytes)]
}

test "a frame with an illegal word is dropped, and the word is reported" {
  clean = bits_of(sent([copy "tea".bytes]))
  expect received(line_of(clean[..90] + "1111111111" + clean[100..]))
    == [:fault(Fault { kind: :illegal_word, at_bit: 90 }), :dropped(:line_fault)]
}

test "a false end after a checksum in the payload doesn't give a shorter frame" {
  header: [u8] = [9, 0, 0, 0]
  front = concat([header, "tea"])
  body = concat([front, crc.crc32(0, front).le_bytes()])
  expect received_symbols(opening + as_symbols(body) + [end]) == [:dropped(:wrong_size)]
}

test "a start without two alignment words right before it opens no frame" {
  forged: List<Symbol> =
    each([start], [idle, align, start], [align, idle, start], [idle, align, idle, align, start])
  expect received_symbols(forged + as_symbols(tea) + [end]) == [:dropped(:outside_frame)]
}

test "one forged control can't cut a frame out of a payload" {
  front = opening + as_symbols([99, 0, 0, 0, 7])
  forged: List<Symbol> = each([start], [align, start])
  expect payloads_in(received_symbols(front + forged + as_symbols(tea) + [end])) == []
}

test "max_size is the largest payload that's taken" {
  var receiver = Receiver.new(max_size: 3)
  arrivals = receiver.push(sent([copy "soup".bytes, copy "tea".bytes]))
  expect arrivals == [:dropped(:too_large), :frame(copy "tea".bytes)]
}

test "a frame that runs past its size is dropped without waiting for its end" {
  expect received_symbols(opening + as_symbols(tea) + [:byte(0)]) == [:dropped(:wrong_size)]
  var receiver = Receiver.new()
  _ = receiver.push(line_of(plain_encode(opening + as_symbols(concat([tea, [u8(0); 2000]])))))
  expect receiver.assembler.body.is_empty()
}

test "a line that ends inside a frame says so" {
  line = sent([copy "tea".bytes])
  var receiver = Receiver.new()
  size = each(0..=line.size)
  arrivals = receiver.push(line[..size])
  expect arrivals.size == Int(size * 8 >= 160)
  expect receiver.finish() == if 40 <= size * 8 < 160 { some(Damage.cut_short) } else { none }
}

test "one bad bit is always noticed, and costs at most the frame that it's in" {
  payloads: List<List<u8>> = [copy "soup".bytes, [0, 255, 170, 161, 160, 200], copy "pie".bytes]
  clean = bits_of(sent(payloads)) + "0101010101"

  // The middle frame is 18 words long, and comes after 17.
  for at in 170..350 {
    for harm in [
      Harm.flip(u16(at)),
      :drop(u16(at)),
      :insert(u16(at), true),
      :insert(u16(at), false),
    ] {
      arrivals = received(line_of(harmed(clean, [harm])))
      expect arrivals.any(arrival => arrival is not :frame(_))
      expect payloads_in(arrivals) == payloads
        or payloads_in(arrivals) == [payloads[0], payloads[2]]
    }
  }
}

test "damage invents no frame, and doesn't reach the next one" (
  payloads: List<List<u8>>,
  harms: List<Harm>,
  last: List<u8>,
  chunk_size: ChunkSize,
) {
  var encoder = Encoder.new()
  encoder.put_frame(last)

  // Leaving off the opening word gives the frame only its own alignment words to recover by.
  line =
    line_of(harmed(bits_of(sent(payloads)), harms) + bits_of(encoder.flush())[10..] + "0101010")
  arrivals = received(line, chunk_size)
  expect arrivals == received(line, line.size)
  expect arrivals.last() == Arrival.frame(last)

  delivered = payloads_in(arrivals)
  var next = 0
  for payload in delivered[..delivered.size - 1] {
    next += 1
      + (payloads[next..].find(payload) else panic("a frame that wasn't sent, or is out of order"))
  }
}

test "an intact frame arrives after any noise" (
  noise: List<u8>,
  extra_bits: u8,
  payload: List<u8>,
) {
  before = bits_of(noise) + bits_of([extra_bits])[..each(0..8)]
  line = line_of(before + bits_of(sent([payload]))[10..] + "0101010")
  expect received(line).last() == Arrival.frame(payload)
}
