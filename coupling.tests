import ./encoder { Encoder }
import ./receiver { Receiver }

const quiet = CouplingOptions { noise: 0.0, wobble: 0.0 }

fn is_near(a: F64, b: F64) -> Bool { (a - b).abs() < 1e-9 }

fn encoded(bytes: [u8]) -> List<u8> {
  var encoder = Encoder.new()
  encoder.put_bytes(bytes)
  encoder.flush()
}

test "a steady level sags to 1/e in sag_bits, and then to nothing" {
  var coupling = Coupling.new(quiet)
  byte: u8 = each(0, 255)
  _ = coupling.carry([byte; 5])
  expect is_near(coupling.weakest_level, (-1.0).exp())
  _ = coupling.carry([byte; 200])
  expect is_near(coupling.weakest_level, 0.0)
}

test "a run of zeros is lost in the noise unless it's coded" {
  zeros = [u8(0); 1000]
  var raw = Coupling.new(), coded = Coupling.new()
  _ = raw.carry(zeros)
  expect 3600 < raw.wrong_bits < 4200
  expect coded.carry(encoded(zeros)) == encoded(zeros) and coded.wrong_bits == 0
}

// The disparity spans at most six, so the average drive stays within six bits' worth of sag.
test "a coded line keeps most of its level" (bytes: List<u8>, repeated: u8) {
  var coupling = Coupling.new(quiet)
  line = encoded(concat([bytes, [repeated; 100]]))
  expect coupling.carry(line) == line
  expect coupling.weakest_level >= 1.0 - 6.0 / quiet.sag_bits
}

test "the signal is weakest half a turn in" {
  var coupling =
    Coupling.new(CouplingOptions { ..quiet, sag_bits: 1e15, wobble: 0.25, bits_per_turn: 800 })
  _ = coupling.carry([u8(0x55); 26])
  expect is_near(coupling.weakest_level, 0.875)
  _ = coupling.carry([u8(0x55); 200])
  expect is_near(coupling.weakest_level, 0.75)
}

test "noise as strong as the drive flips about 16% of the bits, and each is counted" {
  var coupling = Coupling.new(CouplingOptions { ..quiet, sag_bits: 1e15, noise: 1.0 })
  received = coupling.carry([u8(0x55); 2500])
  expect coupling.wrong_bits == received.sum(byte => (byte ^ 0x55).count_ones())
  expect 3000 < coupling.wrong_bits < 3350
}

test "a slip loses a bit or repeats it" {
  var coupling = Coupling.new(CouplingOptions { ..quiet, slip_chance: 1.0 })
  received = coupling.carry([u8(0x55); 1000])
  expect coupling.slips == 8000 and 950 < received.size < 1050
  expect received.all(byte => (byte ^ (byte >> 1)) & 0x55 == 0)
}

test "how a line is cut up doesn't change what arrives" (
  first: List<u8>,
  second: List<u8>,
  seed: Int,
) {
  options = CouplingOptions { noise: 0.4, slip_chance: 0.05, bits_per_turn: 100, seed }
  var whole = Coupling.new(options), in_parts = Coupling.new(options)
  front = in_parts.carry(first)
  expect front + in_parts.carry(second) == whole.carry(first + second)
}

test "on a rough coupling some frames are dropped, and the rest arrive as sent" {
  var coupling = Coupling.new(CouplingOptions {
    noise: 0.28,
    slip_chance: 1e-4,
    bits_per_turn: 20_000,
    seed: each(0..3),
  })

  var encoder = Encoder.new(), receiver = Receiver.new(), delivered = 0
  for number in 0..300 {
    payload = "order {number}: soup"
    wrong_before = coupling.wrong_bits + coupling.slips
    encoder.put_frame(payload)
    encoder.put_control(:idle)
    arrivals = receiver.push(coupling.carry(encoder.flush()))
    frames = arrivals.filter(arrival => arrival is :frame(_))
    is_intact = coupling.wrong_bits + coupling.slips == wrong_before
    expect frames == [:frame(copy payload.bytes)] or (frames.is_empty() and not is_intact)
    delivered += frames.size
  }

  expect 100 < delivered < 290
}
