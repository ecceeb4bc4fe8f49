import ./bits { line_of }
import ./encoder { Encoder }
import ./receiver { Receiver }

const quiet = CouplingOptions { noise: 0.0, wobble: 0.0 }

fn is_near(a: F64, b: F64) -> Bool { (a - b).abs() < 1e-9 }

fn encoded(bytes: [u8]) -> List<u8> {
  var encoder = Encoder.new()
  encoder.put_bytes(bytes)
  encoder.flush()
}

test "a steady level sags to 1/e in sag_bits, and then to nothing" {
  var coupling = Coupling.new(quiet)
  byte: u8 = each(0, 255)
  _ = coupling.carry([byte; 5])
  expect is_near(coupling.weakest_level, (-1.0).exp())
  _ = coupling.carry([byte; 200])
  expect is_near(coupling.weakest_level, 0.0)
}

test "a run of zeros is lost in the noise unless it's coded" {
  zeros = [u8(0); 1000]
  var raw = Coupling.new(), coded = Coupling.new()
  _ = raw.carry(zeros)
  expect 3600 < raw.wrong_bits < 4200
  expect coded.carry(encoded(zeros)) == encoded(zeros) and coded.wrong_bits == 0
}

// The disparity spans at most six, so the average drive stays within six bits' worth of sag.
test "a coded line keeps most of its level" (bytes: List<u8>, repeated: u8) {
  var coupling = Coupling.new(quiet)
  line = encoded(concat([bytes, [repeated; 100]]))
  expect coupling.carry(line) == line
  expect coupling.weakest_level >= 1.0 - 6.0 / quiet.sag_bits
}

test "the signal is weakest half a turn in" {
  var coupling =
    Coupling.new(CouplingOptions { ..quiet, sag_bits: 1e15, wobble: 0.25, bits_per_turn: 800 })
  _ = coupling.carry([u8(0x55); 26])
  expect is_near(coupling.weakest_level, 0.875)
  _ = coupling.carry([u8(0x55); 200])
  expect is_near(coupling.weakest_level, 0.75)
}

test "noise as strong as the drive flips about 16% of the bits, and each is counted" {
  var coupling = Coupling.new(CouplingOptions { ..quiet, sag_bits: 1e15, noise: 1.0 })
  received = coupling.carry([u8(0x55); 2500])
  expect coupling.wrong_bits == received.sum(byte => (byte ^ 0x55).count_ones())
  expect 3000 < coupling.wrong_bits < 3350
}

test "a slip loses a bit or repeats it" {
  var coupling = Coupling.new(CouplingOptions { ..quiet, slip_chance: 1.0 })
  received = coupling.carry([u8(0x55); 1000])
  expect coupling.slips == 8000 and 950 < received.size < 1050
  expect received.all(byte => (byte ^ (byte >> 1)) & 0x55 == 0)
}

test "how a line is cut up doesn't change what arrives" (
  first: List<u8>,
  second: List<u8>,
  seed: Int,
) {
  options = CouplingOptions { noise: 0.4, slip_chance: 0.05, bits_per_turn: 100, seed }
  var whole = Coupling.new(options), in_parts = Coupling.new(options)
  front = in_parts.carry(first)
  expect front + in_parts.carry(second) == whole.carry(first + second)
}

test "on a rough coupling some frames are dropped, and the rest arrive as sent" {
  var coupling = Coupling.new(CouplingOptions {
    noise: 0.28,
    slip_chance: 1e-4,
    bits_per_turn: 20_000,
    seed: each(0..3),
  })

  var encoder = Encoder.new(), receiver = Receiver.new(), delivered = 0
  for number in 0..300 {
    payload = "order {number}: soup"
    wrong_before = coupling.wrong_bits + coupling.slips
    encoder.put_frame(payload)
    encoder.put_control(:idle)
    arrivals = receiver.push(coupling.carry(encoder.flush()))
    frames = arrivals.filter(arrival => arrival is :frame(_))
    is_intact = coupling.wrong_bits + coupling.slips == wrong_before
    expect frames == [:frame(copy payload.bytes)] or (frames.is_empty() and not is_intact)
    delivered += frames.size
  }

  expect 100 < delivered < 290
}

// The plain coupling, which draws the noise and the slips for every bit.
type PlainCoupling {
  options: CouplingOptions,
  rng: random.Rng,
  bits_carried: Int = 0,
  average: F64 = 0.0,
  weakest_level: F64 = 1.0,
  wrong_bits: Int = 0,
  slips: Int = 0,
  bits: Text = "",
}

fn PlainCoupling.carry(edit self, line: [u8]) -> List<u8> {
  CouplingOptions { sag_bits, noise, wobble, bits_per_turn, slip_chance, .. } = @options
  sag_per_bit = 1.0 - (-1.0 / sag_bits).exp()
  for byte in line {
    angle = tau * F64(@bits_carried % bits_per_turn) / F64(bits_per_turn)
    gain = 1.0 - wobble * (1.0 - angle.cos()) / 2.0
    for place in reverse 0..8 {
      drive = if (byte >> place) & 1 == 1 { 1.0 } else { -1.0 }
      @average += (drive - @average) * sag_per_bit
      level = gain * (drive - @average)
      @weakest_level = min(@weakest_level, level * drive)
      is_one = level + noise * @rng.normal() > 0.0
      if is_one != (drive > 0.0) { @wrong_bits += 1 }

      times_read = if not @rng.chance(slip_chance) { 1 } else if @rng.chance(0.5) { 0 } else { 2 }
      if times_read != 1 { @slips += 1 }
      for _ in 0..times_read {
        @bits.push(if is_one { '1' } else { '0' })
      }
    }

    @bits_carried += 8
  }

  received = line_of(@bits)
  @bits = copy @bits[received.size * 8..]
  received
}

fn expect_plain_answers(options: CouplingOptions, parts: [List<u8>]) {
  var coupling = Coupling.new(options)
  var plain = PlainCoupling { options, rng: random.new(options.seed) }
  for part in parts {
    expect coupling.carry(part) == plain.carry(part)
    expect coupling.weakest_level.bits() == plain.weakest_level.bits()
    expect coupling.average_drive.bits() == plain.average.bits()
    expect (coupling.wrong_bits, coupling.slips) == (plain.wrong_bits, plain.slips)
  }
}

test "the coupling agrees with a plain one" (options: CouplingOptions, parts: List<List<u8>>) {
  expect_plain_answers(options, parts)
}

// Generated options are seldom ones that a real coupling would have.
test "the coupling agrees with a plain one on likely options" (bytes: List<u8>, seed: Int) {
  options = CouplingOptions {
    sag_bits: each(1e-9, 3.0, 40.0),
    noise: each(0.0, 0.3),
    wobble: each(0.3, 1.0),
    bits_per_turn: 160,
    slip_chance: each(0.0, 0.4),
    seed,
  }

  expect_plain_answers(options, [encoded(bytes), List.filled(20, u8(0)), bytes])
}

// The zeros sag into the noise, so their errors show whether the generator was left where it should
// be.
test "the fast path gives the plain coupling's answers, and so does what follows it" {
  var rng = random.new(5)
  options = CouplingOptions {
    sag_bits: each(10.0, 40.0),
    bits_per_turn: each(1000, 50_000, 1 << 40),
  }

  line = encoded(rng.bytes(each(900, 6000)))
  var coupling = Coupling.new(CouplingOptions { ..options, noise: 0.0 })
  expect coupling.carry_unharmed(line) == line.size.round_down(segment_size)
  expect_plain_answers(options, [line, line, List.filled(100, u8(0))])
}

test "the fast path gives way where a bit may go wrong" {
  var rng = random.new(6)
  line = encoded(rng.bytes(2000))
  expect_plain_answers(CouplingOptions {}, [line + List.filled(100, u8(0)) + line])

  // An idle line's average goes round in a short cycle, where a guess may never fade.
  expect_plain_answers(CouplingOptions { sag_bits: each(7.0, 33.0, 40.0, 1e300) }, [
    List.filled(2000, u8(0x55)),
  ])
}

test "the fast path gives way to a rare draw that flips a bit" {
  options = CouplingOptions { noise: 0.19, wobble: 0.0, seed: 20 }
  line = List.filled(2048, u8(0x55))
  var coupling = Coupling.new(options)
  expect coupling.carry(line) != line
  expect_plain_answers(options, [line])
}
