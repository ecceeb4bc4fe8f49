// A simulated rotary transformer, with the receiver's comparator and clock behind it.
//
// A one drives it at +1 and a zero at -1. Its core builds up a current that works against any
// steady drive, so what comes out is the drive less its recent average. The gap widens and narrows
// as the room turns, and noise is added. The receiver takes the sign at the end of each bit.

import math { pi, tau }
import random
import ./noise
import ./sag { segment_size }

// The most of a line that's tried at once by the fast path.
const stretch_size = 1 << 20

// The fast path is only tried where it would take this many deviations of noise to flip a bit.
const min_headroom = 5.0

type Fraction = F64 where 0.0 <= it <= 1.0

pub data CouplingOptions {
  // A steady level sags to 37% in this many bits.
  sag_bits: F64 where it > 0.0 = 40.0,

  // The noise's standard deviation, as a fraction of the drive.
  noise: F64 where it >= 0.0 and it.is_finite() = 0.05,

  // The fraction of the signal that's lost where the gap is widest, which is half a turn in.
  wobble: Fraction = 0.3,
  bits_per_turn: Int where it > 0 = 1_000_000,

  // The chance for each bit that the receiver's clock misses it or reads it twice.
  slip_chance: Fraction = 0.0,

  // The same seed and the same line give the same errors.
  seed: Int = 0,
}

pub type Coupling {
  // The weakest that any bit has been before noise was added, as a fraction of the drive.
  pub readonly weakest_level: F64 = 1.0,

  // How many bits the comparator has got wrong, and how many times the clock has slipped.
  pub readonly wrong_bits: Int = 0,
  pub readonly slips: Int = 0,

  options: CouplingOptions,
  rng: random.Rng,
  bits_carried: Int where it >= 0 = 0,
  average_drive: F64 = 0.0,

  // The bits that don't fill a byte yet, below a one that marks where they begin.
  spare_bits: u16 where it < 0x100 = 1,
}

pub fn Coupling.new(options: CouplingOptions = CouplingOptions {}) -> Coupling {
  Coupling { options, rng: random.new(options.seed) }
}

// Carries the next part of a line, and returns what the receiver read. After a slip, up to seven
// bits stay behind until the next call.
pub fn Coupling.carry(edit self, line: [u8]) -> List<u8> {
  var received = List<u8>()
  received.reserve_exact(line.size)
  for stretch in line.chunks(stretch_size) {
    size = @carry_unharmed(stretch)
    received.extend(stretch[..size])
    @carry_bits(stretch[size..], edit received)
  }

  received
}

// The fast path. If no bit in the line's whole segments goes wrong, it carries them and returns
// their size. Otherwise it changes nothing, and returns 0.
fn Coupling.carry_unharmed(edit self, line: [u8]) -> Size {
  claim result <= line.size

  likely_noise = min_headroom * @options.noise
  if line.size < segment_size
      or @options.slip_chance > 0.0
      or likely_noise >= 1.0 - @options.wobble {
    return 0
  }

  segments = sag.survey(line, @average_drive, @options.sag_per_bit()) else return 0

  // No level in a segment is below its floor.
  floors = List.filled_by(segments.size, n => @least_gain(n) * segments[n].least_margin)
  lowest = floors.find_min_by(floor => floor) else panic("a survey has segments")
  if likely_noise >= floors[lowest] { return 0 }

  size = segments.size * segment_size
  drawn = noise.draw(@rng, 8 * size)
  if @options.noise * drawn.furthest >= floors[lowest] { return 0 }

  // Looking at the lowest first rules out most of the others.
  @look_for_weakest(line, segments, lowest)
  for n, floor in floors {
    if floor < @weakest_level and n != lowest { @look_for_weakest(line, segments, n) }
  }

  @rng = drawn.rng
  @average_drive = segments[segments.size - 1].average_after
  @bits_carried = @bit_at(size)
  size
}

// Returns a gain that's no more than any in this segment of what's about to be carried.
fn Coupling.least_gain(self, segment: Size) -> F64 {
  require segment * segment_size <= 1 << 56

  // The gain changes fastest a quarter of a turn in. The small number allows for rounding.
  drift = @options.wobble * pi * F64(8 * segment_size) / F64(@options.bits_per_turn) + 1e-12
  max(@options.gain(@bit_at(segment * segment_size)) - drift, 1.0 - @options.wobble)
}

fn Coupling.look_for_weakest(edit self, line: [u8], segments: [sag.Segment], segment: Size) {
  require segment < segments.size, segments.size * segment_size <= line.size

  sag_per_bit = @options.sag_per_bit()
  var average = if segment == 0 { @average_drive } else { segments[segment - 1].average_after }
  for at in segment * segment_size..(segment + 1) * segment_size {
    gain = @options.gain(@bit_at(at))
    for place in reverse 0..8 {
      drive = drive_for((line[at] >> place) & 1 == 1)
      average += (drive - average) * sag_per_bit
      @weakest_level = min(@weakest_level, gain * (drive - average) * drive)
    }
  }
}

simd fn Coupling.carry_bits(edit self, line: [u8], edit received: List<u8>) {
  sag_per_bit = @options.sag_per_bit()
  for byte in line {
    gain = @options.gain(@bits_carried)
    for place in reverse 0..8 {
      is_one = @carry_bit((byte >> place) & 1 == 1, gain, sag_per_bit)
      for _ in 0..@times_read() { @store_bit(is_one, edit received) }
    }

    @bits_carried = @bit_at(1)
  }
}

// Returns where on the line a byte of what's about to be carried begins.
fn Coupling.bit_at(self, byte: Size) -> Int {
  claim result >= 0

  @bits_carried.checked_add(8 * byte) else panic("the line has reached 2^63 bits")
}

fn CouplingOptions.sag_per_bit(self) -> F64 { 1.0 - (-1.0 / @sag_bits).exp() }

fn CouplingOptions.gain(self, at_bit: Int) -> F64 {
  angle = tau * F64(at_bit % @bits_per_turn) / F64(@bits_per_turn)
  1.0 - @wobble * (1.0 - angle.cos()) / 2.0
}

fn drive_for(is_one: Bool) -> F64 { F64(2 * Int(is_one) - 1) }

fn Coupling.carry_bit(edit self, is_one: Bool, gain: F64, sag_per_bit: F64) -> Bool {
  drive = drive_for(is_one)
  @average_drive += (drive - @average_drive) * sag_per_bit
  level = gain * (drive - @average_drive)
  @weakest_level = min(@weakest_level, level * drive)

  reads_as_one = level + @options.noise * @rng.normal() > 0.0
  if reads_as_one != is_one { @wrong_bits += 1 }
  reads_as_one
}

fn Coupling.times_read(edit self) -> Int {
  if not @rng.chance(@options.slip_chance) { return 1 }
  @slips += 1
  if @rng.chance(0.5) { 0 } else { 2 }
}

fn Coupling.store_bit(edit self, is_one: Bool, edit received: List<u8>) {
  bits = (@spare_bits << 1) | u16(Int(is_one))
  if bits >= 0x100 { received.push(u8(bits - 0x100)) }
  @spare_bits = if bits >= 0x100 { 1 } else { bits }
}
