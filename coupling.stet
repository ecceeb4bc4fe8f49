// A simulated rotary transformer, with the receiver's comparator and clock behind it.
//
// A one drives it at +1 and a zero at -1. Its core builds up a current that works against any
// steady drive, so what comes out is the drive less its recent average. The gap widens and narrows
// as the room turns, and noise is added. The receiver takes the sign at the end of each bit.

import math { tau }
import random

type Fraction = F64 where 0.0 <= it <= 1.0

pub data CouplingOptions {
  // A steady level sags to 37% in this many bits.
  sag_bits: F64 where it > 0.0 = 40.0,

  // The noise's standard deviation, as a fraction of the drive.
  noise: F64 where it >= 0.0 and it.is_finite() = 0.05,

  // The fraction of the signal that's lost where the gap is widest, which is half a turn in.
  wobble: Fraction = 0.3,
  bits_per_turn: Int where it > 0 = 1_000_000,

  // The chance for each bit that the receiver's clock misses it or reads it twice.
  slip_chance: Fraction = 0.0,

  // The same seed and the same line give the same errors.
  seed: Int = 0,
}

pub type Coupling {
  // The weakest that any bit has been before noise was added, as a fraction of the drive.
  pub readonly weakest_level: F64 = 1.0,

  // How many bits the comparator has got wrong, and how many times the clock has slipped.
  pub readonly wrong_bits: Int = 0,
  pub readonly slips: Int = 0,

  options: CouplingOptions,
  rng: random.Rng,
  bits_carried: Int = 0,
  average_drive: F64 = 0.0,

  // The bits that don't fill a byte yet, below a one that marks where they begin.
  spare_bits: u16 = 1,
}

pub fn Coupling.new(options: CouplingOptions = CouplingOptions {}) -> Coupling {
  Coupling { options, rng: random.new(options.seed) }
}

// Carries the next part of a line, and returns what the receiver read. After a slip, up to seven
// bits stay behind until the next call.
pub fn Coupling.carry(edit self, line: [u8]) -> List<u8> {
  sag_per_bit = 1.0 - (-1.0 / @options.sag_bits).exp()
  var received = List<u8>()
  for byte in line {
    gain = @gain()
    for place in reverse 0..8 {
      is_one = @carry_bit((byte >> place) & 1 == 1, gain, sag_per_bit)
      for _ in 0..@times_read() { @store_bit(is_one, edit received) }
    }

    @bits_carried += 8
  }

  received
}

fn Coupling.gain(self) -> F64 {
  angle = tau * F64(@bits_carried % @options.bits_per_turn) / F64(@options.bits_per_turn)
  1.0 - @options.wobble * (1.0 - angle.cos()) / 2.0
}

fn Coupling.carry_bit(edit self, is_one: Bool, gain: F64, sag_per_bit: F64) -> Bool {
  drive = F64(2 * Int(is_one) - 1)
  @average_drive += (drive - @average_drive) * sag_per_bit
  level = gain * (drive - @average_drive)
  @weakest_level = min(@weakest_level, level * drive)

  reads_as_one = level + @options.noise * @rng.normal() > 0.0
  @wrong_bits += Int(reads_as_one != is_one)
  reads_as_one
}

fn Coupling.times_read(edit self) -> Int {
  if not @rng.chance(@options.slip_chance) { return 1 }
  @slips += 1
  if @rng.chance(0.5) { 0 } else { 2 }
}

fn Coupling.store_bit(edit self, is_one: Bool, edit received: List<u8>) {
  @spare_bits = (@spare_bits << 1) | u16(Int(is_one))
  if @spare_bits >= 0x100 {
    received.push(u8(@spare_bits - 0x100))
    @spare_bits = 1
  }
}
