// Makes the random draws for a stretch of the line where no bit is expected to go wrong.
//
// A bit takes two draws, or now and then more, so there's no telling where in the generator's
// sequence a later bit begins. But a run that starts at any draw soon falls into step with the true
// one. So each thread starts further on, and a part counts if the one before arrives at its start.

import parallel
import random { Rng }

const draws_per_part = 1 << 16

// After this many bits, a run is nearly always in step.
const usual_settling_bits = 1024

// The most bits in a part. The first is the longest, as it has to reach a start that has settled.
const part_limit = draws_per_part / 2 + usual_settling_bits

// The polynomial that takes xoshiro256** on by draws_per_part, as its authors' jump function does
// by 2^128. Only speed depends on it.
const jump_polynomial: [u64; 4] = [
  0x7e89_ac5c_a2fb_f2c7, 0x92ae_7ca3_70c0_bf6b, 0xef43_beaa_06f0_2fb8, 0xd87f_8ce2_3081_7a21,
]

// The generator after some bits, and the furthest that their noise was from 0, in deviations.
pub data Drawn { rng: Rng, bit_count: Int = 0, furthest: F64 = 0.0 }

// Makes the same draws as a coupling does for this many bits, if its clock never slips.
pub fn draw(rng: Rng, bit_count: Size) -> Drawn {
  var drawn = Drawn { rng }
  loop {
    decreases bit_count - drawn.bit_count

    count = (bit_count - drawn.bit_count) / part_limit
    if count < 2 { break }
    before = drawn.bit_count
    for done, part in draw_parts(drawn.rng, count) {
      invariant before <= drawn.bit_count <= before + done * part_limit

      drawn.add(part)
    }

    // Only a generator that had jumped back to where it was could cause this.
    if drawn.bit_count <= before { break }
  }

  drawn.add(draw_until(drawn.rng, bit_count - drawn.bit_count, none))
  drawn
}

// Returns up to count parts, each of which begins where the one before ended.
fn draw_parts(rng: Rng, count: Size, settling_bits: Size = usual_settling_bits) -> List<Drawn> {
  claim result.size <= count, result.all(part => 0 <= part.bit_count <= part_limit)

  var guesses: List<Rng> = [rng]
  for n in 0..count { guesses.push(jumped(guesses[n])) }
  starts = parallel.filled_by(count + 1, n => if n == 0 {
    rng
  } else {
    draw_until(guesses[n], settling_bits, none).rng
  })

  var parts = parallel.filled_by(count, n => draw_until(starts[n], part_limit, starts[n + 1]))
  for n in 1..count {
    if parts[n - 1].rng.stand_in() != starts[n].stand_in() {
      parts.truncate(n)
      break
    }
  }

  parts
}

// Draws for this many bits, or until the generator is the same as goal.
simd fn draw_until(rng: Rng, max_bits: Size, goal: Rng?) -> Drawn {
  claim 0 <= result.bit_count <= max_bits

  // No generator's state is all zeros.
  goal_state = goal.map(each => each.stand_in()) else (0, 0, 0, 0)
  var next = rng, furthest = 0.0, bit_count = 0
  while bit_count < max_bits and next.stand_in() != goal_state {
    deviations = next.normal().abs()
    furthest = if deviations > furthest { deviations } else { furthest }
    _ = next.chance(0.0)
    bit_count += 1
  }

  Drawn { rng: next, bit_count, furthest }
}

fn Drawn.add(edit self, part: Drawn) {
  require 0 <= @bit_count + part.bit_count <= Int.max_value()
  claim @bit_count == old @bit_count + part.bit_count

  @rng = part.rng
  @bit_count += part.bit_count
  @furthest = max(@furthest, part.furthest)
}

fn jumped(rng: Rng) -> Rng {
  var next = copy rng, sum: (u64, u64, u64, u64) = (0, 0, 0, 0)
  for coefficients in jump_polynomial {
    for place in 0..64 {
      (a, b, c, d) = next.stand_in()
      if (coefficients >> place) & 1 == 1 { sum = (sum.0 ^ a, sum.1 ^ b, sum.2 ^ c, sum.3 ^ d) }
      _ = next.next()
    }
  }

  Rng.from_stand_in(sum) else panic("a generator never reaches the state of all zeros")
}
