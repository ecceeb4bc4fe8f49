// Makes the random draws for a stretch of the line where no bit is expected to go wrong.

import random { Rng }

// The generator after some bits, and the furthest that their noise was from 0, in deviations.
pub data Drawn { rng: Rng, bit_count: Int = 0, furthest: F64 = 0.0 }

// Makes the same draws as a coupling does for this many bits, if its clock never slips.
pub fn draw(rng: Rng, bit_count: Size) -> Drawn {
  var next = rng, furthest = 0.0
  for _ in 0..bit_count {
    deviations = next.normal().abs()
    furthest = if deviations > furthest { deviations } else { furthest }
    _ = next.chance(0.0)
  }

  Drawn { rng: next, bit_count, furthest }
}
