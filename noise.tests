test "a jump goes as far as its draws would" {
  var rng = random.new(each(0, 1))
  expected = jumped(rng)
  for _ in 0..draws_per_part { _ = rng.next() }
  expect rng.stand_in() == expected.stand_in()
}

test "drawing in parts ends where drawing bit by bit does" {
  var rng = random.new(each(0..3)), furthest = 0.0
  bit_count = each(0, 1, 2 * part_limit - 1, 2 * part_limit, 7 * part_limit + 5)
  drawn = draw(rng, bit_count)
  for _ in 0..bit_count {
    furthest = max(furthest, rng.normal().abs())
    _ = rng.chance(0.0)
  }

  expect drawn.rng.stand_in() == rng.stand_in()
  expect drawn.bit_count == bit_count and drawn.furthest == furthest
}

test "parts nearly always meet" { expect draw_parts(random.new(1), 12).size == 12 }

// With no time to settle, about half of the parts start out of step.
test "a part that the one before doesn't reach is left out" {
  rng = random.new(each(0..4))
  parts = draw_parts(rng, 12, settling_bits: 0)
  expect parts.size < 12
  whole = draw_until(rng, parts.sum(part => part.bit_count), none)
  expect whole.rng.stand_in() == parts[parts.size - 1].rng.stand_in()
}
