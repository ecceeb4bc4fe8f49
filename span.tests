import random

test "a run's CRC is the usual one, whatever its size and whatever is around it" {
  var rng = random.new(1)
  bytes = rng.bytes(3 * span_size)
  start = each(0, 1, 200, span_size, span_size + 37)
  for end in start..start + span_size + 3 {
    expect crc32(bytes, start, end) == crc.crc32(0, bytes[start..end])
  }
}

test "one byte that isn't zero is seen just when it's in the run" {
  start = each(0, span_size)
  end = start + each(0, 1, 63, 64, 65, span_size - 1, span_size)
  for at in 0..2 * span_size + 1 {
    var bytes = [u8(0); 2 * span_size + 1]
    bytes[at] = 1
    expect is_zero(bytes, start, end) == not (start <= at < end)
  }
}
