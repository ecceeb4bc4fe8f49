import random

test "a run's CRC is the usual one, whatever its size and whatever is around it" {
  var rng = random.new(1)
  bytes = rng.bytes(3 * window_size)
  start = each(0, 1, 200, window_size, window_size + 37)
  for end in start..start + window_size + 3 {
    expect crc32(bytes, start, end) == crc.crc32(0, bytes[start..end])
  }
}

test "one byte that isn't zero is seen just when it's in the run" {
  start = each(0, window_size)
  end = start + each(0, 1, 63, 64, 65, window_size - 1, window_size)
  for at in 0..2 * window_size + 1 {
    var bytes = [u8(0); 2 * window_size + 1]
    bytes[at] = 1
    expect is_zero(bytes, start, end) == not (start <= at < end)
  }
}
