part of span

spec fn zeros(count: Int) -> [u8] { repeated_byte(0, count) }

spec fn span_byte(bytes: [u8], start: Int, end: Int, i: Int) -> u8 {
  at = end - span_size + i
  if 0 <= start <= at < bytes.size { bytes[at] } else { 0 }
}

// Says whether this byte is zero in each of the span's first rows.
spec fn is_zero_column(bytes: [u8], start: Int, end: Int, count: Int, k: Int) -> Bool {
  every n in 0..count { span_byte(bytes, start, end, n * block_size + k) == 0 }
}

proof fn columns_cover_the_run(bytes: [u8], start: Size, end: Size) {
  require start <= end <= bytes.size, fits(start, end)
  claim (every k in 0..block_size { is_zero_column(bytes, start, end, row_count, k) })
    == every i in start..end { bytes[i] == 0 }

  prove every i in start..end {
    if is_zero_column(bytes, start, end, row_count, (i + span_size - end) % block_size) {
      bytes[i] == 0
    }
  }
}

spec fn fed(register: u32, bytes: [u8], n: Int) -> u32 {
  require n <= bytes.size

  crc.Crc.register_after(register, 0xedb8_8320, bytes, n)
}

// What tells the CRC of some bytes from that of as many zeros doesn't depend on what came before.
proof fn register_is_linear(register: u32, bytes: [u8], n: Int) {
  require 0 <= n <= bytes.size
  claim fed(register, bytes, n) == fed(register, zeros(bytes.size), n) ^ fed(0, bytes, n)

  if n > 0 {
    register_is_linear(register, bytes, n - 1)
    step_is_linear(fed(register, zeros(bytes.size), n - 1), fed(0, bytes, n - 1), u32(bytes[n - 1]))
  }
}

proof fn step_is_linear(a: u32, b: u32, byte: u32) {
  claim crc.Crc.shift_bits((a ^ b) ^ byte, 0xedb8_8320, 8)
    == crc.Crc.shift_bits(a ^ 0, 0xedb8_8320, 8) ^ crc.Crc.shift_bits(b ^ byte, 0xedb8_8320, 8)
}

proof fn zeros_in_front(count: Int, run: [u8]) {
  require count >= 0
  claim crc.crc32_of(0, run)
    == crc.crc32_of(0, zeros(count) + run)
      ^ (crc.crc32_of(0, zeros(run.size)) ^ crc.crc32_of(0, zeros(count + run.size)))

  crc.crc32_of_concatenation(0, zeros(count), run)
  crc.crc32_of_concatenation(0, zeros(count), zeros(run.size))
  prove zeros(count) + zeros(run.size) == zeros(count + run.size)
  register_is_linear(~crc.crc32_of(0, zeros(count)), run, run.size)
  register_is_linear(~u32(0), run, run.size)
}

proof fn correction_is_right(size: Int) {
  require 0 <= size < span_size
  claim corrections.by_size[size]
    == crc.crc32_of(0, zeros(size)) ^ crc.crc32_of(0, zeros(span_size))
}
