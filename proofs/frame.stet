part of frame

// The number that four bytes hold, lowest first.
pub spec fn number_at(bytes: [u8], at: Int) -> Int {
  require 0 <= at, at + 4 <= bytes.size

  Int(bytes[at]) + 0x100 * bytes[at + 1] + 0x1_0000 * bytes[at + 2] + 0x100_0000 * bytes[at + 3]
}

pub proof fn four_bytes_read_back(bytes: [u8], at: Int, n: Int) {
  require 0 <= at, at + 4 <= bytes.size, 0 <= n < 1 << 32
  claim (bytes[at..at + 4] == four_bytes(n)) == (number_at(bytes, at) == n)
}

pub proof fn good_body_by_parts(body: [u8]) {
  claim is_good_body(body)
    == (body.size >= 8
      and number_at(body, 0) == body.size - 8
      and number_at(body, body.size - 4) == crc.crc32_of(0, body[..body.size - 4]))

  unfold is_good_body(body)
  if 8 <= body.size < (1 << 32) + 8 {
    spec end = body.size - 4
    four_bytes_read_back(body, 0, body.size - 8)
    four_bytes_read_back(body, end, crc.crc32_of(0, body[..end]))
    prove (body[..end] == four_bytes(end - 4) + body[4..end]) == (body[0..4] == four_bytes(end - 4))
  }
}

spec fn shifted(register: u32, count: Int) -> u32 {
  crc.Crc.shift_bits(register, 0xedb8_8320, count)
}

proof fn shifting_loses_nothing(a: u32, b: u32, count: Int) {
  claim (shifted(a, count) == shifted(b, count)) == (a == b)

  if count > 0 {
    shifting_loses_nothing(a, b, count - 1)
    one_shift_loses_nothing(shifted(a, count - 1), shifted(b, count - 1))
  }
}

proof fn one_shift_loses_nothing(a: u32, b: u32) {
  claim (crc.Crc.shift_one_bit(a, 0xedb8_8320) == crc.Crc.shift_one_bit(b, 0xedb8_8320))
    == (a == b) by bits
}

// Bytes that are still to come can be put in the register early, above the one that's next.
proof fn bytes_go_in_early(register: u32, bytes: u32) {
  claim shifted(register ^ bytes, 8) == shifted(register ^ (bytes & 255), 8) ^ (bytes >> 8)

  crc.shift_bits_xor(register, bytes, 0xedb8_8320, 8)
  crc.shift_bits_xor(register, bytes & 255, 0xedb8_8320, 8)
  crc.shift_byte_splits(bytes, 0xedb8_8320)
}

proof fn four_bytes_go_in_at_once(register: u32, bytes: [u8]) {
  require bytes.size == 4
  claim crc.Crc.register_after(register, 0xedb8_8320, bytes, 4)
    == shifted(register ^ u32(number_at(bytes, 0)), 32)

  spec number = u32(number_at(bytes, 0))
  prove every n in 0..5 {
    shifted(register ^ number, 8 * n)
      == crc.Crc.register_after(register, 0xedb8_8320, bytes, n) ^ u32.wrap(u64(number) >> (8 * n))
  } by {
    if n > 0 {
      spec rest = u32.wrap(u64(number) >> (8 * (n - 1)))
      prove rest & 255 == bytes[n - 1] and rest >> 8 == u32.wrap(u64(number) >> (8 * n)) by {
        cases n
      }

      bytes_go_in_early(crc.Crc.register_after(register, 0xedb8_8320, bytes, n - 1), rest)
      crc.shift_bits_add(register ^ number, 0xedb8_8320, 8 * (n - 1), 8)
    }
  }
}

proof fn checksum_cancels(before: u32, last: [u8]) {
  require last.size == 4
  claim (crc.crc32_of(before, last) == good_body_crc) == (number_at(last, 0) == before)

  prove good_body_crc == ~shifted(0xffff_ffff, 32) by {
    unfold crc.Crc.shift_bits(0xffff_ffff, 0xedb8_8320, 32) 33
  }

  four_bytes_go_in_at_once(~before, last)
  shifting_loses_nothing(~before ^ u32(number_at(last, 0)), 0xffff_ffff, 32)
}
