part of frame

// The number that four bytes hold, lowest first.
pub spec fn number_at(bytes: [u8], at: Int) -> Int {
  require 0 <= at, at + 4 <= bytes.size

  Int(bytes[at]) + 0x100 * bytes[at + 1] + 0x1_0000 * bytes[at + 2] + 0x100_0000 * bytes[at + 3]
}

pub proof fn good_body_by_parts(body: [u8]) {
  claim is_good_body(body)
    == (body.size >= 8
      and number_at(body, 0) == body.size - 8
      and number_at(body, body.size - 4) == crc.crc32_of(0, body[..body.size - 4]))
}

spec fn shifted(register: u32, count: Int) -> u32 {
  crc.Crc.shift_bits(register, 0xedb8_8320, count)
}

proof fn shifting_loses_nothing(a: u32, b: u32, count: Int) {
  claim (shifted(a, count) == shifted(b, count)) == (a == b)

  if count > 0 {
    shifting_loses_nothing(a, b, count - 1)
    one_shift_loses_nothing(shifted(a, count - 1), shifted(b, count - 1))
  }
}

proof fn one_shift_loses_nothing(a: u32, b: u32) {
  claim (crc.Crc.shift_one_bit(a, 0xedb8_8320) == crc.Crc.shift_one_bit(b, 0xedb8_8320))
    == (a == b) by bits
}

proof fn four_bytes_go_in_at_once(register: u32, bytes: [u8]) {
  require bytes.size == 4
  claim crc.Crc.register_after(register, 0xedb8_8320, bytes, 4)
    == shifted(register ^ u32(number_at(bytes, 0)), 32)

  spec number = u32(number_at(bytes, 0))
  prove every n in 0..5 {
    shifted(register ^ number, 8 * n)
      == crc.Crc.register_after(register, 0xedb8_8320, bytes, n) ^ u32.wrap(u64(number) >> (8 * n))
  }
}

proof fn checksum_cancels(before: u32, last: [u8]) {
  require last.size == 4
  claim (crc.crc32_of(before, last) == good_body_crc) == (number_at(last, 0) == before)

  four_bytes_go_in_at_once(~before, last)
  shifting_loses_nothing(~before ^ u32(number_at(last, 0)), 0xffff_ffff, 32)
}
