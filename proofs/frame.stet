part of frame

// The number that four bytes hold, lowest first.
pub spec fn number_at(bytes: [u8], at: Int) -> Int {
  require 0 <= at, at + 4 <= bytes.size

  Int(bytes[at]) + 0x100 * bytes[at + 1] + 0x1_0000 * bytes[at + 2] + 0x100_0000 * bytes[at + 3]
}

pub proof fn four_bytes_read_back(bytes: [u8], at: Int, n: Int) {
  require 0 <= at, at + 4 <= bytes.size, 0 <= n < 1 << 32
  claim (bytes[at..at + 4] == four_bytes(n)) == (number_at(bytes, at) == n)
}

pub proof fn good_body_by_parts(body: [u8]) {
  claim is_good_body(body)
    == (body.size >= 8
      and number_at(body, 0) == body.size - 8
      and number_at(body, body.size - 4) == crc.crc32_of(0, body[..body.size - 4]))

  unfold is_good_body(body)
  if 8 <= body.size < (1 << 32) + 8 {
    spec end = body.size - 4
    four_bytes_read_back(body, 0, body.size - 8)
    four_bytes_read_back(body, end, crc.crc32_of(0, body[..end]))
    prove (body[..end] == four_bytes(end - 4) + body[4..end]) == (body[0..4] == four_bytes(end - 4))
  }
}
