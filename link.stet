// One end's two lines, for an end that mends losses itself and so has no use for reports of them.

import ./encoder { Encoder }
import ./frame
import ./receiver { Receiver }

// A receiver returns a list with a fault for every word of a dead line, so it's given this much of
// a chunk at a time.
const part_size = 4096

// A coupling that has slipped keeps up to seven bits. One idle word would push them through, and
// the second allows for bits of the first being lost too.
const trailing_idle_count = 2

pub type Link { encoder: Encoder, receiver: Receiver }

// An incoming payload over max_size is dropped, without being collected first.
pub fn Link.new(max_size: Size) -> Link {
  Link { encoder: Encoder.new(), receiver: Receiver.new(max_size) }
}

// Reads the next part of the incoming line, and calls `hear` with each intact frame's payload.
pub fn Link.receive(edit self, line: [u8], hear: fn([u8])) {
  for part in line.chunks(part_size) {
    for arrival in @receiver.push(part) {
      if arrival is :frame(payload) { hear(payload) }
    }
  }
}

// Returns the outgoing line with a frame for each payload. It's empty if there are none.
pub fn Link.send(edit self, payloads: [List<u8>]) -> List<u8> {
  require every payload in payloads { payload.size <= frame.max_payload_size }

  if payloads.is_empty() { return [] }
  for payload in payloads { @encoder.put_frame(payload) }
  for _ in 0..trailing_idle_count { @encoder.put_control(:idle) }
  @encoder.flush()
}
