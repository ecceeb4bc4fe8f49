// The format of a frame. On the line it's
//
//   :align :align :start  size  payload  checksum  :end
//
// The size counts the payload's bytes, and the checksum is the CRC-32 of the size and the payload.
// Each takes four bytes, lowest first. What lies between :start and :end is called the body.
//
// The size and the second :align may look redundant, but one flipped bit can forge any control.
// Without them it could cut out a part of a payload that happens to pass for a frame. A slip
// changes every word after it, the size included, so :end is a word that no bytes can imitate.

part proofs/frame

import crc

pub const opening_size = 3
pub const header_size = 4
pub const checksum_size = 4
pub const closing_size = 1

// The words in a frame apart from its payload.
pub const overhead = opening_size + header_size + checksum_size + closing_size

// The CRC-32 of some bytes and four more is this just when those four are the CRC-32 of the rest.
pub const good_body_crc = crc.crc32(0, crc.crc32(0, []).le_bytes())

// The most that the header can express.
pub const max_payload_size = 0xffff_ffff

pub type Damage =
  // The decoder reported a fault inside the frame.
  | line_fault
  // The frame was longer or shorter than its header says.
  | wrong_size
  | wrong_checksum
  // Its header gives a size that's over the receiver's max_size.
  | too_large
  // A control other than :end came inside it, or the line ended.
  | cut_short
  // Words came without the three that open a frame: its opening was lost, or idling was damaged.
  | outside_frame

Damage is Shown {
  fn text(self) -> Text {
    match self {
      :line_fault => "a word in the frame was damaged"
      :wrong_size => "the frame isn't the size that its header gives"
      :wrong_checksum => "the frame's checksum is wrong"
      :too_large => "the frame is larger than the receiver's max_size"
      :cut_short => "the frame stopped before its end"
      :outside_frame => "some words were outside any frame"
    }
  }
}

// The format, as claims use it: the body that carries a payload.
pub spec fn body_for(payload: [u8]) -> [u8] {
  front = four_bytes(payload.size) + payload
  front + four_bytes(crc.crc32_of(0, front))
}

pub spec fn four_bytes(n: Int) -> [u8] {
  [u8.wrap(n), u8.wrap(n >> 8), u8.wrap(n >> 16), u8.wrap(n >> 24)]
}

// Says whether these bytes are the body for some payload.
pub spec fn is_good_body(body: [u8]) -> Bool {
  opaque

  claim if result { 8 <= body.size < (1 << 32) + 8 }

  8 <= body.size < (1 << 32) + 8 and body == body_for(body[4..body.size - 4])
}

pub fn header(payload: [u8]) -> [u8; header_size] {
  require payload.size <= max_payload_size
  claim result == four_bytes(payload.size)

  u32(payload.size).le_bytes()
}

pub fn checksum(payload: [u8]) -> [u8; checksum_size] {
  require payload.size <= max_payload_size
  claim four_bytes(payload.size) + payload + result == body_for(payload)

  crc.crc32(crc.crc32(0, header(payload)), payload).le_bytes()
}

// Returns what's wrong with the first part of a body, if it's already too long to be worth keeping.
pub fn damage_in_part(part: [u8], max_size: Size) -> Damage? {
  size = Int(try part.le32(0))
  if size > max_size { return :too_large }
  if part.size > header_size + size + checksum_size { :wrong_size } else { none }
}

// Returns what's wrong with a whole body.
pub fn damage_in(body: [u8]) -> Damage? {
  claim (result is none) == is_good_body(body)

  size = body.le32(0) else return :wrong_size
  end = header_size + Int(size)
  if body.size != end + checksum_size { return :wrong_size }
  if body.load_le32(end) != crc.crc32(0, body[..end]) { :wrong_checksum } else { none }
}

// The body that's sent for a payload is good.
pub proof fn sent_body_is_good(payload: [u8]) {
  require payload.size <= max_payload_size
  claim is_good_body(body_for(payload))
  claim body_for(payload).size == payload.size + 8
  claim body_for(payload)[4..payload.size + 4] == payload
}

// The receiver's fast path takes the CRC of a whole body, checksum and all.
pub proof fn good_body_by_its_crc(body: [u8]) {
  claim is_good_body(body)
    == (body.size >= 8
      and number_at(body, 0) == body.size - 8
      and crc.crc32_of(0, body) == good_body_crc)

  good_body_by_parts(body)
  if body.size >= 8 {
    spec end = body.size - 4

    // The whole body's CRC goes on from the one that the checksum should equal.
    crc.crc32_of_concatenation(0, body[..end], body[end..])
    checksum_cancels(crc.crc32_of(0, body[..end]), body[end..])
  }
}

// A good body is no longer good once any one of its bytes has changed.
pub proof fn changed_byte_is_caught(body: [u8], at: Int, byte: u8) {
  require is_good_body(body), 0 <= at < body.size, byte != body[at]
  claim not is_good_body(body.with_item_at(at, byte))

  good_body_by_parts(body)
  spec end = body.size - checksum_size
  if at < end { crc.crc32_shows_change(0, body[..end], at, byte) }
}
