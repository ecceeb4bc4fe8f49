// What a dining room and a kitchen say to each other. Each message is the payload of one frame:
//
//   order    0xf5  service  confirmed  number  contents
//   answer   0xf6  service  handed     held
//
// The service takes four bytes and the other numbers eight, lowest first. No UTF-8 text begins with
// either first byte, so a plain frame of text is never taken for a message.

const order_kind: u8 = 0xf5
const answer_kind: u8 = 0xf6

pub const order_header_size = 21
pub const answer_size = 21
pub const max_order_size = 4096

// The window is the numbers that may be sent, from the oldest unconfirmed one. An answer has a bit
// for each.
pub const window_size = 64

// Orders are numbered from 1, so an order's number also counts the orders up to it.
pub type Number = Size
pub type Contents = List<u8> where it.size <= max_order_size
pub data Order { service: u32, number: Number, contents: Contents }

// An order on its way. It says how many had been confirmed when it was sent, so that a kitchen
// which has lost its place doesn't wait for orders that will never come again.
pub data SentOrder { order: Order, confirmed: Number }
  where confirmed < order.number <= confirmed + window_size

// The kitchen has handed over the orders up to `handed`. Bit k of `held` is set if it's holding
// number handed + 1 + k.
pub data Answer { service: u32, handed: Number, held: u64 }

pub fn Answer.holds(self, number: Number) -> Bool {
  @handed < number <= @handed + window_size and (@held >> (number - @handed - 1)) & 1 == 1
}

pub fn SentOrder.payload(self) -> List<u8> {
  claim order_in(result) == self, result.size <= order_header_size + max_order_size

  var payload = List<u8>()
  payload.reserve(order_header_size + @order.contents.size)
  payload.push(order_kind)
  payload.put_le32(@order.service)
  payload.put_le64(u64(@confirmed))
  payload.put_le64(u64(@order.number))
  payload.extend(@order.contents)
  payload
}

pub fn Answer.payload(self) -> List<u8> {
  claim answer_in(result) == self, result.size == answer_size

  var payload: List<u8> = [answer_kind]
  payload.put_le32(@service)
  payload.put_le64(u64(@handed))
  payload.put_le64(@held)
  payload
}

// Returns none for anything that a dining room couldn't have sent.
pub fn order_in(payload: [u8]) -> SentOrder? {
  claim result is none or answer_in(payload) is none

  size = payload.size - order_header_size
  if not (0 <= size <= max_order_size) or payload[0] != order_kind { return none }
  confirmed = try Number.of(payload.load_le64(5))
  number = try Number.of(payload.load_le64(13))
  if not (confirmed < number <= confirmed + window_size) { return none }

  contents = copy payload[order_header_size..]
  SentOrder { order: Order { service: payload.load_le32(1), number, contents }, confirmed }
}

pub fn answer_in(payload: [u8]) -> Answer? {
  if payload.size != answer_size or payload[0] != answer_kind { return none }
  handed = try Number.of(payload.load_le64(5))
  Answer { service: payload.load_le32(1), handed, held: payload.load_le64(13) }
}
