import codec

fn from_hex(text: Str) -> List<u8> { codec.from_hex(text.replace(" ", "")) else panic("not hex") }

fn order_payload(confirmed: u64, number: u64, size: Size = 0) -> List<u8> {
  concat([from_hex("f5 07000000"), confirmed.le_bytes(), number.le_bytes(), List.filled(size, 0)])
}

test "an order and an answer, worked by hand" {
  order = Order { service: 0xffff_fffe, number: 0x102, contents: copy "tea".bytes }
  sent = SentOrder { order, confirmed: 0xff }
  expect sent.payload() == from_hex("f5 feffffff ff00000000000000 0201000000000000 746561")
  expect order_in(sent.payload()) == sent

  answer = Answer { service: 7, handed: 0x102, held: 0x8000_0000_0000_0006 }
  expect answer.payload() == from_hex("f6 07000000 0201000000000000 0600000000000080")
  expect answer_in(answer.payload()) == answer
  expect List.filled_by(1000, n => Number(n)).filter(n => answer.holds(n)) == [0x104, 0x105, 0x142]
}

test "each message reads back, and isn't taken for the other kind" (
  sent: SentOrder,
  answer: Answer,
) {
  expect order_in(sent.payload()) == sent and answer_in(sent.payload()) is none
  expect answer_in(answer.payload()) == answer and order_in(answer.payload()) is none
}

test "an order is malformed if it's outside its own window, too long or cut short" {
  expect order_in(order_payload(10, each(11, 74), each(0, 4096))) is not none
  expect order_in(order_payload(10, each(0, 10, 75, u64.max_value()))) is none
  expect order_in(order_payload(1 << 56, (1 << 56) + 1)) is none
  expect order_in(order_payload(0, 1, 4097)) is none
  expect order_in(order_payload(0, 1)[..each(0, 1, 20)]) is none
}

test "an answer is malformed if it's the wrong size, or its number is too large" {
  payload = Answer { service: 7, handed: 1, held: 0 }.payload()
  expect answer_in(payload[..each(0..payload.size)]) is none
  expect answer_in(payload + [0]) is none
  expect answer_in(from_hex("f6 07000000 ffffffffffffffff 0000000000000000")) is none
}
