// The kitchen's rules: which orders to hand over, and what to answer. It knows nothing of lines.

import ./message { Answer, Contents, Number, Order, SentOrder, window_size }

// A service, and the last of its numbers that was handed over, which is 0 before the first.
pub data Place { service: u32, number: Number }

pub type Inbox {
  pub readonly place: Place,

  // The orders that came early, by number.
  held: Map<Number, Contents> = Map(),
  owes_answer: Bool = false,
}

pub fn Inbox.new(place: Place) -> Inbox { Inbox { place } }

// Takes in a frame's payload, and adds to `handed` the orders whose turn has come.
pub fn Inbox.hear(edit self, payload: [u8], edit handed: List<Order>) {
  sent = message.order_in(payload) else return
  SentOrder { order, confirmed } = take sent
  if order.service < @place.service { return }
  if order.service > @place.service {
    self = Inbox.new(Place { service: order.service, number: 0 })
  }

  // Only a kitchen that has lost its place can be behind what's confirmed.
  if confirmed > @place.number {
    @place.number = confirmed
    @held.retain((number, _) => number > confirmed)
  }

  @owes_answer = true
  if order.number > @place.number { @held.put(order.number, take order.contents) }
  while Number.of(@place.number + 1) is some(number)
      and @held.swap_remove(number) is some(contents) {
    handed.push(Order { service: @place.service, number, contents })
    @place.number = number
  }
}

// Returns the payloads to send now: one answer if an order was heard since the last, or else none.
pub fn Inbox.take_due(edit self) -> List<List<u8>> {
  if not @owes_answer { return [] }
  @owes_answer = false

  var held: u64 = 0
  for number, _ in @held { held |= 1 << (number - @place.number - 1) }
  [Answer { service: @place.service, handed: @place.number, held }.payload()]
}
